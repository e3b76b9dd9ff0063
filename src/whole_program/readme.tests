// The example in README.md, key for key.
import server/scenarios { read_file, write_file }
import ../samples { example }
import ./machine { end_run, on_machine, open_design, press, screen }

with scenarios

const readme: [u8] = embed "../../README.md"

// Returns the rows of the screen that README.md shows.
fn picture() -> List<Text> {
  text = readme.utf8() else panic("README.md isn't text")
  block = text.split_text("```").list()[1]
  block.lines().filter(line => not line.is_blank()).map(line => Text(line.trim()))
}

test "the example finds a break, mends it and exports, as README.md shows" {
  clipped = "at 30–35, #5 “Unread messages” has its label clipped"
  on_machine(() => {
    write_file("design.json", example)
    app = open_design()
    press(app, "c", "Inbox: {clipped}")
    press(app, "\r", " 35×14 ")
    expect picture().size > 20 and picture().all(row => screen(app).contains(row))

    press(app, "L\r", "layout up to 35")
    press(app, "\x1b[Zz", "#4 “Folders”, a list, 14×10 at column 1, row 4, hidden")
    press(app, "\tp\x1b[D\t1\r", "Nothing breaks at this size.")
    expect screen(app).contains("33×10 at column 1, row 4\nleft: 1 from left of window")

    press(app, "x", "Exported the screens to mockups.txt.")
    expect end_run(app, :quit) == 0
    exported = read_file("mockups.txt") else panic("there's no export")
    expect not exported.contains("“Unread messages” has") and exported.contains("“Send” collides")
  })
}
