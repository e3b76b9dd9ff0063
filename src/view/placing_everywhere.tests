// Placing a control in all layouts, with A.
import ../geometry { Length }
import ../samples { example_design }
import ../saved
import ../view {
  Run, dialog_lines, down, left, pin, preview_row, reasons_in, right, run_of, screen_after, split,
  up,
}

const placed_in_two = "It's now placed the same in all 2 layouts."
const placed_in_three = "It's now placed the same in all 3 layouts."

// Returns the example with three layouts on Compose, and Send moved in them all.
fn mail_with_send_placed() -> Run {
  var run = run_of(example_design(), 1)
  _ = run.press("{split(35)}{split(50)}")
  _ = run.select(4)
  screen = run.press("{left}{left}A")
  expect screen.contains(placed_in_three)
  expect screen.contains(" 50×14 ") and screen.contains("#4 “Send”, a button")
  run
}

// Returns the selected control's column at the widths 35, 50 and 60.
fn Run.columns(edit self) -> List<Int> {
  [Length(35), 50, 60].filter_map(width => {
    (try @at_width(width).cut_text(" at column ").1).cut(',').0.to_int()
  })
}

test "A places a control the same in every layout, and that's saved" {
  placed = mail_with_send_placed()
  reopened = run_of(saved.decode(saved.encode(placed.state.app.design.value)), 1)
  var run = if each(true, false) { placed } else { reopened }
  _ = run.select(4)
  expect run.columns() == [20, 35, 45]
  for width in [Length(35), 50, 60] {
    expect run.at_width(width).contains("right: 3 from right of window")
  }

  expect run.breaks().has("Compose: at 30–37, #4 “Send” collides with #5 “Discard this draft”")
}

test "one u undoes A, even after a second A" {
  var run = mail_with_send_placed()
  expect run.press("A").contains(placed_in_three)
  _ = run.press("u")
  expect run.columns() == [22, 35, 47]
  _ = run.press("U")
  expect run.columns() == [20, 35, 45]
}

test "after A, a pin follows its target to wherever each layout puts it" {
  var run = run_of(example_design(), 0)
  _ = run.press(split(35))
  _ = run.select(4)
  expect run.press("www").contains("#4 “Folders”, a list, 11×")
  expect run.press("]\tp{left}3\rA").contains("17×10 at column 18")
  expect run.press("[").contains("19×10 at column 15")
  expect run.select(4).contains("#4 “Folders”, a list, 11×")
}

test "A places a hidden control, and leaves it hidden or shown as it was" {
  var run = run_of(example_design(), 3)
  expect run.press("{split(34)}\t\t\tz{left}A").contains(placed_in_two)
  expect run.press("").contains(", hidden") and not run.press("]").contains(", hidden")
  _ = run.press(",")
  column =
    run.at_width(60).lines()[preview_row].trim_prefix("│").cut_text("[ Inbox ]").0.char_count()
  expect column == 36
  expect run.breaks()
      .filter(line => line.contains("Pigeon Post"))
      .map(line => Text(line.cut('#').0))
    == ["Inbox: at 35, ", "Compose: at 35, ", "Settings: at 35, "]
}

test "an edge that's free where A is pressed becomes free in every layout" {
  screen = screen_after("bOK\r{split(40)}]{pin(right, 0, "0")}[{right.repeat(4)}{down}{down}WWA]")
  expect screen.contains(" 41×14 ") and screen.contains("8×1 at column 5, row 2")
  expect screen.count(": free") == 4
}

test "A is refused if nothing is selected, or else if there's only one layout" {
  var run = Run()
  expect run.press("A").contains("Select a control first")
  expect run.press("bOK\rA").contains("This page has only one layout.")
  expect not run.press("u").contains("OK")
}

test "A does nothing in a walk or a dialog" {
  var run = Run()
  _ = run.press("bOK\r{split(40)}{right}{each("\r", "?", "p", "e")}")
  before = copy run.state.app
  expect not run.press("A").contains("placed") and run.state.app == before
}

test "A on a use of a piece changes only that use" {
  var run = Run()
  _ = run.press("NLogo\rtHi\r{split(20)}{right}.i\ri\r{split(40)}")
  piece = copy run.state.app.design.pages[1]
  rows = run.rows("{right}{right}A]")
  expect rows[preview_row].starts_with("│ Hi ") and rows[preview_row + 1].starts_with("│┄┄ Hi ")
  expect run.state.app.design.pages[1] == piece
}

test "A has nothing to do for a control that came to the same pins by different ways" {
  var run = Run()
  to_sides = pin(left, 0, "1") + pin(right, 0, "1")
  _ = run.press("bOK\r{split(40)}{right}WW{to_sides}]{to_sides}zu")
  before = copy run.state.app
  expect run.press("A").contains(placed_in_two) and run.state.app == before
  expect run.press("U").contains(", hidden")
}

test "A is refused whole if it would make a loop in another layout, and that loop is shown" {
  var run = Run()
  _ = run.press("bA\rbB\r{split(20)}{split(40)}]{pin(up, 3, "0")}")
  _ = run.press("[\t{right}{pin(up, 3, "0")}")
  before = copy run.state.app
  expect dialog_lines(run.press("A")) == [
    "That would make a position depend on itself.",
    "In the layout from 41:",
    "┌▶ top of #1 “A”",
    "│  depends, by a pin, on bottom of #2 “B”",
    "│  depends, by its height, on top of #2 “B”",
    "│  depends, by a pin, on bottom of #1 “A”",
    "└─ depends, by its height, on top of #1 “A”",
    "Esc close",
  ]
  expect run.state.app == before
}

test "a loop that A would make goes by the pins that the control would have" {
  var run = Run()
  _ = run.press("bA\rbB\r{split(40)}{pin(left, 3, "1")}\t{pin(right, 0, "9")}]{pin(left, 3, "1")}")
  screen = run.press("A")
  expect screen.contains("In the layout up to 40:")
  expect reasons_in(screen) == ["a pin", "its width", "a pin", "its width"]
}

test "A isn't refused for a loop that only one of its pins alone would make" {
  var run = Run()
  _ = run.press("bA\rbB\r{split(40)}{pin(left, 3, "-20")}\t")
  expect run.press(pin(left, 3, "1")).contains("depend on itself")
  expect run.press("\x1b]{pin(left, 3, "1")}{pin(right, 0, "0")}A").contains(placed_in_two)
  expect run.press("[").contains("14×1 at column 26")
}
