// Pinning and freeing an edge, and the loops that are refused.
import ../saved

test "pinned gaps stay as the preview stretches" {
  var run = Run()
  _ = run.press("bGo\r{pin(right, 0, "2")}fFind\r{pin(left, 0, "")}{pin(right, 3, "1")}")
  expect run.press("\{\{\{\{").contains("│┄Find: ____┄[ Go ]  │")
  expect run.press("]]]").contains("│┄Find: _______┄[ Go ]  │")
  expect run.press("o{right}]]]").contains("│┄Find: _______    [ Go ]  │")
}

test "a gap has to be a number in range" {
  var run = Run()
  expect run.press("bA\r{pin(left, 0, "x")}").contains("Type a whole number.")
  expect run.press("{clear}10000\r").contains("can pass 9,999")
  expect run.press("{clear}-1\r").contains("│ A ]")
}

test "the selected control's pins are listed, and its gaps are dotted" {
  screen = screen_after("\{\{\{\{\{bOK\r{pin(right, 0, "3")}{pin(up, 0, "2")}")
  expect screen.contains("│   ┆      │\n│   ┆      │\n│ [ OK ]┄┄┄│\n")
  expect screen.contains("#1 “OK”, a button, 6×1 at column 1, row 2")
  expect screen.contains("left: free") and screen.contains("right: 3 from right of window")
}

test "Tab skips a control in the list of targets, which opens at the pin that's there" {
  var run = Run()
  expect run.press("bA\rbB\rbC\rp{left}\t\t\t{shift_tab}2\r")
    .contains("left: 2 from right of #2 “B”")
  expect run.press("p{left}").contains("2, as it is now")
  expect run.press("5\r").contains("left: 5 from right of #2 “B”")
}

// ## Loops
test "a pin that would make a loop is refused, and the loop is shown" {
  var run = Run()
  _ = run.press("bA\rbB\r{pin(left, 3, "1")}\t")
  before = copy run.state.app
  screen = run.press(pin(left, 3, "1"))
  expect screen.contains("That would make a position depend on itself.")
  expect screen.lines()
      .filter(line => line.contains(" of #"))
      .map(
        line => line[line.find_bytes("┌▶") else line.find_bytes("depends") else 0..].cut_text("”").0
      )
    == [
      "┌▶ left of #1 “A",
      "depends, by a pin, on right of #2 “B",
      "depends, by its width, on left of #2 “B",
      "depends, by a pin, on right of #1 “A",
      "depends, by its width, on left of #1 “A",
    ]
  expect run.state.app == before
}

test "freeing an edge is refused if it would make a loop, and the loop is shown" {
  var run = Run()
  _ = run.press("lA\r{pin(up, 0, "0")}lB\r{pin(up, 4, "1")}\t{pin(down, 4, "0")}")
  before = copy run.state.app
  expect dialog_lines(run.press("o{up}")) == [
    "That would make a position depend on itself.",
    "┌▶ top of #1 “A”",
    "│  depends, by its height, on bottom of #1 “A”",
    "│  depends, by a pin, on bottom of #2 “B”",
    "│  depends, by its height, on top of #2 “B”",
    "└─ depends, by a pin, on top of #1 “A”",
    "Esc close",
  ]
  expect run.state.app == before
}

test "a step through a control's pin to itself goes by a pin" {
  var app = App.new()
  app.add_control(:button, "A")
  app.pin(:left, Target { control: none, line: :start }, 1)
  app.pin(:right, Target { control: 0, line: :start }, -5)  // Only a file can ask for this.
  app.add_control(:button, "B")
  app.pin(:left, Target { control: 0, line: :end }, 1)

  var run = run_of(saved.decode(saved.encode(app.design.value)), 0)
  expect reasons_in(run.press("\t{pin(left, 3, "1")}")) == ["a pin", "its width", "a pin", "a pin"]
  expect reasons_in(run.press("\x1bo{left}")) == ["its width", "a pin"]
}
