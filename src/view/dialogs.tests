// Asking for a label, and scrolling a message that's too tall.

const scroll_keys = "↑↓ PgUp PgDn scroll  Esc close"
type LoopSize = Int where 2 <= it <= 12
type Rows = Int where 4 <= it <= 30

// Returns a run in which each button hangs on the one before, and the first was refused a pin to
// the last.
fn run_with_loop(count: Size, label: Label, size: (Int, Int) = (80, 24)) -> Run {
  var app = App.new()
  for index in 0..count {
    app.add_control(:button, label)
    if index > 0 { app.pin(:left, Target { control: index - 1, line: :end }, 1) }
  }

  var run = run_of(app.design.value, 0, size)
  _ = run.press("\tp{left}{shift_tab}1\r")
  run
}

test "a label can't be blank, and Esc adds nothing" {
  var run = Run()
  expect run.press("b \r").contains("Type one line of text.")
  expect not run.press("q\x1b").contains("Label of")
  expect run.state.app.sheet().controls.is_empty() and not run.session.has_quit()
}

test "a loop that's too long for the terminal can be read to its end" {
  var run = Run()
  _ = run.press("bA\r")
  for previous in 1..12 { _ = run.press("bB\r{pin(left, 3 * previous, "1")}") }
  expect run.press("\t{pin(left, 3 * 11, "1")}").contains("┌▶ left of #1 “A”")
  expect run.press(page_down).contains("└─ depends, by its width, on left of #1 “A”")
}

test "the arrows reach both ends of a long loop, with the keys in view all the way" {
  var run = run_with_loop(30, "A")
  first = run.press("")
  for _ in 0..60 { expect run.press(down).contains(scroll_keys) }
  expect run.press("").contains("└─ depends, by its width, on left of #1 “A”")
  expect run.press(up.repeat(60)) == first and first.contains(scroll_keys)
}

// Four rows leave one for the message, between the border and the keys.
test "on any terminal, every line of a loop or of the help can be reached, with the keys in view" (
  count: LoopSize?,
  rows: Rows,
  by_page: Bool,
) {
  var run = Run((80, rows)), tall = Run((80, 99))
  if count is some(buttons) {
    (run, tall) =
      (run_with_loop(buttons, sentence, (80, rows)), run_with_loop(buttons, sentence, (80, 99)))
  }

  opening = if count is none { "?" } else { "" }
  whole = dialog_lines(tall.press(opening))
  var shown = dialog_lines(run.press(opening)), read = Set.of(shown)
  if whole.size + 2 <= rows { expect shown == whole }
  for _ in whole {
    expect shown.last() == if whole.size + 2 <= rows { "Esc close" } else { scroll_keys }
    shown = dialog_lines(run.press(if by_page { page_down } else { down }))
    read.extend(shown)
  }

  expect whole[..whole.size - 1].all(line => read.has(line))
  expect dialog_lines(run.press(if by_page { "\r" } else { "\x1b" })).is_empty()
}
