// Adding, opening and renaming pages.
import ../samples { example_design }
import ../view { Run, clear, page_down, page_up, run_of, screen_after, tabs_row }

test "each screen has its own controls" {
  var run = Run()
  screen = run.press("tFirst\rnSettings\rtSecond\r")
  expect screen.starts_with(" Home  Settings\n")
    and screen.contains("Second")
    and not screen.contains("First")
  expect run.press(".").contains("First")
  expect run.press("R{clear}Start\r").starts_with(" Start  Settings\n")
  screen_after_removal = run.press("Dy")
  expect screen_after_removal.starts_with(" Settings\n") and screen_after_removal.contains("Second")
}

test "Page Down and Page Up go round the pages" {
  var run = run_of(example_design(), 0)
  _ = run.press("={page_down}")
  expect run.page_names()[run.state.app.page] == "Compose"
  _ = run.press(page_up.repeat(2))
  expect run.page_names()[run.state.app.page] == "Header"
}

test "two screens can't share a name, and the last can't be deleted" {
  expect screen_after("nHome\r").contains("The name “Home” is taken.")
  expect screen_after("nOther\rR{clear}Home\r").contains("The name “Home” is taken.")
  expect screen_after("D").contains("A design needs at least one screen.")
}

test "the open screen's name stays in sight" {
  var run = Run((30, 10))
  for number in 1..=9 {
    expect run.rows("nScreen {number}\r")[tabs_row].contains("Screen {number}")
  }
}
