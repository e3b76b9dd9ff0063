// Adding, selecting, changing and deleting a control.
import extra/term_ui as ui
import ../view {
  Run, clear, delete_key, down, left, right, screen_after, shift_right, shift_tab, up,
}

test "controls are dropped one below another" {
  expect screen_after("\{\{\{-------tSign in\rfName\rbOK\rlRecent\r").contains("""
    ┌─ 30×7 ───────────────────────┐
    │ ┌ Recent ────────────┐       │
    """)
  expect screen_after("\{\{\{tSign in\rfName\rbOK\rlRecent\r").contains("""
    ┌─ 30×14 ──────────────────────┐
    │ Sign in                      │
    │ Name: _____________          │
    │ [ OK ]                       │
    │ ┌ Recent ────────────┐       │
    │ │ ~~~~~~~~~~~~~~     │       │
    """)
}

test "Tab and Shift-Tab go round the controls" {
  var run = Run()
  expect ui.highlighted_text(run.frame("tOne\rtTwo\rtThree\r")).trim() == "Three"
  expect ui.highlighted_text(run.frame("\t")).trim() == "One"
  expect ui.highlighted_text(run.frame(shift_tab.repeat(2))).trim() == "Two"
}

test "a control is moved, resized, relabeled and deleted" {
  var run = Run()
  expect run.press("bOK\r{right}{right}{right}{left}{down}{down}{up}").contains("│\n│   [ OK ]  ")
  expect run.press("{shift_right}WWwHHHh").contains("│   │  OK  │")
  expect run.press("e{clear}Carry on\r").contains("│Carry…│")
  expect not run.press("d").contains("Carry")
}

test "the Delete key deletes a control, and u brings it back selected" {
  var run = Run()
  screen = run.press("bOK\r{delete_key}")
  expect not screen.contains("OK") and screen.contains("Nothing is selected.")
  expect run.press("u").contains("#1 “OK”, a button, 6×1 at column 1, row 0")
}

test "a change that can't be made says why, until the next key" {
  var run = Run()
  expect run.press(right).contains("Select a control first")
  expect run.press("bOK\rh").contains("A size must be at least 1")
  expect not run.press("]").contains("A size must be")
}
