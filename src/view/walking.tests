// Links, and following them in a walk.
import ../samples { example_design }

test "a walk follows buttons, even in a piece, and goes back" {
  var run = run_with_links()
  before = copy run.state.app.design
  expect run.press("\r").contains("Walking: Home\n“Menu” leads to “Settings”.")
  expect ui.highlighted_text(run.frame("\r\t")).trim() == "[ Done ]"
  expect run.press("\r").contains("Walking: Home → Settings → Home")
  expect ui.highlighted_text(run.frame("\x7f")).trim() == "[ Done ]"
  expect run.press("{down}\r").contains("“Help” doesn't lead anywhere yet.")
  expect run.press("dDb]]\x7f\x7f").contains("│ Mail        [ Menu ] │")
  expect run.press("\x1b").contains("Nothing is selected.") and run.state.app.design == before
}

test "Space presses a button too, and the route has the last five screens" {
  var run = run_of(example_design(), 0)
  expect run.press("\r\t ").contains("Walking: Inbox → Settings\n")
  expect run.press("\t ".repeat(3)).contains("Walking: Inbox{" → Settings".repeat(4)}\n")
  expect run.press("\t ").contains("Walking: Settings{" → Settings".repeat(4)}\n")
}

test "a walk skips buttons that can't be seen" {
  var run = run_with_links()
  expect run.press(".\r{"-".repeat(12)}\t\t").contains("“Menu” leads to")
  expect screen_after("\r\t\r").contains("There's no button to press.")
}

test "a walk skips a button that another control covers, until some of it shows" {
  var run = Run()
  _ = run.press("bGo\rlMail\r{pin(right, 0, "0")}{pin(up, 0, "0")}")
  expect run.press("\{\{\{\{").contains("│┌ Mail ────────────┐│")
  expect run.press("\r").contains("There's no button to press.")
  expect run.press("]]").contains("“Go” leads nowhere.")
}

test "a link follows its screen's new name, and goes when the screen does" {
  var run = run_with_links()
  expect run.press(".R{clear}Options\r,\t").contains("leads to “Options”")
  expect not run.press(".Dy\t").contains("leads to")
  expect run.press("\tg").contains("Only a button can lead to a screen.")
}
