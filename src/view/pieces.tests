// Shared pieces, and where a new use of one goes.
import ../view { Run, clear, down, left, right, run_with_header, screen_after }

test "a shared piece stretches where it's used, and a change to it shows everywhere" {
  var run = run_with_header()
  expect run.press("").contains("│ Mail      [ Menu ] │")
  expect run.press("]]").contains("│ Mail        [ Menu ] │")
  expect run.press("e\t\te{clear}Post\r.").contains("│ Post        [ Menu ] │")
  expect run.press(".").contains("│ Post        [ Menu ] │")
}

test "a shared piece can be renamed, but not deleted while it's used" {
  var run = run_with_header()
  expect run.press("eR{clear}Top\rD").contains("“Home” needs the shared piece “Top”.")
  expect run.press(".").contains("[ Menu ]")
  expect run.press("\td.\td.Dy").starts_with(" Home  Settings\n")
}

test "a piece can hold another, but not itself" {
  var run = run_with_header()
  expect run.press("NFrame\ri\r.\tdi{down}\r").contains("│ Mail      [ Menu ] │")
  expect run.press(".i{down}\r").contains("A piece can't hold itself: Frame → Header → Frame.")
  expect screen_after("i").contains("No shared pieces")
}

test "a change to a piece shows inside another piece, and so does undoing it" {
  var run = run_with_header()
  expect run.press("NFrame\ri\ri\r.\tdi{down}\r").count("│ Mail      [ Menu ] │") == 2
  expect run.press("e\te\t\te{clear}Post\r{right},").count("│  Post     [ Menu ] │") == 2
  expect run.press("..").count("│  Post     [ Menu ] │") == 1
  expect run.press("R{clear}Options\r,R{clear}Top\r,").count("│  Post     [ Menu ] │") == 2
  expect run.press("uuuu,").count("│ Mail      [ Menu ] │") == 2
}

test "a new use of a piece goes below a control that's only in column 0, hidden or not" {
  var run = Run()
  screen = run.press("NHead\rtTitle\r{left},t*\r{left}{each("", "z")}i\r")
  expect screen.contains("60×1 at column 0, row 1")
  expect run.state.app.findings.value.is_empty()
}

test "a new use of a piece is tall enough for a hidden control in it" {
  expect screen_after("NSide\rtTitle\rlItems\rz,i\r").contains("60×6 at column 0, row 0")
}
