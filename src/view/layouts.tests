// Splitting a page's layouts, and removing them.

test "buttons are stacked where the screen is narrow, and only there" {
  var run = stacked_mail()
  narrow = run.select(5)
  expect narrow.contains("at column 1, row 8") and narrow.lines()[tabs_row].ends_with("up to 35")
  wide = run.press("]")
  expect wide.contains("at column 1, row 11") and wide.lines()[tabs_row].ends_with("from 36")
  expect not run.breaks().any(line => line.contains("Send"))
}

test "a split is refused where a layout ends, or at what isn't a width from 1 to 9,998" {
  var run = stacked_mail()
  _ = run.press("}")
  before = copy run.state.app
  expect run.press(split(35)).contains("A layout already ends at 35.")
  for typed in ["0", "9999", "wide", ""] {
    expect run.press("{clear}{typed}\r").contains("Type a width from 1 to 9,998.")
  }

  expect run.state.app == before
}

test "a split offers the preview's width, and the top row always says which layout is shown" {
  var run = Run()
  expect run.rows("")[tabs_row] == " Home"
  expect run.rows("L\r")[tabs_row].ends_with("up to 60")
  expect run.rows(split(9998))[tabs_row].ends_with("61 to 9998")
  expect run.rows("]>>v")[tabs_row].ends_with("from 9999")
  expect run.rows(split(1))[tabs_row].ends_with("up to 1")
  expect run.rows("]\r")[tabs_row].ends_with("2 to 60")
  expect run.rows("LK?")[tabs_row].ends_with("2 to 60")

  piece = run.press("\x1b\x1bN{"Long ".repeat(20)}\rL\r")
  expect piece.lines()[tabs_row].ends_with("up to 2") and piece.lines()[tabs_row].contains("Long")
  expect not run.press("u").contains("up to")
}

test "a removed layout's widths go to the next wider one, or else to the next narrower" {
  var run = stacked_mail()
  expect not run.press("K").contains("up to") and run.breaks().has(send_collision)
  expect run.press("u").contains("up to 35")
  _ = run.press("]K")
  _ = run.select(5)
  for width in [Length(30), 35, 36, 78] { expect run.at_width(width).contains("column 1, row 8") }
  expect run.press("K").contains("A page's only layout can't be removed.")

  expect screen_after("{split(20)}{split(60)}{split(40)}K").lines()[tabs_row].ends_with("21 to 60")
}

test "a loop is judged within one layout, and a label is the same in all" {
  var run = Run()
  expect run.press("bA\rbB\r{split(40)}]{pin(left, 3, "")}").contains("from right of #1 “A”")
  expect run.press("[\t{pin(left, 3, "")}").contains("from right of #2 “B”")
  expect dialog_lines(run.press("\t{pin(left, 3, "")}"))[1..3]
    == ["┌▶ left of #2 “B”", "│  depends, by a pin, on right of #1 “A”"]
  expect run.press("\x1b\te{clear}Yes\r]").contains("[Yes]")
}

test "deleting a control repins each layout at its nearest width, and one undo brings all back" {
  var run = Run()
  _ = run.press("bA\rWWWWW{pin(right, 0, "0")}bB\r{pin(left, 4, "0")}{split(40)}{split(60)}")
  before = copy run.state.app.design
  _ = run.at_width(50)
  _ = run.press("\td\t")
  for (width, gap) in [(Length(1), 30), (40, 30), (41, 40), (60, 40), (61, 51), (70, 51)] {
    expect run.at_width(width).contains("left: {gap} from left of window")
  }

  _ = run.press("u")
  expect run.state.app.design == before
}

test "a piece goes by the width of each use, and one that's squeezed takes the narrowest" {
  var run = Run()
  _ = run.press("NLogo\rtHi\r{split(20)}{right}{right}.i\r")
  expect run.at_width(21).contains("│ Hi ")
  expect run.press("w").contains("│   Hi ")
  expect run.press("W{pin(up, 0, "0")}{pin(down, 0, "13")}").contains("│ Hi ")
  expect run.press("-").contains("│   Hi ")
}
