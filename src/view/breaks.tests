// The ruler, the line below it, the report and the range.
import ../model

type Columns = Int where 24 <= it <= 50

fn red_text(frame: Frame, row: Size) -> Text {
  frame.runs()[row].filter(run => run.style.color is :red).map(run => copy run.text).join("")
}

// Whether a break is about this control of the page, or something in it. A control in a piece is
// named from the inside out.
fn is_about(said: Str, index: Size) -> Bool {
  said.split_text(" collides with ").any(name => {
    name.cut_last('#').1 is some(outermost) and outermost.starts_with("{index + 1} ")
  })
}

// ## The ruler, and the line below it
test "the ruler and the line below it follow each change" {
  var run = Run()
  expect run.press("r{clear}10 20 14\rbSave\r").contains("10 ─────────── 20 wide, 14 high")
  expect run.press(pin(left, 0, "5")).contains("10 ×××──────── 20")
  expect run.press("\{\{\{\{[[")
    .contains("10 ×××─────●── 20 wide, 14 high\nNothing breaks at this size.")
  expect run.press("[[[[[[").contains("#1 “Save” sticks out of the window")
  expect run.press("nEmpty\r").contains("10 ──●──────── 20")
}

test "the line below the ruler names the selected control's collision with an earlier one" {
  expect screen_after("tLong label\rwwbA\rbB\r{up}").contains("#2 “A” collides with #3 “B” (and 1")
}

test "the line below the ruler is about the selected control, if any break is" (seed: u64) {
  drawn = model.design_from(seed)
  for page in 0..drawn.pages.size {
    var run = run_of(drawn, page, (200, 24))
    breaks = model.breaks_at(drawn, page, run.state.app.preview)
    for index in 0..drawn.pages[page].sheet.controls.size {
      screen = run.press("\t")
      expect is_about(screen.lines()[problem_row], index)
        == breaks.any(said => is_about(said, index))
    }
  }
}

test "both controls of a collision turn red, and so does the ruler's dot" {
  var run =
    run_of(design.Design.of([model.halves()], Range { narrowest: 30, widest: 33, height: 2 }), 0)
  rows = [preview_row, preview_row + 1, ruler_row]
  broken_frame = run.frame("")
  expect rows.map(row => red_text(broken_frame, row)) == ["[Go[Go]", "", "×●"]
  sound_frame = run.frame("[")
  expect rows.map(row => red_text(sound_frame, row)) == ["", "", "××"]
}

test "the ruler marks what the model sees, even with several widths to a mark" (
  seed: u64,
  columns: Columns,
) {
  drawn = model.design_from(seed)
  Range { narrowest, widest, height } = drawn.range
  for page in drawn.indexes_of(:screen) {
    var run = run_of(drawn, page, (columns, 24))

    // The preview goes past the range, so that its dot hides no mark.
    (first, rest) = run.rows("]")[ruler_row].cut(' ')
    (marks, last) = (rest else "").cut(' ')
    expect first == "{narrowest}" and last == "{widest} wide, {height} high"

    // The marks have all the room but what's kept for the bars, which is at most half.
    splits = drawn.pages[page].sheet.splits.filter(split => narrowest <= split < widest)
    room = columns - "{narrowest}  {widest} wide, {height} high".size
    (count, size) = (widest - narrowest + 1, marks.replace("│", "").char_count())
    expect size == min(count, max(room - splits.size, room.ceil_div(2)))
    var expected = List.filled(size, Text("─"))
    for _, widths in model.breaks(drawn, page) {
      for width in widths { expected[((width - narrowest + 1) * size - 1) / count] = "×" }
    }

    for at in Set.of(splits.map(split => ((split - narrowest + 1) * size - 1) / count)) {
      expected[at].add("│")
    }

    expect marks == expected.join("")
  }
}

test "the ruler shows where a screen's own layouts meet, and still has every mark" {
  var run = Run()
  expect run.press("r{clear}10 20 14\rbSave\r{pin(left, 0, "5")}{split(11)}")
    .contains("10 ×●│×──────── 20")
  expect run.press("{split(9)}{split(20)}{split(15)}]").contains("10 ××│×───│●──── 20")
  expect run.press("NPiece\r{split(18)}.i\r").contains("10 ××│×───│──●── 20")
}

test "a ruler with more layouts than room still reaches the end of the range" {
  var run = Run((each(40, 41), 24))
  for last in 30..78 { _ = run.press(split(last)) }
  expect run.rows("")[ruler_row].contains("─│●│ 78 wide, 14 hi")
}

// ## The report
test "the report covers every screen and what's in its pieces, and Enter shows the break" {
  var run = run_with_header()
  expect run.press("c").contains("No screen breaks at any of them.")
  screen = run.press("\rr{clear}13 50 14\rc")
  expect screen.contains("Home: at 13, #1 “Menu” in #1 “Header” collides with")
  expect screen.contains("Settings: at 13, #1 “Menu”")
  expect run.press("\r").contains("┌─ 13×14 ") and run.state.app.page == 0
}

test "the report tells apart two uses of a piece inside another" {
  var run = run_with_header()
  _ = run.press("NFrame\ri\ri\r{pin(up, 0, "0")}.\tdi{down}\r")
  expect dialog_lines(run.press("c"))
    .join(" ")
    .contains(
      "#1 “Menu” in #1 “Header” in #1 “Frame” collides with #1 “Menu” in #2 “Header” in #1 “Frame”"
    )
}

test "the report on the screen names just what the model sees" (seed: u64) {
  drawn = model.design_from(seed)
  var run = run_of(drawn, 0)
  read = run.read_report()
  for page in drawn.indexes_of(:screen) {
    expect model.read_breaks(read.get(drawn.pages[page].name) else []) == model.breaks(drawn, page)
  }
}

test "a break with hundreds of separate widths can be read to its end" {
  drawn = design.Design.of([model.halves()], Range { narrowest: 30, widest: 600, height: 2 })
  var run = run_of(drawn, 0)
  expect model.read_breaks(run.read_report().get("Halves") else []) == model.breaks(drawn, 0)
  expect run.press("\r").contains(" 599×2 ")
}

// ## The range
test "a range is three numbers that a window can have" {
  typed = each("", "30 40", "30 40 0", "30 10000 5", "a b c", "1 2 3 4")
  expect screen_after("r{clear}{typed}\r").contains("Type three numbers")
}

expect parse_range(" 90  40 7") == Range { narrowest: 40, widest: 90, height: 7 }
