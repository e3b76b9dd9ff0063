// A Session runs the view with no terminal.
import ./model
import ./samples { Few, example_design }
import ./saved

type Run { state: State, session: ui.Session }

fn Run.new(size: (Int, Int) = (80, 24)) -> Run {
  Run { state: State.new(App.new()), session: ui.Session.new(size) }
}

fn Run.frame(edit self, keys: Str) -> Frame {
  @session.send_keys(keys, uses_alt: false)
  edit state = @state
  @session.render((edit provider) => with ui.View = edit provider { show(edit state) })
}

// Returns the text on the screen after these keys are typed.
fn Run.press(edit self, keys: Str) -> Text { @frame(keys).text() }

// The same, a row at a time.
fn Run.rows(edit self, keys: Str) -> List<Text> { @press(keys).lines().map(line => Text(line)) }

fn screen_after(keys: Str) -> Text {
  var run = Run()
  run.press(keys)
}

// Where things are on a terminal of 24 rows. `preview_row` is the first inside the border.
const tabs_row = 0
const preview_row = 2
const ruler_row = 18
const problem_row = 19
const selection_row = 20

const shift_tab = "\x1b[Z"
const up = "\x1b[A"
const down = "\x1b[B"
const right = "\x1b[C"
const left = "\x1b[D"
const shift_right = "\x1b[1;2C"
const page_up = "\x1b[5~"
const page_down = "\x1b[6~"
const delete_key = "\x1b[3~"
const clear = "\x15"

test "the preview stretches and shrinks" {
  expect screen_after("").contains("60×14")
  expect screen_after("]]}+").contains("72×15")
  expect screen_after("\{[--").contains("49×12")
}

test "= makes the preview taller, as + does" {
  var run = run_of(example_design(), 0)
  expect run.press("=").contains(" 60×15 ")
}

test "the preview stops at one cell" {
  expect screen_after("\{".repeat(9) + "-".repeat(20)).contains("┌─┐\n│ │\n└─┘")
}

test "controls are dropped one below another" {
  expect screen_after("\{\{\{-------tSign in\rfName\rbOK\rlRecent\r").contains("""
    ┌─ 30×7 ───────────────────────┐
    │ ┌ Recent ────────────┐       │
    """)
  expect screen_after("\{\{\{tSign in\rfName\rbOK\rlRecent\r").contains("""
    ┌─ 30×14 ──────────────────────┐
    │ Sign in                      │
    │ Name: _____________          │
    │ [ OK ]                       │
    │ ┌ Recent ────────────┐       │
    │ │ ~~~~~~~~~~~~~~     │       │
    """)
}

test "a label can't be blank, and Esc adds nothing" {
  var run = Run()
  expect run.press("b \r").contains("Type one line of text.")
  expect not run.press("q\x1b").contains("Label of")
  expect run.state.app.sheet().controls.is_empty() and not run.session.has_quit()
}

test "Tab and Shift-Tab go round the controls" {
  var run = Run()
  expect ui.highlighted_text(run.frame("tOne\rtTwo\rtThree\r")).trim() == "Three"
  expect ui.highlighted_text(run.frame("\t")).trim() == "One"
  expect ui.highlighted_text(run.frame(shift_tab.repeat(2))).trim() == "Two"
}

test "a preview that's larger than the terminal scrolls" {
  var run = Run((30, 10))
  expect not run.press("tHello\r").contains("┐")
  expect run.press(">>>>>>").contains("┐")
  expect run.press("vvvv").contains("┘")
  expect run.press("\t").contains("Hello")
}

test "it can be drawn on a tiny terminal" {
  var run = Run((each(0..4), each(0..5)))
  _ = run.press("lMail\r>v")
  _ = run.press("b")
  expect run.state.app.sheet().controls.size == 1
}

test "a control is moved, resized, relabeled and deleted" {
  var run = Run()
  expect run.press("bOK\r{right}{right}{right}{left}{down}{down}{up}").contains("│\n│   [ OK ]  ")
  expect run.press("{shift_right}WWwHHHh").contains("│   │  OK  │")
  expect run.press("e{clear}Carry on\r").contains("│Carry…│")
  expect not run.press("d").contains("Carry")
}

test "the Delete key deletes a control, and u brings it back selected" {
  var run = Run()
  screen = run.press("bOK\r{delete_key}")
  expect not screen.contains("OK") and screen.contains("Nothing is selected.")
  expect run.press("u").contains("#1 “OK”, a button, 6×1 at column 1, row 0")
}

test "a change that can't be made says why, until the next key" {
  var run = Run()
  expect run.press(right).contains("Select a control first")
  expect run.press("bOK\rh").contains("A size must be at least 1")
  expect not run.press("]").contains("A size must be")
}

// Returns the keys that pin an edge of the selected control to a row of the list of targets.
fn pin(arrow: Str, target: Size, gap: Str) -> Text { "p{arrow}{down.repeat(target)}{gap}\r" }

test "pinned gaps stay as the preview stretches" {
  var run = Run()
  _ = run.press("bGo\r{pin(right, 0, "2")}fFind\r{pin(left, 0, "")}{pin(right, 3, "1")}")
  expect run.press("\{\{\{\{").contains("│┄Find: ____┄[ Go ]  │")
  expect run.press("]]]").contains("│┄Find: _______┄[ Go ]  │")
  expect run.press("o{right}]]]").contains("│┄Find: _______    [ Go ]  │")
}

test "a pin that would make a loop is refused, and the loop is shown" {
  var run = Run()
  _ = run.press("bA\rbB\r{pin(left, 3, "1")}\t")
  before = copy run.state.app
  screen = run.press(pin(left, 3, "1"))
  expect screen.contains("That would make a position depend on itself.")
  expect screen.lines()
      .filter(line => line.contains(" of #"))
      .map(
        line => line[line.find_bytes("┌▶") else line.find_bytes("depends") else 0..].cut_text("”").0
      )
    == [
      "┌▶ left of #1 “A",
      "depends, by a pin, on right of #2 “B",
      "depends, by its width, on left of #2 “B",
      "depends, by a pin, on right of #1 “A",
      "depends, by its width, on left of #1 “A",
    ]
  expect run.state.app == before
}

test "freeing an edge is refused if it would make a loop, and the loop is shown" {
  var run = Run()
  _ = run.press("lA\r{pin(up, 0, "0")}lB\r{pin(up, 4, "1")}\t{pin(down, 4, "0")}")
  before = copy run.state.app
  expect dialog_lines(run.press("o{up}")) == [
    "That would make a position depend on itself.",
    "┌▶ top of #1 “A”",
    "│  depends, by its height, on bottom of #1 “A”",
    "│  depends, by a pin, on bottom of #2 “B”",
    "│  depends, by its height, on top of #2 “B”",
    "└─ depends, by a pin, on top of #1 “A”",
    "Esc close",
  ]
  expect run.state.app == before
}

// Returns what's inside the dialog on an 80-column screen, without its scroll bar.
fn dialog_lines(screen: Str) -> List<Text> {
  (left_border, right_border) = (4, 75)
  rows = screen.lines().map(line => line.char_list())
  top = rows.find_where(row => row.get(left_border) == '╭' and row.get(right_border) == '╮')
    else return []
  bottom = rows.find_last_where(row => row.get(left_border) == '╰' and row.get(right_border) == '╯')
    else return []
  rows[top + 1..bottom].map(row => {
    Text(
      row[left_border + 2..right_border - 1].map(char => "{char}").join("").trim_suffix("┃").trim()
    )
  })
}

test "a loop that's too long for the terminal can be read to its end" {
  var run = Run()
  _ = run.press("bA\r")
  for previous in 1..12 { _ = run.press("bB\r{pin(left, 3 * previous, "1")}") }
  expect run.press("\t{pin(left, 3 * 11, "1")}").contains("┌▶ left of #1 “A”")
  expect run.press(page_down).contains("└─ depends, by its width, on left of #1 “A”")
}

test "a gap has to be a number in range" {
  var run = Run()
  expect run.press("bA\r{pin(left, 0, "x")}").contains("Type a whole number.")
  expect run.press("{clear}10000\r").contains("can pass 9,999")
  expect run.press("{clear}-1\r").contains("│ A ]")
}

test "the selected control's pins are listed, and its gaps are dotted" {
  screen = screen_after("\{\{\{\{\{bOK\r{pin(right, 0, "3")}{pin(up, 0, "2")}")
  expect screen.contains("│   ┆      │\n│   ┆      │\n│ [ OK ]┄┄┄│\n")
  expect screen.contains("#1 “OK”, a button, 6×1 at column 1, row 2")
  expect screen.contains("left: free") and screen.contains("right: 3 from right of window")
}

test "each screen has its own controls" {
  var run = Run()
  screen = run.press("tFirst\rnSettings\rtSecond\r")
  expect screen.starts_with(" Home  Settings\n")
    and screen.contains("Second")
    and not screen.contains("First")
  expect run.press(".").contains("First")
  expect run.press("R{clear}Start\r").starts_with(" Start  Settings\n")
  screen_after_removal = run.press("Dy")
  expect screen_after_removal.starts_with(" Settings\n") and screen_after_removal.contains("Second")
}

test "Page Down and Page Up go round the pages" {
  var run = run_of(example_design(), 0)
  _ = run.press("={page_down}")
  expect run.page_names()[run.state.app.page] == "Compose"
  _ = run.press(page_up.repeat(2))
  expect run.page_names()[run.state.app.page] == "Header"
}

test "two screens can't share a name, and the last can't be deleted" {
  expect screen_after("nHome\r").contains("The name “Home” is taken.")
  expect screen_after("nOther\rR{clear}Home\r").contains("The name “Home” is taken.")
  expect screen_after("D").contains("A design needs at least one screen.")
}

test "the open screen's name stays in sight" {
  var run = Run((30, 10))
  for number in 1..=9 {
    expect run.rows("nScreen {number}\r")[tabs_row].contains("Screen {number}")
  }
}

// Draws a header with a name at its left and a button at its right, and uses it on two screens.
fn run_with_header() -> Run {
  var run = Run()
  _ = run.press("\{\{\{\{NHeader\rbMenu\r{pin(right, 0, "1")}tMail\r.i\rnSettings\ri\r")
  run
}

test "a shared piece stretches where it's used, and a change to it shows everywhere" {
  var run = run_with_header()
  expect run.press("").contains("│ Mail      [ Menu ] │")
  expect run.press("]]").contains("│ Mail        [ Menu ] │")
  expect run.press("e\t\te{clear}Post\r.").contains("│ Post        [ Menu ] │")
  expect run.press(".").contains("│ Post        [ Menu ] │")
}

test "a shared piece can be renamed, but not deleted while it's used" {
  var run = run_with_header()
  expect run.press("eR{clear}Top\rD").contains("“Home” needs the shared piece “Top”.")
  expect run.press(".").contains("[ Menu ]")
  expect run.press("\td.\td.Dy").starts_with(" Home  Settings\n")
}

test "a piece can hold another, but not itself" {
  var run = run_with_header()
  expect run.press("NFrame\ri\r.\tdi{down}\r").contains("│ Mail      [ Menu ] │")
  expect run.press(".i{down}\r").contains("A piece can't hold itself: Frame → Header → Frame.")
  expect screen_after("i").contains("No shared pieces")
}

test "a change to a piece shows inside another piece, and so does undoing it" {
  var run = run_with_header()
  expect run.press("NFrame\ri\ri\r.\tdi{down}\r").count("│ Mail      [ Menu ] │") == 2
  expect run.press("e\te\t\te{clear}Post\r{right},").count("│  Post     [ Menu ] │") == 2
  expect run.press("..").count("│  Post     [ Menu ] │") == 1
  expect run.press("R{clear}Options\r,R{clear}Top\r,").count("│  Post     [ Menu ] │") == 2
  expect run.press("uuuu,").count("│ Mail      [ Menu ] │") == 2
}

test "the ruler and the line below it follow each change" {
  var run = Run()
  expect run.press("r{clear}10 20 14\rbSave\r").contains("10 ─────────── 20 wide, 14 high")
  expect run.press(pin(left, 0, "5")).contains("10 ×××──────── 20")
  expect run.press("\{\{\{\{[[")
    .contains("10 ×××─────●── 20 wide, 14 high\nNothing breaks at this size.")
  expect run.press("[[[[[[").contains("#1 “Save” sticks out of the window")
  expect run.press("nEmpty\r").contains("10 ──●──────── 20")
}

test "the line below the ruler names the selected control's collision with an earlier one" {
  expect screen_after("tLong label\rwwbA\rbB\r{up}").contains("#2 “A” collides with #3 “B” (and 1")
}

fn red_text(frame: Frame, row: Size) -> Text {
  frame.runs()[row].filter(run => run.style.color is :red).map(run => copy run.text).join("")
}

test "both controls of a collision turn red, and so does the ruler's dot" {
  var run =
    run_of(design.Design.of([model.halves()], Range { narrowest: 30, widest: 33, height: 2 }), 0)
  rows = [preview_row, preview_row + 1, ruler_row]
  broken_frame = run.frame("")
  expect rows.map(row => red_text(broken_frame, row)) == ["[Go[Go]", "", "×●"]
  sound_frame = run.frame("[")
  expect rows.map(row => red_text(sound_frame, row)) == ["", "", "××"]
}

test "the report covers every screen and what's in its pieces, and Enter shows the break" {
  var run = run_with_header()
  expect run.press("c").contains("No screen breaks at any of them.")
  screen = run.press("\rr{clear}13 50 14\rc")
  expect screen.contains("Home: at 13, #1 “Menu” in #1 “Header” collides with")
  expect screen.contains("Settings: at 13, #1 “Menu”")
  expect run.press("\r").contains("┌─ 13×14 ") and run.state.app.page == 0
}

test "the report tells apart two uses of a piece inside another" {
  var run = run_with_header()
  _ = run.press("NFrame\ri\ri\r{pin(up, 0, "0")}.\tdi{down}\r")
  expect dialog_lines(run.press("c"))
    .join(" ")
    .contains(
      "#1 “Menu” in #1 “Header” in #1 “Frame” collides with #1 “Menu” in #2 “Header” in #1 “Frame”"
    )
}

test "a range is three numbers that a window can have" {
  typed = each("", "30 40", "30 40 0", "30 10000 5", "a b c", "1 2 3 4")
  expect screen_after("r{clear}{typed}\r").contains("Type three numbers")
}

expect parse_range(" 90  40 7") == Range { narrowest: 40, widest: 90, height: 7 }

// The header's button leads to Settings, which has a button that leads home, and one that's unset.
fn run_with_links() -> Run {
  var run = run_with_header()
  _ = run.press("bDone\rg{up}{up}\rbHelp\r,\tg{up}\r")
  run
}

test "a walk follows buttons, even in a piece, and goes back" {
  var run = run_with_links()
  before = copy run.state.app.design
  expect run.press("\r").contains("Walking: Home\n“Menu” leads to “Settings”.")
  expect ui.highlighted_text(run.frame("\r\t")).trim() == "[ Done ]"
  expect run.press("\r").contains("Walking: Home → Settings → Home")
  expect ui.highlighted_text(run.frame("\x7f")).trim() == "[ Done ]"
  expect run.press("{down}\r").contains("“Help” doesn't lead anywhere yet.")
  expect run.press("dDb]]\x7f\x7f").contains("│ Mail        [ Menu ] │")
  expect run.press("\x1b").contains("Nothing is selected.") and run.state.app.design == before
}

test "Space presses a button too, and the route has the last five screens" {
  var run = run_of(example_design(), 0)
  expect run.press("\r\t ").contains("Walking: Inbox → Settings\n")
  expect run.press("\t ".repeat(3)).contains("Walking: Inbox{" → Settings".repeat(4)}\n")
  expect run.press("\t ").contains("Walking: Settings{" → Settings".repeat(4)}\n")
}

test "a walk skips buttons that can't be seen" {
  var run = run_with_links()
  expect run.press(".\r{"-".repeat(12)}\t\t").contains("“Menu” leads to")
  expect screen_after("\r\t\r").contains("There's no button to press.")
}

test "a walk skips a button that another control covers, until some of it shows" {
  var run = Run()
  _ = run.press("bGo\rlMail\r{pin(right, 0, "0")}{pin(up, 0, "0")}")
  expect run.press("\{\{\{\{").contains("│┌ Mail ────────────┐│")
  expect run.press("\r").contains("There's no button to press.")
  expect run.press("]]").contains("“Go” leads nowhere.")
}

test "a link follows its screen's new name, and goes when the screen does" {
  var run = run_with_links()
  expect run.press(".R{clear}Options\r,\t").contains("leads to “Options”")
  expect not run.press(".Dy\t").contains("leads to")
  expect run.press("\tg").contains("Only a button can lead to a screen.")
}

test "undo and redo go to the page where the change was made" {
  var run = Run()
  expect run.press("u").contains("There's nothing to undo.")
  expect run.press("bKeep\rnOther\r.Dyu").contains("[ Keep ]")
  expect not run.press("U").contains("Home")
  expect run.press("uubNew\rU").contains("There's nothing to redo.")
}

test "deleting a page says how to get it back" {
  expect screen_after("nOther\rDy").contains("Deleted “Other”. Press u to bring it back.")
}

test "looking around and refused changes leave nothing to undo" {
  var run = Run()
  _ = run.press("bA\r]]\t\rxx\x1bhDo{left}u")
  expect run.state.app.design.value == App.new().design.value
}

test "the list of keys fits on an ordinary terminal" {
  screen = screen_after("?")
  expect key_list.all(((_, meaning)) => screen.contains(meaning))
  expect dialog_lines(screen).any(line => line.starts_with("A ") and line.ends_with("all layouts"))
}

test "Tab skips a control in the list of targets, which opens at the pin that's there" {
  var run = Run()
  expect run.press("bA\rbB\rbC\rp{left}\t\t\t{shift_tab}2\r")
    .contains("left: 2 from right of #2 “B”")
  expect run.press("p{left}").contains("2, as it is now")
  expect run.press("5\r").contains("left: 5 from right of #2 “B”")
}

// ## Any sequence of edits
// Each step is a whole command, since random keys would rarely get through a dialog.

type Step =
  | add(Kind)
  | new_page(Role, Few)
  | rename(Few)
  | pin(Arrow, target: Few, line: Few, gap: i8?)
  | free(Arrow)
  | move(Arrow)
  | grow(Arrow)
  | link(Few)
  | split(Few)
  | key(OneKey)

table OneKey  | keys: Str {
  select      | "\t"
  delete      | "d"
  hide        | "z"
  unsplit     | "K"
  place_all   | "A"
  next_page   | "."
  delete_page | "Dy"
  undo        | "u"
  redo        | "U"
  shrink      | "\{--"
  stretch     | "}+"
  show_break  | "c\r"
  walk        | "\r\t\r\r\x7f"
}

fn arrow_keys(arrow: Arrow) -> Str { [left, right, up, down][Int(arrow)] }

fn keys_for(step: Step) -> Text {
  match step {
    :add(:piece) => "i\r"
    :add(kind) => "{kind.name[..1]}Label\r"
    :new_page(role, name) => "{if role is :screen { "n" } else { "N" }}Page {name}\r"
    :rename(name) => "R{clear}Page {name}\r"
    :pin(arrow, target, line, gap) => {
      typed: Text = if gap is some(cells) { "{cells}" } else { "" }
      "p{arrow_keys(arrow)}{"\t".repeat(target)}{down.repeat(line)}{typed}\r"
    }
    :free(arrow) => "o{arrow_keys(arrow)}"
    :move(arrow) => Text(arrow_keys(arrow))
    :grow(arrow) => "{arrow.letter}"
    :link(row) => "g{up.repeat(row)}\r"
    :split(tens) => "L{clear}{10 * (tens + 1)}\r"
    :key(key) => Text(key.keys)
  }
}

// Returns a run with a header on two screens, after these steps. Esc closes what each left open.
fn run_after(steps: [Step]) -> Run {
  var run = run_with_links()
  for step in steps.first_items(30) {
    _ = run.press(keys_for(step))
    _ = run.press("\x1b")
  }

  run
}

test "after any edits, the ruler is up to date and the file would read back" (steps: List<Step>) {
  app = run_after(steps).state.app
  design = app.design.value
  is_screen = design.pages[app.page].role is :screen
  expect app.findings.value
    == if is_screen { check.sweep(design, app.page) } else { check.Findings() }
  expect saved.decode(saved.encode(design)) == design
}

test "after any edits, shrinking and stretching back changes nothing" (steps: List<Step>) {
  var run = run_after(steps)
  before = copy run.state.app
  picture = run.press("")
  (columns, rows) = (before.preview.width - 1, before.preview.height - 1)
  _ = run.press("[".repeat(columns) + "-".repeat(rows))
  expect run.state.app.preview == Extent { width: 1, height: 1 }
  expect run.press("]".repeat(columns) + "+".repeat(rows)) == picture and run.state.app == before
}

test "any edits can all be undone, and made again" (steps: List<Step>) {
  var app = run_after(steps).state.app, count = 0
  design = copy app.design
  while app.undo() { count += 1 }
  expect app.design == App.new().design
  for _ in 0..count { expect app.redo() }
  expect app.design == design
}

// This starts from what's drawn, so it covers the way from a sheet into a piece's place on a
// screen.
test "after any edits, each pinned gap in the scene is exact" (steps: List<Step>) {
  app = run_after(steps).state.app
  placed = app.scene()
  for each in placed {
    for border in Border.all {
      page = app.design.pages[each.page]
      set = page.sheet.layouts[model.layout_number(page, each.bounds)].pin_of(each.index, border)
        else continue
      siblings = placed.filter(other => other.page == each.page and other.bounds == each.bounds)
      target = siblings.first_where(other => set.control == other.index).map(other => other.area)
        else each.bounds
      Interval { start, end } = target.along(border.direction)
      line = [start, start + (end - start).floor_div(2), end][Int(set.line)]
      own = each.area.along(border.direction)
      expect set.gap == if border.side is :start { own.start - line } else { line - own.end }
    }
  }
}

// ## What's shown of any design
// Returns a run with this page open.
fn run_of(design: design.Design, page: Size, size: (Int, Int) = (80, 24)) -> Run {
  var run = Run { state: State.new(App.new(design)), session: ui.Session.new(size) }
  _ = run.press(".".repeat(page))
  run
}

type Shrink = Int where 0 <= it <= 20

test "the preview and the line below it show what the model sees" (seed: u64, shrink: Shrink) {
  drawn = model.design_from(seed)
  for page in 0..drawn.pages.size {
    var run = run_of(drawn, page, (200, 24))  // The longest break fits on its line.
    rows = run.rows("[".repeat(shrink))
    window = run.state.app.preview
    expect rows[preview_row..][..window.height] == model.picture(drawn, page, window)

    breaks = model.breaks_at(drawn, page, window)
    (said, more) = rows[problem_row].cut_text(" (and ")
    if breaks.is_empty() {
      expect said == "Nothing breaks at this size."
    } else {
      expect breaks.has(Text(said)) and (more else "0 more)") == "{breaks.size - 1} more)"
    }
  }
}

// Whether a break is about this control of the page, or something in it. A control in a piece is
// named from the inside out.
fn is_about(said: Str, index: Size) -> Bool {
  said.split_text(" collides with ").any(name => {
    name.cut_last('#').1 is some(outermost) and outermost.starts_with("{index + 1} ")
  })
}

test "the line below the ruler is about the selected control, if any break is" (seed: u64) {
  drawn = model.design_from(seed)
  for page in 0..drawn.pages.size {
    var run = run_of(drawn, page, (200, 24))
    breaks = model.breaks_at(drawn, page, run.state.app.preview)
    for index in 0..drawn.pages[page].sheet.controls.size {
      screen = run.press("\t")
      expect is_about(screen.lines()[problem_row], index)
        == breaks.any(said => is_about(said, index))
    }
  }
}

type Columns = Int where 24 <= it <= 50

test "the ruler marks what the model sees, even with several widths to a mark" (
  seed: u64,
  columns: Columns,
) {
  drawn = model.design_from(seed)
  Range { narrowest, widest, height } = drawn.range
  for page in drawn.indexes_of(:screen) {
    var run = run_of(drawn, page, (columns, 24))

    // The preview goes past the range, so that its dot hides no mark.
    (first, rest) = run.rows("]")[ruler_row].cut(' ')
    (marks, last) = (rest else "").cut(' ')
    expect first == "{narrowest}" and last == "{widest} wide, {height} high"

    // The marks have all the room but what's kept for the bars, which is at most half.
    splits = drawn.pages[page].sheet.splits.filter(split => narrowest <= split < widest)
    room = columns - "{narrowest}  {widest} wide, {height} high".size
    (count, size) = (widest - narrowest + 1, marks.replace("│", "").char_count())
    expect size == min(count, max(room - splits.size, room.ceil_div(2)))
    var expected = List.filled(size, Text("─"))
    for _, widths in model.breaks(drawn, page) {
      for width in widths { expected[((width - narrowest + 1) * size - 1) / count] = "×" }
    }

    for at in Set.of(splits.map(split => ((split - narrowest + 1) * size - 1) / count)) {
      expected[at].add("│")
    }

    expect marks == expected.join("")
  }
}

// Joins the lines of a row that has wrapped, which it does at a space or between two wide
// characters.
fn highlighted_row(frame: Frame) -> Text {
  var row = ""
  for runs in frame.runs() {
    line = runs.filter(run => run.style.reverse).map(run => copy run.text).join("")
    if line.is_blank() { continue }
    if not (row.ends_with("名") and line.trim().starts_with("前")) { row.add(" ") }
    row.add(line.trim())
  }

  Text(row.trim())
}

// Opens the report, goes down it a row at a time, and returns each screen's lines.
fn Run.read_report(edit self) -> Map<Text, List<Text>> {
  var found = Map<Text, List<Text>>(), frame = @frame("c")
  loop {
    row = highlighted_row(frame)
    (screen, some(line)) = row.cut_text(": ") else return found
    found.get_or_insert(screen, []).push(line)
    before = @state.choice
    frame = @frame(down)
    if @state.choice == before { return found }
  }
}

test "the report on the screen names just what the model sees" (seed: u64) {
  drawn = model.design_from(seed)
  var run = run_of(drawn, 0)
  read = run.read_report()
  for page in drawn.indexes_of(:screen) {
    expect model.read_breaks(read.get(drawn.pages[page].name) else []) == model.breaks(drawn, page)
  }
}

test "a break with hundreds of separate widths can be read to its end" {
  drawn = design.Design.of([model.halves()], Range { narrowest: 30, widest: 600, height: 2 })
  var run = run_of(drawn, 0)
  expect model.read_breaks(run.read_report().get("Halves") else []) == model.breaks(drawn, 0)
  expect run.press("\r").contains(" 599×2 ")
}

// ## Long labels
const sentence =
  "By continuing you agree to our terms of service and confirm that you have read our"
    + " privacy policy"

test "a sentence as a label leaves room for what's wrong, and for its size and place" {
  var run = Run()
  rows = run.rows("t{sentence}\r")
  expect rows[problem_row] == "#1 “By continuing you agree…” sticks out of the window"
  expect rows[selection_row] == "#1 “By continuing you agree…”, a text, 97×1 at column 1, row 0"
  expect rows[preview_row] == "│ {sentence[..59]}│"
  expect saved.encode(run.state.app.design.value).contains(sentence)
  expect run.press("e").contains("privacy policy") and run.state.typed == sentence
}

test "a label is cut only if it's wider than 24 columns, and between characters" {
  (label, named) = each(
    ("a".repeat(24), "a".repeat(24)),
    ("a".repeat(25), "a".repeat(23) + "…"),
    ("日".repeat(12), "日".repeat(12)),
    ("日".repeat(13), "日".repeat(11) + "…"),
  )
  expect screen_after("t{label}\r").contains("#1 “{named}”, a text")
}

// Keys that lead to each line and dialog that names a control, and what each should then show.
fn tour(label: Label, named: Str) -> List<(Text, Text)> {
  [
    ("+nNew\rb{label}\rb{label}\r{up}", "#1 “{named}” collides with #2 “{named}”"),
    ("o", "Free which edge of #2 “{named}”?"),
    ("\x1bp", "Pin which edge of #2 “{named}”?"),
    (left, "Pin left of #2 “{named}” to"),
    ("\t1\r", "left: 1 from right of #1 “{named}”"),
    ("\tp{left}\t\r", "┌▶ left of #1 “{named}”"),
    ("\x1b\r", "“{named}” leads nowhere."),
    ("\r", "“{named}” doesn't lead anywhere yet."),
    ("\x1b\tg{up}\r\r", "“{named}” leads to “New”."),
    ("\x1bc", "Widths"),
    ("\x1b\t", "#1 “{named}”, a button"),
  ]
}

// Returns what's between each pair of quotes that's on one line.
fn quoted_in(screen: Str) -> List<Text> {
  screen.split_text("“").list()[1..].filter_map(rest => {
    (name, some(_)) = rest.cut('\n').0.cut_text("”") else return none
    some(Text(name))
  })
}

test "wherever the screen names a control, a long label is cut, and the design keeps it all" (
  seed: u64,
  steps: List<Step>,
) {
  (label, named) = model.long_label(seed)
  drawn = model.design_from(seed, [label])
  names = drawn.pages.map(page => Text(page.name)) + [named, "New", "Go", "Label"]
  others = steps.first_items(10).flat_map(step => [(keys_for(step), Text()), ("\x1b", Text())])
  var run = run_of(drawn, 0, (200, 24))
  for (keys, expected) in tour(label, named) + others {
    screen = run.press(keys)
    expect screen.contains(expected)
    expect quoted_in(screen).all(name => names.has(name) or name.starts_with("Page "))
  }

  for page in run.state.app.design.pages {
    expect page.sheet.controls.all(
      each => each.kind is :piece or [label, "Go", "Label"].has(each.label)
    )
  }
}

// ## Reading a loop
// Returns a run in which each button hangs on the one before, and the first was refused a pin to
// the last.
fn run_with_loop(count: Size, label: Label, size: (Int, Int) = (80, 24)) -> Run {
  var app = App.new()
  for index in 0..count {
    app.add_control(:button, label)
    if index > 0 { app.pin(:left, Target { control: index - 1, line: :end }, 1) }
  }

  var run = run_of(app.design.value, 0, size)
  _ = run.press("\tp{left}{shift_tab}1\r")
  run
}

const scroll_keys = "↑↓ PgUp PgDn scroll  Esc close"

test "the arrows reach both ends of a long loop, with the keys in view all the way" {
  var run = run_with_loop(30, "A")
  first = run.press("")
  for _ in 0..60 { expect run.press(down).contains(scroll_keys) }
  expect run.press("").contains("└─ depends, by its width, on left of #1 “A”")
  expect run.press(up.repeat(60)) == first and first.contains(scroll_keys)
}

type LoopSize = Int where 2 <= it <= 12
type Rows = Int where 4 <= it <= 30

// Four rows leave one for the message, between the border and the keys.
test "on any terminal, every line of a loop or of the help can be reached, with the keys in view" (
  count: LoopSize?,
  rows: Rows,
  by_page: Bool,
) {
  var run = Run((80, rows)), tall = Run((80, 99))
  if count is some(buttons) {
    (run, tall) =
      (run_with_loop(buttons, sentence, (80, rows)), run_with_loop(buttons, sentence, (80, 99)))
  }

  opening = if count is none { "?" } else { "" }
  whole = dialog_lines(tall.press(opening))
  var shown = dialog_lines(run.press(opening)), read = Set.of(shown)
  if whole.size + 2 <= rows { expect shown == whole }
  for _ in whole {
    expect shown.last() == if whole.size + 2 <= rows { "Esc close" } else { scroll_keys }
    shown = dialog_lines(run.press(if by_page { page_down } else { down }))
    read.extend(shown)
  }

  expect whole[..whole.size - 1].all(line => read.has(line))
  expect dialog_lines(run.press(if by_page { "\r" } else { "\x1b" })).is_empty()
}

// Returns what each step of a refused loop goes by.
fn reasons_in(screen: Str) -> List<Text> {
  dialog_lines(screen).filter_map(line => some(Text((try line.cut_text("by ").1).cut(',').0)))
}

test "a step through a control's pin to itself goes by a pin" {
  var app = App.new()
  app.add_control(:button, "A")
  app.pin(:left, Target { control: none, line: :start }, 1)
  app.pin(:right, Target { control: 0, line: :start }, -5)  // Only a file can ask for this.
  app.add_control(:button, "B")
  app.pin(:left, Target { control: 0, line: :end }, 1)

  var run = run_of(saved.decode(saved.encode(app.design.value)), 0)
  expect reasons_in(run.press("\t{pin(left, 3, "1")}")) == ["a pin", "its width", "a pin", "a pin"]
  expect reasons_in(run.press("\x1bo{left}")) == ["its width", "a pin"]
}

// ## Layouts
fn split(last: Int) -> Text { "L{clear}{last}\r" }

fn Run.at_width(edit self, width: Length) -> Text {
  by = width - @state.app.preview.width
  @press((if by < 0 { "[" } else { "]" }).repeat(by.abs()))
}

// Selects a control by its number on the screen.
fn Run.select(edit self, number: Int) -> Text {
  while @state.app.selected != number - 1 { _ = @press("\t") }
  @press("")
}

// Returns the whole report. It's read in another run, where no selected control is highlighted too.
fn Run.breaks(self) -> List<Text> {
  var reader = run_of(@state.app.design.value, 0), found = List<Text>()
  for screen, lines in reader.read_report() { found.append(lines.map(line => "{screen}: {line}")) }
  found
}

const send_collision = "Compose: at 30–35, #4 “Send” collides with #5 “Discard this draft”"

// Returns the example with Compose open, and its buttons stacked up to 35.
fn stacked_mail() -> Run {
  var run = run_of(example_design(), 1)
  before = run.breaks()
  expect run.press(split(35)).contains(" 35×14 ")
  expect run.breaks() == before and before.has(send_collision)
  _ = run.select(5)
  _ = run.press("p{down}\t\t\t\t0\r")
  _ = run.select(6)
  expect run.press("p{down}\t1\r").contains("bottom: 1 from top of #5")
  run
}

test "buttons are stacked where the screen is narrow, and only there" {
  var run = stacked_mail()
  narrow = run.select(5)
  expect narrow.contains("at column 1, row 8") and narrow.lines()[tabs_row].ends_with("up to 35")
  wide = run.press("]")
  expect wide.contains("at column 1, row 11") and wide.lines()[tabs_row].ends_with("from 36")
  expect not run.breaks().any(line => line.contains("Send"))
}

test "a split is refused where a layout ends, or at what isn't a width from 1 to 9,998" {
  var run = stacked_mail()
  _ = run.press("}")
  before = copy run.state.app
  expect run.press(split(35)).contains("A layout already ends at 35.")
  for typed in ["0", "9999", "wide", ""] {
    expect run.press("{clear}{typed}\r").contains("Type a width from 1 to 9,998.")
  }

  expect run.state.app == before
}

test "a split offers the preview's width, and the top row always says which layout is shown" {
  var run = Run()
  expect run.rows("")[tabs_row] == " Home"
  expect run.rows("L\r")[tabs_row].ends_with("up to 60")
  expect run.rows(split(9998))[tabs_row].ends_with("61 to 9998")
  expect run.rows("]>>v")[tabs_row].ends_with("from 9999")
  expect run.rows(split(1))[tabs_row].ends_with("up to 1")
  expect run.rows("]\r")[tabs_row].ends_with("2 to 60")
  expect run.rows("LK?")[tabs_row].ends_with("2 to 60")

  piece = run.press("\x1b\x1bN{"Long ".repeat(20)}\rL\r")
  expect piece.lines()[tabs_row].ends_with("up to 2") and piece.lines()[tabs_row].contains("Long")
  expect not run.press("u").contains("up to")
}

test "a removed layout's widths go to the next wider one, or else to the next narrower" {
  var run = stacked_mail()
  expect not run.press("K").contains("up to") and run.breaks().has(send_collision)
  expect run.press("u").contains("up to 35")
  _ = run.press("]K")
  _ = run.select(5)
  for width in [Length(30), 35, 36, 78] { expect run.at_width(width).contains("column 1, row 8") }
  expect run.press("K").contains("A page's only layout can't be removed.")

  expect screen_after("{split(20)}{split(60)}{split(40)}K").lines()[tabs_row].ends_with("21 to 60")
}

test "a loop is judged within one layout, and a label is the same in all" {
  var run = Run()
  expect run.press("bA\rbB\r{split(40)}]{pin(left, 3, "")}").contains("from right of #1 “A”")
  expect run.press("[\t{pin(left, 3, "")}").contains("from right of #2 “B”")
  expect dialog_lines(run.press("\t{pin(left, 3, "")}"))[1..3]
    == ["┌▶ left of #2 “B”", "│  depends, by a pin, on right of #1 “A”"]
  expect run.press("\x1b\te{clear}Yes\r]").contains("[Yes]")
}

test "deleting a control repins each layout at its nearest width, and one undo brings all back" {
  var run = Run()
  _ = run.press("bA\rWWWWW{pin(right, 0, "0")}bB\r{pin(left, 4, "0")}{split(40)}{split(60)}")
  before = copy run.state.app.design
  _ = run.at_width(50)
  _ = run.press("\td\t")
  for (width, gap) in [(Length(1), 30), (40, 30), (41, 40), (60, 40), (61, 51), (70, 51)] {
    expect run.at_width(width).contains("left: {gap} from left of window")
  }

  _ = run.press("u")
  expect run.state.app.design == before
}

test "a piece goes by the width of each use, and one that's squeezed takes the narrowest" {
  var run = Run()
  _ = run.press("NLogo\rtHi\r{split(20)}{right}{right}.i\r")
  expect run.at_width(21).contains("│ Hi ")
  expect run.press("w").contains("│   Hi ")
  expect run.press("W{pin(up, 0, "0")}{pin(down, 0, "13")}").contains("│ Hi ")
  expect run.press("-").contains("│   Hi ")
}

test "the ruler shows where a screen's own layouts meet, and still has every mark" {
  var run = Run()
  expect run.press("r{clear}10 20 14\rbSave\r{pin(left, 0, "5")}{split(11)}")
    .contains("10 ×●│×──────── 20")
  expect run.press("{split(9)}{split(20)}{split(15)}]").contains("10 ××│×───│●──── 20")
  expect run.press("NPiece\r{split(18)}.i\r").contains("10 ××│×───│──●── 20")
}

test "a ruler with more layouts than room still reaches the end of the range" {
  var run = Run((each(40, 41), 24))
  for last in 30..78 { _ = run.press(split(last)) }
  expect run.rows("")[ruler_row].contains("─│●│ 78 wide, 14 hi")
}

// ## Hiding
// Goes on from `stacked_mail`, and hides Folders on Inbox up to 35.
fn mail_without_folders() -> Run {
  var run = stacked_mail()
  _ = run.press(",{split(35)}")
  _ = run.select(4)
  _ = run.press("z")
  kept = run.select(5)
  expect kept.contains("at column 16") and not kept.contains("┌ Folders")
  expect run.breaks().has("Inbox: at 30–35, #5 “Unread messages” has its label clipped")
  expect run.press("p{left}{up.repeat(12)}1\r").contains("33×10 at column 1, row 4")
  run
}

test "a hidden control keeps its place, and is hidden in only one layout" {
  var run = mail_without_folders()
  expect not run.breaks().any(line => line.contains("Unread messages"))
  wide = run.press("]")
  expect wide.contains("┌ Folders") and wide.contains("19×10 at column 16, row 4")
}

test "a control that's hidden in a piece has no breaks, and isn't offered in a walk" {
  var run = mail_without_folders()
  _ = run.press(",{split(34)}\t\t\tz")
  expect run.breaks() == ["Settings: at 30–34, #3 “Reply address” has its label clipped"]

  offered = [".\r", "\t", "\t", "]", "\t", "\t"].map(keys => ui.highlighted_text(run.frame(keys)))
  expect offered.map(text => Text(text.trim()))
    == ["[ Settings ]", "[ Compose ]", "[ Settings ]", "[ Settings ]", "[ Compose ]", "[ Inbox ]"]

  // The second use is 34 wide.
  _ = run.press("\x1bnNew\r")
  _ = run.at_width(60)
  rows = run.rows("i\ri\r{"w".repeat(26)}")
  expect rows[preview_row].contains("[ Inbox ]") and rows[preview_row].contains("[ Settings ]")
  expect not rows[preview_row + 1].contains("Inbox")
    and rows[preview_row + 1].contains("[ Settings ]")
}

test "a selected control that's hidden is marked, covers nothing, and can be shown again" {
  var run = Run()
  hidden = run.frame("tHi\rbSave\r{up}z")
  expect hidden.text().contains("#2 “Save”, a button, 8×1 at column 1, row 0, hidden")
  expect hidden.text().contains("│ Hi······ ") and ui.highlighted_text(hidden).trim() == "Hi······"
  expect hidden.text().contains("Nothing breaks")
  expect not run.press("\t").contains("·")
  shown = run.press("\tz")
  expect shown.contains("│ [ Save ]") and not shown.contains("hidden")
  expect run.press("u").contains(", hidden")
  expect screen_after("z").contains("Select a control first")
}

test "a hidden use hides all that's in it, even when it's selected" {
  var run = run_with_header()
  expect run.press("z").contains("│{"·".repeat(20)}│")
  expect run.press("\r").contains("There's no button to press.")
}

test "selecting a hidden control leaves the picture as the model sees it" (seed: u64) {
  drawn = model.design_from(seed, ["Go"])
  for page in 0..drawn.pages.size {
    var run = run_of(drawn, page)
    window = run.state.app.preview
    for each in model.seen(drawn, page, window).filter(each => each.depth == 0) {
      rows = run.rows("\t")
      expect rows[selection_row].contains(", hidden") == each.is_hidden
      if not each.is_hidden { continue }
      expect rows[preview_row..][..window.height].map(
        line => line.replace("·", " ").replace("┄", " ").replace("┆", " ")
      ) == model.picture(drawn, page, window)
    }
  }
}

// ## Placing a control in all layouts
const placed_in_two = "It's now placed the same in all 2 layouts."
const placed_in_three = "It's now placed the same in all 3 layouts."

// Returns the example with three layouts on Compose, and Send moved in them all.
fn mail_with_send_placed() -> Run {
  var run = run_of(example_design(), 1)
  _ = run.press("{split(35)}{split(50)}")
  _ = run.select(4)
  screen = run.press("{left}{left}A")
  expect screen.contains(placed_in_three)
  expect screen.contains(" 50×14 ") and screen.contains("#4 “Send”, a button")
  run
}

// Returns the selected control's column at the widths 35, 50 and 60.
fn Run.columns(edit self) -> List<Int> {
  [Length(35), 50, 60].filter_map(width => {
    (try @at_width(width).cut_text(" at column ").1).cut(',').0.to_int()
  })
}

test "A places a control the same in every layout, and that's saved" {
  placed = mail_with_send_placed()
  reopened = run_of(saved.decode(saved.encode(placed.state.app.design.value)), 1)
  var run = if each(true, false) { placed } else { reopened }
  _ = run.select(4)
  expect run.columns() == [20, 35, 45]
  for width in [Length(35), 50, 60] {
    expect run.at_width(width).contains("right: 3 from right of window")
  }

  expect run.breaks().has("Compose: at 30–37, #4 “Send” collides with #5 “Discard this draft”")
}

test "one u undoes A, even after a second A" {
  var run = mail_with_send_placed()
  expect run.press("A").contains(placed_in_three)
  _ = run.press("u")
  expect run.columns() == [22, 35, 47]
  _ = run.press("U")
  expect run.columns() == [20, 35, 45]
}

test "after A, a pin follows its target to wherever each layout puts it" {
  var run = run_of(example_design(), 0)
  _ = run.press(split(35))
  _ = run.select(4)
  expect run.press("www").contains("#4 “Folders”, a list, 11×")
  expect run.press("]\tp{left}3\rA").contains("17×10 at column 18")
  expect run.press("[").contains("19×10 at column 15")
  expect run.select(4).contains("#4 “Folders”, a list, 11×")
}

test "A places a hidden control, and leaves it hidden or shown as it was" {
  var run = run_of(example_design(), 3)
  expect run.press("{split(34)}\t\t\tz{left}A").contains(placed_in_two)
  expect run.press("").contains(", hidden") and not run.press("]").contains(", hidden")
  _ = run.press(",")
  column =
    run.at_width(60).lines()[preview_row].trim_prefix("│").cut_text("[ Inbox ]").0.char_count()
  expect column == 36
  expect run.breaks()
      .filter(line => line.contains("Pigeon Post"))
      .map(line => Text(line.cut('#').0))
    == ["Inbox: at 35, ", "Compose: at 35, ", "Settings: at 35, "]
}

test "an edge that's free where A is pressed becomes free in every layout" {
  screen = screen_after("bOK\r{split(40)}]{pin(right, 0, "0")}[{right.repeat(4)}{down}{down}WWA]")
  expect screen.contains(" 41×14 ") and screen.contains("8×1 at column 5, row 2")
  expect screen.count(": free") == 4
}

test "A is refused if nothing is selected, or else if there's only one layout" {
  var run = Run()
  expect run.press("A").contains("Select a control first")
  expect run.press("bOK\rA").contains("This page has only one layout.")
  expect not run.press("u").contains("OK")
}

test "A does nothing in a walk or a dialog" {
  var run = Run()
  _ = run.press("bOK\r{split(40)}{right}{each("\r", "?", "p", "e")}")
  before = copy run.state.app
  expect not run.press("A").contains("placed") and run.state.app == before
}

test "A on a use of a piece changes only that use" {
  var run = Run()
  _ = run.press("NLogo\rtHi\r{split(20)}{right}.i\ri\r{split(40)}")
  piece = copy run.state.app.design.pages[1]
  rows = run.rows("{right}{right}A]")
  expect rows[preview_row].starts_with("│ Hi ") and rows[preview_row + 1].starts_with("│┄┄ Hi ")
  expect run.state.app.design.pages[1] == piece
}

test "A has nothing to do for a control that came to the same pins by different ways" {
  var run = Run()
  to_sides = pin(left, 0, "1") + pin(right, 0, "1")
  _ = run.press("bOK\r{split(40)}{right}WW{to_sides}]{to_sides}zu")
  before = copy run.state.app
  expect run.press("A").contains(placed_in_two) and run.state.app == before
  expect run.press("U").contains(", hidden")
}

test "A is refused whole if it would make a loop in another layout, and that loop is shown" {
  var run = Run()
  _ = run.press("bA\rbB\r{split(20)}{split(40)}]{pin(up, 3, "0")}")
  _ = run.press("[\t{right}{pin(up, 3, "0")}")
  before = copy run.state.app
  expect dialog_lines(run.press("A")) == [
    "That would make a position depend on itself.",
    "In the layout from 41:",
    "┌▶ top of #1 “A”",
    "│  depends, by a pin, on bottom of #2 “B”",
    "│  depends, by its height, on top of #2 “B”",
    "│  depends, by a pin, on bottom of #1 “A”",
    "└─ depends, by its height, on top of #1 “A”",
    "Esc close",
  ]
  expect run.state.app == before
}

test "a loop that A would make goes by the pins that the control would have" {
  var run = Run()
  _ = run.press("bA\rbB\r{split(40)}{pin(left, 3, "1")}\t{pin(right, 0, "9")}]{pin(left, 3, "1")}")
  screen = run.press("A")
  expect screen.contains("In the layout up to 40:")
  expect reasons_in(screen) == ["a pin", "its width", "a pin", "its width"]
}

test "A isn't refused for a loop that only one of its pins alone would make" {
  var run = Run()
  _ = run.press("bA\rbB\r{split(40)}{pin(left, 3, "-20")}\t")
  expect run.press(pin(left, 3, "1")).contains("depend on itself")
  expect run.press("\x1b]{pin(left, 3, "1")}{pin(right, 0, "0")}A").contains(placed_in_two)
  expect run.press("[").contains("14×1 at column 26")
}

// ## Deleting a page
test "D asks about the open page, Enter keeps it, y deletes it, and one u brings it back" {
  mail = example_design()
  var run = run_of(mail, 1)
  expect dialog_lines(run.press("D"))
    == ["Delete “Compose”?", "y delete it  Any other key keeps it"]
  expect dialog_lines(run.press("\r")).is_empty() and run.state.walk is none
  expect run.press("u").contains("There's nothing to undo.")

  _ = run.press("Dy")
  expect run.page_names() == ["Inbox", "Settings", "Header"]
  _ = run.press("u")
  expect run.state.app.design.value == mail
}

test "a page that can't be deleted is refused with no question" {
  var run = run_of(example_design(), 3)
  screen = run.press("D")
  expect screen.contains("“Inbox” needs the shared piece “Header”.")
  expect dialog_lines(screen).is_empty() and dialog_lines(screen_after("D")).is_empty()
}

type Ascii = u8 where it < 128

// What a terminal may send. `in_parts` is a key's code with a pause after each of its bytes, and
// `paste` is one character. There are few keys that matter, so they have a case of their own.
type Input = byte(Ascii) | command(Command) | whole(Code) | in_parts(Code) | paste(Ascii)

table Command | keys: Str {
  delete      | "D"
  yes         | "y"
  enter       | "\r"
  escape      | "\x1b"
  next_page   | "."
}

table Code   | bytes: Str {
  left       | "\x1b[D"
  other_left | "\x1bOD"
  shift_left | "\x1b[1;2D"
  up         | "\x1b[A"
  delete     | "\x1b[3~"
  page_down  | "\x1b[6~"
  f4         | "\x1bOS"
}

// Returns the bytes, in the batches in which they arrive.
fn arrivals(input: Input) -> List<Text> {
  match input {
    :byte(byte) => ["{Char(byte)}"]
    :command(command) => [Text(command.keys)]
    :whole(code) => [Text(code.bytes)]
    :in_parts(code) => code.bytes.char_list().map(char => "{char}")
    :paste(byte) => ["\x1b[200~{Char(byte)}\x1b[201~"]
  }
}

fn Run.page_names(self) -> List<Text> { @state.app.design.pages.map(page => Text(page.name)) }

test "whatever arrives, a page only goes by y to a question that names it" (inputs: List<Input>) {
  var run = run_of(example_design(), 0), screen = run.press("")
  for keys in inputs.first_items(40).flat_map(arrivals) {
    (before, shown) = (run.page_names(), copy screen)
    screen = run.press(keys)

    // Undo and redo only go back to where the designer has already been.
    if run.page_names().size >= before.size or keys is "u" | "U" { continue }
    [gone] = before.filter(name => not run.page_names().has(name)) else panic("several pages went")
    expect keys == "y" and dialog_lines(shown).join(" ").contains("Delete “{gone}”?")
  }
}

test "any other key closes the question, and does nothing else" {
  keys = each(
    List.filled_by(128, byte => "{Char(u8(byte))}").filter(key => key != "y" and key != "\x03")
      + Code.all.map(code => Text(code.bytes))
      + [shift_tab, "é", "\x1b[E", "\x1b[29~", "\x1b[200~y\x1b[201~"]
  )
  var run = run_of(example_design(), 1)
  screen = run.press("\t")
  before = copy run.state
  _ = run.press("D")
  expect run.press(keys) == screen and run.state == before and not run.session.has_quit()
}

// ## Where something new goes
test "a new use of a piece is tall enough for a hidden control in it" {
  expect screen_after("NSide\rtTitle\rlItems\rz,i\r").contains("60×6 at column 0, row 0")
}

test "a new use of a piece goes below a control that's only in column 0, hidden or not" {
  var run = Run()
  screen = run.press("NHead\rtTitle\r{left},t*\r{left}{each("", "z")}i\r")
  expect screen.contains("60×1 at column 0, row 1")
  expect run.state.app.findings.value.is_empty()
}
