// The helpers of the view's tests, which are in view/, with a file for each subject. A part's own
// tests can use these as they are, and the other files import them.
import ./samples { example_design }

// ## Runs
// A Session runs the view with no terminal.
pub type Run { pub state: State, pub session: ui.Session }

pub fn Run.new(size: (Int, Int) = (80, 24)) -> Run {
  Run { state: State.new(App.new()), session: ui.Session.new(size) }
}

// Returns a run with this page open.
pub fn run_of(design: design.Design, page: Size, size: (Int, Int) = (80, 24)) -> Run {
  var run = Run { state: State.new(App.new(design)), session: ui.Session.new(size) }
  _ = run.press(".".repeat(page))
  run
}

pub fn Run.frame(edit self, keys: Str) -> Frame {
  @session.send_keys(keys, uses_alt: false)
  edit state = @state
  @session.render((edit provider) => with ui.View = edit provider { _ = show(edit state) })
}

// Returns the text on the screen after these keys are typed.
pub fn Run.press(edit self, keys: Str) -> Text { @frame(keys).text() }

// The same, a row at a time.
pub fn Run.rows(edit self, keys: Str) -> List<Text> { @press(keys).lines().map(line => Text(line)) }

pub fn screen_after(keys: Str) -> Text {
  var run = Run()
  run.press(keys)
}

pub fn Run.at_width(edit self, width: Length) -> Text {
  by = width - @state.app.preview.width
  @press((if by < 0 { "[" } else { "]" }).repeat(by.abs()))
}

// Selects a control by its number on the screen.
pub fn Run.select(edit self, number: Int) -> Text {
  while @state.app.selected != number - 1 { _ = @press("\t") }
  @press("")
}

pub fn Run.page_names(self) -> List<Text> { @state.app.design.pages.map(page => Text(page.name)) }

pub fn Run.is_walking(self) -> Bool { @state.walk is not none }

pub fn Run.typed(self) -> Text { @state.typed }

// ## Keys
pub const shift_tab = "\x1b[Z"
pub const up = "\x1b[A"
pub const down = "\x1b[B"
pub const right = "\x1b[C"
pub const left = "\x1b[D"
pub const shift_right = "\x1b[1;2C"
pub const page_up = "\x1b[5~"
pub const page_down = "\x1b[6~"
pub const delete_key = "\x1b[3~"
pub const clear = "\x15"

// Returns the keys that pin an edge of the selected control to a row of the list of targets.
pub fn pin(arrow: Str, target: Size, gap: Str) -> Text { "p{arrow}{down.repeat(target)}{gap}\r" }

pub fn split(last: Int) -> Text { "L{clear}{last}\r" }

// ## Reading the screen
// Where things are on a terminal of 24 rows. `preview_row` is the first inside the border.
pub const tabs_row = 0
pub const preview_row = 2
pub const ruler_row = 18
pub const problem_row = 19
pub const selection_row = 20

// Returns what's inside the dialog on an 80-column screen, without its scroll bar.
pub fn dialog_lines(screen: Str) -> List<Text> {
  (left_border, right_border) = (4, 75)
  rows = screen.lines().map(line => line.char_list())
  top = rows.find_where(row => row.get(left_border) == '╭' and row.get(right_border) == '╮')
    else return []
  bottom = rows.find_last_where(row => row.get(left_border) == '╰' and row.get(right_border) == '╯')
    else return []
  rows[top + 1..bottom].map(row => {
    Text(
      row[left_border + 2..right_border - 1].map(char => "{char}").join("").trim_suffix("┃").trim()
    )
  })
}

// Returns what each step of a refused loop goes by.
pub fn reasons_in(screen: Str) -> List<Text> {
  dialog_lines(screen).filter_map(line => some(Text((try line.cut_text("by ").1).cut(',').0)))
}

// Joins the lines of a row that has wrapped, which it does at a space or between two wide
// characters.
fn highlighted_row(frame: Frame) -> Text {
  var row = ""
  for runs in frame.runs() {
    line = runs.filter(run => run.style.reverse).map(run => copy run.text).join("")
    if line.is_blank() { continue }
    if not (row.ends_with("名") and line.trim().starts_with("前")) { row.add(" ") }
    row.add(line.trim())
  }

  Text(row.trim())
}

// Opens the report, goes down it a row at a time, and returns each screen's lines.
pub fn Run.read_report(edit self) -> Map<Text, List<Text>> {
  var found = Map<Text, List<Text>>(), frame = @frame("c")
  loop {
    row = highlighted_row(frame)
    (screen, some(line)) = row.cut_text(": ") else return found
    found.get_or_insert(screen, []).push(line)
    before = @state.choice
    frame = @frame(down)
    if @state.choice == before { return found }
  }
}

// Returns the whole report. It's read in another run, where no selected control is highlighted too.
pub fn Run.breaks(self) -> List<Text> {
  var reader = run_of(@state.app.design.value, 0), found = List<Text>()
  for screen, lines in reader.read_report() { found.append(lines.map(line => "{screen}: {line}")) }
  found
}

// ## Designs to start from
pub const sentence =
  "By continuing you agree to our terms of service and confirm that you have read our"
    + " privacy policy"

// Draws a header with a name at its left and a button at its right, and uses it on two screens.
pub fn run_with_header() -> Run {
  var run = Run()
  _ = run.press("\{\{\{\{NHeader\rbMenu\r{pin(right, 0, "1")}tMail\r.i\rnSettings\ri\r")
  run
}

// The header's button leads to Settings, which has a button that leads home, and one that's unset.
pub fn run_with_links() -> Run {
  var run = run_with_header()
  _ = run.press("bDone\rg{up}{up}\rbHelp\r,\tg{up}\r")
  run
}

pub const send_collision = "Compose: at 30–35, #4 “Send” collides with #5 “Discard this draft”"

// Returns the example with Compose open, and its buttons stacked up to 35.
pub fn stacked_mail() -> Run {
  var run = run_of(example_design(), 1)
  before = run.breaks()
  expect run.press(split(35)).contains(" 35×14 ")
  expect run.breaks() == before and before.has(send_collision)
  _ = run.select(5)
  _ = run.press("p{down}\t\t\t\t0\r")
  _ = run.select(6)
  expect run.press("p{down}\t1\r").contains("bottom: 1 from top of #5")
  run
}
