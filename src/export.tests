import system { FakeDisk }
import ./app { App }
import ./axis { Target }
import ./control { Label }
import ./design { Range }
import ./geometry { Length, Offset }
import ./model
import ./samples { Height, Width, example_design }
import ./saved
import ./sheet { Split }

test "every screen is drawn, with its pieces, its links and its breaks" {
  var app = App.new()
  app.add_page("Header", :piece)
  app.add_control(:button, "首页")
  app.pin(:right, Target { control: none, line: :end }, 0)
  app.link("Home")
  app.add_page("Search", :screen)
  app.add_piece(1)
  app.add_control(:field, "What are you looking for?")
  app.pin(:left, Target { control: none, line: :start }, 2)
  app.pin(:right, Target { control: none, line: :end }, 2)

  expect as_text(app.design.value, Extent { width: 20, height: 2 }) == """
    Screen mock-ups, 20 wide and 2 high

    Home
    ┌────────────────────┐
    │                    │
    │                    │
    └────────────────────┘
    Widths 30 to 78, at height 14: nothing breaks.

    Search
    ┌────────────────────┐
    │            [ 首页 ]│
    │  What are you…: _  │
    └────────────────────┘
    “首页” at column 12, row 0 leads to “Home”.
    Widths 30 to 78, at height 14:
    - at 30–31, #2 “What are you looking for?” has its label clipped

    """
}

fn links_in(design: Design) -> List<Text> {
  text = as_text(design, Extent { width: 60, height: 14 })
  text.lines().filter(line => line.contains("leads to")).map(line => Text(line))
}

// Home gets a button labeled Edit at column 20 of each row, which leads to a new screen.
fn edit_buttons(buttons: [(Offset, Label)]) -> Design {
  var app = App.new()
  for (row, screen) in buttons {
    app.add_page(screen, :screen)
    app.open_page(0)
    app.add_control(:button, "Edit")
    app.pin(:left, Target { control: none, line: :start }, 20)
    app.pin(:top, Target { control: none, line: :start }, row)
    app.link(screen)
  }

  app.design.value
}

test "a link gives its button's place, so two with one label can be told apart" {
  expect links_in(edit_buttons([(3, "Address"), (1, "Card")])) == [
    "“Edit” at column 20, row 1 leads to “Card”.",
    "“Edit” at column 20, row 3 leads to “Address”.",
  ]
}

test "links at one place keep their order, and a place may be outside the window" {
  expect links_in(edit_buttons([(1, "Card"), (1, "Address"), (-2, "Name")])) == [
    "“Edit” at column 20, row -2 leads to “Name”.",
    "“Edit” at column 20, row 1 leads to “Card”.",
    "“Edit” at column 20, row 1 leads to “Address”.",
  ]
}

test "links go by row and then by column, even in a piece" {
  expect links_in(example_design())[..3] == [
    "“Inbox” at column 37, row 0 leads to “Inbox”.",
    "“Settings” at column 47, row 0 leads to “Settings”.",
    "“Compose” at column 48, row 2 leads to “Compose”.",
  ]
}

test "an export names a control by the whole of a long label" {
  label: Label = "By continuing you agree to our terms of service and confirm that you have read"
    + " our privacy policy"
  var app = App.new()
  app.add_control(:text, label)
  app.add_control(:button, label)
  app.link("Home")
  text = as_text(app.design.value, app.preview)
  expect text.contains("\n- at 30–78, #1 “{label}” sticks out of the window\n")
  expect text.contains("\n“{label}” at column 1, row 1 leads to “Home”.\n")
}

// Returns what the model would add after a screen's breaks.
fn run_sections(design: Design, page: Size) -> List<Text> {
  changes = model.changes(design, page)
  if changes.is_empty() { return [] }
  starts = [Int(design.range.narrowest)] + changes + [design.range.widest + 1]
  List.filled_by(changes.size + 1, at => {
    window = Extent { width: starts[at], height: design.range.height }
    heading = "{design.pages[page].name}, widths {starts[at]} to {starts[at + 1] - 1}"
    line = "─".repeat(window.width)
    picture = ["┌{line}┐"] + model.picture(design, page, window) + ["└{line}┘"]
    ([heading] + picture + model.links(design, page, window)).join("\n")
  })
}

test "an export shows each screen as the model sees it, and names just its links and breaks" (
  seed: u64,
  width: Width,
  height: Height,
) {
  (design, window) = (model.design_from(seed), Extent { width, height })
  sections = as_text(design, window).trim_end().split_text("\n\n").list()[1..]
  var at = 0
  for page in design.indexes_of(:screen) {
    lines = sections[at].lines().map(line => Text(line))
    expect lines[0] == design.pages[page].name
    expect lines[2..height + 2] == model.picture(design, page, window)

    links = model.links(design, page, window)
    expect lines[height + 3..][..links.size] == links

    below = lines[height + 3 + links.size..]
    breaks = model.breaks(design, page)
    Range { narrowest, widest, height: tried } = design.range
    verdict = if breaks.is_empty() { " nothing breaks." } else { "" }
    expect below[0] == "Widths {narrowest} to {widest}, at height {tried}:{verdict}"
    expect model.read_breaks(below[1..].map(line => Text(line.trim_prefix("- ")))) == breaks

    runs = run_sections(design, page)
    expect sections[at + 1..][..runs.size].map(section => Text(section)) == runs
    at += 1 + runs.size
  }

  expect at == sections.size
}

test "the example gains a picture and links for each run of widths between changes" {
  var app = App.new(example_design())
  for (page, last) in [(Size(0), Split(35)), (1, 35), (3, 34)] {
    app.open_page(page)
    app.split(last)
  }

  app.select_next(-1)
  app.toggle_hidden()
  text = as_text(saved.decode(saved.encode(app.design.value)), Extent { width: 60, height: 5 })
  expect text.lines().filter(line => line.contains(", widths ")).map(line => Text(line)) == [
    "Inbox, widths 30 to 34",
    "Inbox, widths 35 to 35",
    "Inbox, widths 36 to 78",
    "Compose, widths 30 to 34",
    "Compose, widths 35 to 35",
    "Compose, widths 36 to 78",
    "Settings, widths 30 to 34",
    "Settings, widths 35 to 78",
  ]
  expect text.contains("""
    └──────────────────────────────┘
    “Settings” at column 17, row 0 leads to “Settings”.
    “Compose” at column 18, row 2 leads to “Compose”.

    Inbox, widths 35 to 35
    """)
}

test "a split at the range's edge, or in a piece that's hidden, adds nothing to an export" {
  var app = App.new()
  app.add_page("Header", :piece)
  app.split(50)
  app.open_page(0)
  app.add_piece(1)
  app.split(29)
  app.split(78)
  expect as_text(app.design.value, app.preview).count(", widths ") == 2
  app.toggle_hidden()
  expect as_text(app.design.value, app.preview).count(", widths ") == 0
}

test "notes that begin with an export's first words are left alone"
    with Fs, Disk, FileInfo, FileControl = FakeDisk.new() {
  notes = "Screen mock-ups to show on Friday\n- ask Ann about the header\n"
  io.save("mockups.txt", notes)
  expect save("mockups.txt", Design.new(), Extent { width: 60, height: 14 }) fails NotAnExport {}
  expect io.read_text("mockups.txt") == notes
}

test "an export gains one line, and one from before that line is left alone"
    with Fs, Disk, FileInfo, FileControl = FakeDisk.new() {
  (design, window) = (Design.new(), Extent { width: 2, height: 1 })
  older = """
    Screen mock-ups, 2 wide and 1 high

    Home
    ┌──┐
    │  │
    └──┘
    Widths 30 to 78, at height 14: nothing breaks.

    """
  io.save("mockups.txt", older)
  expect save("mockups.txt", design, window) fails NotAnExport {}
  expect io.read_text("mockups.txt") == older

  io.save("mockups.txt", "")
  save("mockups.txt", design, window)
  expect io.read_text("mockups.txt")
    == "{older}Checksum: 2ca309daf04f7dede130e5aac5505343e722e3e6d543bcdb21243f11000f7317\n"
}

// Someone's own first line may agree with an export's up to any point, and even go on as it does.
test "an export replaces any earlier one, and no file with another first line" (
  width: Length,
  height: Height,
  agreeing: u8,
  words: Text,
  goes_on: Bool,
) with Fs, Disk, FileInfo, FileControl = FakeDisk.new() {
  (design, window) = (Design.new(), Extent { width: 9, height: 1 })
  earlier = with_checksum(as_text(design, Extent { width, height }))
  io.save("earlier.txt", earlier)
  save("earlier.txt", design, window)
  expect io.read_text("earlier.txt") == with_checksum(as_text(design, window))

  at = agreeing % (earlier.lines()[0].size + 1)
  notes = "{earlier[..at]}!{words}{if goes_on { earlier[at..] } else { "" }}"
  io.save("notes.txt", notes)
  expect save("notes.txt", design, window) fails NotAnExport {}
  expect io.read_text("notes.txt") == notes
}

// An edit replaces some bytes with others, at any place in any line, or after the last.
test "an export replaces an earlier one just if it's as it was written" (
  seed: u64,
  column: u8,
  removed: u8,
  typed: List<u8>,
) with Fs, Disk, FileInfo, FileControl = FakeDisk.new() {
  (design, window) = (Design.new(), Extent { width: 9, height: 1 })
  save("fresh.txt", design, window)
  save("mockups.txt", model.design_from(seed), window)
  earlier = io.read("mockups.txt")

  var line_start = 0
  for line in earlier.split('\n') {
    at = line_start + column % (line.size + 1)
    line_start += line.size + 1
    edited = concat([earlier[..at], typed, earlier[min(at + removed, earlier.size)..]])
    io.save("mockups.txt", edited)
    if edited == earlier or edited.is_empty() {
      save("mockups.txt", design, window)
      expect io.read("mockups.txt") == io.read("fresh.txt")
    } else {
      expect save("mockups.txt", design, window) fails NotAnExport {}
      expect io.read("mockups.txt") == edited
    }
  }
}
