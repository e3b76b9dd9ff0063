// The screens as plain text, each with where its buttons lead and where it breaks.
import codec
import cores
import io
import sha256
import extra/tui { Frame, Style }
import ./control
import ./design { Design }
import ./geometry { Extent, Interval }
import ./paint
import ./report
import ./scene { Placed }
import ./wording

// The file holds something other than an export as it was written.
pub data NotAnExport {}

// It only replaces an earlier export that hasn't been edited, so it can't destroy the design or
// anything that someone wrote.
pub fn save(path: Path, design: Design, window: Extent) {
  // This can take any time, so it's dropped if the run ends meanwhile.
  text = cores.compute(() => Frozen.of(with_checksum(as_text(design, window))))
    else fail io.error(path, :canceled)
  io.update(path, wait: 1s, had => {
    if had is some(bytes) and not bytes.is_empty() and not is_export(bytes) { fail NotAnExport {} }

    copy text.value.bytes
  })
}

// An export ends with a checksum of all that's above it, so any run can tell if it was edited.
fn checksum_line(above: [u8]) -> Text { "Checksum: {codec.hex(sha256.sha256(above))}\n" }

fn with_checksum(take text: Text) -> Text {
  line = checksum_line(text)
  text + line
}

fn is_export(bytes: [u8]) -> Bool {
  end = Size.of(bytes.size - checksum_line("").size) else return false
  bytes[end..] == checksum_line(bytes[..end]).bytes
}

fn as_text(design: Design, window: Extent) -> Text {
  var text = "Screen mock-ups, {window.width} wide and {window.height} high\n"
  range = design.range
  has_splits = design.pages.any(page => not page.sheet.splits.is_empty())
  for page in design.indexes_of(:screen) {
    name = design.pages[page].name
    text.add("\n{name}\n")
    add_screen(edit text, scene.of(design, page, window), window)

    entries = report.of_page(design, page, :whole)
    text.add("Widths {range.narrowest} to {range.widest}, at height {range.height}:")
    text.add(if entries.is_empty() { " nothing breaks.\n" } else { "\n" })
    for entry in entries { text.add("- {entry.text()}\n") }

    if not has_splits { continue }  // This saves trying every width a second time.
    runs = runs_between_changes(design, page)
    if runs.size == 1 { continue }
    for run in runs {
      narrowest = Extent { width: run.start, height: range.height }
      text.add("\n{name}, widths {run.start} to {run.end - 1}\n")
      add_screen(edit text, scene.of(design, page, narrowest), narrowest)
    }
  }

  text
}

// Adds a picture and its links.
fn add_screen(edit text: Text, placed: [Placed], window: Extent) {
  text.add(picture(placed, window))
  for each in placed.sorted_by(each => each.area.reading_order()) {
    if each.control.goes_to is some(screen) and not each.is_hidden {
      place = wording.place_text(each.area)
      text.add("“{each.control.label}” at {place} leads to “{screen}”.\n")
    }
  }
}

// Cuts the range wherever a screen or a piece that's shown in it changes layout. Each width has to
// be tried, since a use may get narrower as the window gets wider.
fn runs_between_changes(design: Design, page: Size) -> List<Interval> {
  var runs = List<Interval>(), previous = List<Size>()
  for width in design.range.narrowest..=design.range.widest {
    positions = layouts_in_use(design, page, Extent { width, height: design.range.height })
    if positions == previous {
      runs[runs.size - 1].end = width + 1
    } else {
      runs.push(Interval { start: width, end: width + 1 })
      previous = positions
    }
  }

  runs
}

// Returns the position of the screen's layout, and then that of each use that isn't hidden.
fn layouts_in_use(design: Design, page: Size, window: Extent) -> List<Size> {
  var positions: List<Size> = [design.pages[page].sheet.position_at(window.width)]
  for each in scene.of(design, page, window) {
    if each.control.kind is :piece and not each.is_hidden {
      piece = design.pages[design.index_of(each.control.label)].sheet
      positions.push(piece.position_in(each.area.width(), each.area.height()))
    }
  }

  positions
}

// This draws a row at a time, since a frame of the largest window would take gigabytes.
fn picture(placed: [Placed], window: Extent) -> Text {
  line = "─".repeat(window.width)
  var text = "┌{line}┐\n"
  for row in 0..window.height {
    var frame = Frame.new((window.width, 1))
    for each in placed {
      if each.is_drawn() {
        paint.control(edit frame, each.control, each.area.shifted(0, -row), Style {})
      }
    }

    text.add("│{control.padded(frame.text().trim_end(), window.width, ' ')}│\n")
  }

  text + "└{line}┘\n"
}
