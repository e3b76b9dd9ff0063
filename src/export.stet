// The screens as plain text, each with where its buttons lead and where it breaks.
import io
import extra/tui { Frame, Style }
import ./control
import ./design { Design }
import ./geometry { Extent }
import ./paint
import ./report
import ./scene { Placed }

pub data NotAnExport {}

pub NotAnExport is Shown {
  fn text(self) -> LogLine { "the file is there already, and isn't an export" }
}

// It only replaces an earlier export, so it can't destroy the design or someone's notes.
pub fn save(path: Path, design: Design, window: Extent) {
  text = as_text(design, window)
  io.update(path, wait: 1s, had => {
    if had is some(bytes) and not bytes.is_empty() and not is_export(bytes) { fail NotAnExport {} }

    copy text.bytes
  })
}

fn heading(width: Int, height: Int) -> Text { "Screen mock-ups, {width} wide and {height} high" }

// The whole first line has to match, since notes may well begin with the same words.
fn is_export(bytes: [u8]) -> Bool {
  line = bytes.cut('\n').0.trim_end()
  [width, height] = line.words().filter_map(word => word.to_int()) else return false
  line == heading(width, height).bytes
}

fn as_text(design: Design, window: Extent) -> Text {
  var text = "{heading(window.width, window.height)}\n"
  range = design.range
  for page in design.indexes_of(:screen) {
    placed = scene.of(design, page, window)
    text.add("\n{design.pages[page].name}\n{picture(placed, window)}")
    for each in placed {
      if each.control.goes_to is some(screen) {
        text.add("“{each.control.label}” leads to “{screen}”.\n")
      }
    }

    entries = report.of_page(design, page)
    text.add("Widths {range.narrowest} to {range.widest}, at height {range.height}:")
    text.add(if entries.is_empty() { " nothing breaks.\n" } else { "\n" })
    for entry in entries { text.add("- {entry.text()}\n") }
  }

  text
}

// This draws a row at a time, since a frame of the largest window would take gigabytes.
fn picture(placed: [Placed], window: Extent) -> Text {
  line = "─".repeat(window.width)
  var text = "┌{line}┐\n"
  for row in 0..window.height {
    var frame = Frame.new((window.width, 1))
    for each in placed {
      if each.control.kind is not :piece {
        paint.control(edit frame, each.control, each.area.shifted(0, -row), Style {})
      }
    }

    text.add("│{control.padded(frame.text().trim_end(), window.width, ' ')}│\n")
  }

  text + "└{line}┘\n"
}
