// The screens as plain text, each with where its buttons lead and where it breaks.
import codec
import io
import sha256
import extra/tui { Frame, Style }
import ./control
import ./design { Design }
import ./geometry { Extent }
import ./paint
import ./report
import ./scene { Placed }
import ./wording

// The file holds something other than an export as it was written.
pub data NotAnExport {}

// It only replaces an earlier export that hasn't been edited, so it can't destroy the design or
// anything that someone wrote.
pub fn save(path: Path, design: Design, window: Extent) {
  text = with_checksum(as_text(design, window))
  io.update(path, wait: 1s, had => {
    if had is some(bytes) and not bytes.is_empty() and not is_export(bytes) { fail NotAnExport {} }

    copy text.bytes
  })
}

// An export ends with a checksum of all that's above it, so any run can tell if it was edited.
fn checksum_line(above: [u8]) -> Text { "Checksum: {codec.hex(sha256.sha256(above))}\n" }

fn with_checksum(take text: Text) -> Text {
  line = checksum_line(text)
  text + line
}

fn is_export(bytes: [u8]) -> Bool {
  end = Size.of(bytes.size - checksum_line("").size) else return false
  bytes[end..] == checksum_line(bytes[..end]).bytes
}

fn as_text(design: Design, window: Extent) -> Text {
  var text = "Screen mock-ups, {window.width} wide and {window.height} high\n"
  range = design.range
  for page in design.indexes_of(:screen) {
    placed = scene.of(design, page, window)
    text.add("\n{design.pages[page].name}\n{picture(placed, window)}")
    for each in placed.sorted_by(each => each.area.reading_order()) {
      if each.control.goes_to is some(screen) and not each.is_hidden {
        place = wording.place_text(each.area)
        text.add("“{each.control.label}” at {place} leads to “{screen}”.\n")
      }
    }

    entries = report.of_page(design, page, :whole)
    text.add("Widths {range.narrowest} to {range.widest}, at height {range.height}:")
    text.add(if entries.is_empty() { " nothing breaks.\n" } else { "\n" })
    for entry in entries { text.add("- {entry.text()}\n") }
  }

  text
}

// This draws a row at a time, since a frame of the largest window would take gigabytes.
fn picture(placed: [Placed], window: Extent) -> Text {
  line = "─".repeat(window.width)
  var text = "┌{line}┐\n"
  for row in 0..window.height {
    var frame = Frame.new((window.width, 1))
    for each in placed {
      if each.is_drawn() {
        paint.control(edit frame, each.control, each.area.shifted(0, -row), Style {})
      }
    }

    text.add("│{control.padded(frame.text().trim_end(), window.width, ' ')}│\n")
  }

  text + "└{line}┘\n"
}
