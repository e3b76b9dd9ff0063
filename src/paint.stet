// Draws mock-ups on a grid of cells.
import extra/tui { Frame, Style }
import ./control { Control, padded }
import ./geometry { Rect }

// Draws a box whose top left corner is at this column and row.
pub fn box(edit frame: Frame, column: Int, row: Int, width: Int, height: Int, style: Style) {
  require width >= 2, height >= 2

  line = "─".repeat(width - 2)
  frame.put(column, row, "┌{line}┐", style)
  for y in row + 1..row + height - 1 {
    frame.put(column, y, "│", style)
    frame.put(column + width - 1, y, "│", style)
  }

  frame.put(column, row + height - 1, "└{line}┘", style)
}

// Draws whatever part of a control falls on the frame.
pub fn control(edit frame: Frame, shown: Control, area: Rect, style: Style) {
  if area.is_empty() { return }
  for y in max(area.down.start, 0)..min(area.down.end, frame.rows) {
    picture = shown.picture_row(area.width(), area.height(), y - area.down.start)
    frame.put(area.across.start, y, picture, style)
  }
}

// Marks an area without covering what's in it, by giving it a style and dotting its blank cells.
pub fn stipple(edit frame: Frame, area: Rect, style: Style) {
  (left, right) = (max(area.across.start, 0), min(area.across.end, frame.columns))
  if right <= left { return }
  for y, runs in frame.runs() {
    if not area.down.has(y) { continue }
    row = padded(runs.map(run => copy run.text).join(""), frame.columns, ' ')
    var strip = Frame.new((right - left, 1))
    strip.put(-left, 0, row.replace(" ", "·"), style)
    frame.put_frame(left, y, strip)
  }
}
