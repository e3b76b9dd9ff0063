// The state of the editor, and what the designer can do to it. There are no ports here.
import ./axis { Pin }
import ./control { Control, Kind, Label }
import ./geometry { Direction, Extent, Offset, max_cells }
import ./sheet { Border, Sheet, Target }

pub type App {
  pub readonly sheet: Sheet = Sheet.new(),
  pub readonly selected: Size? = none,
  // The size of the window that's shown. It's no part of the design.
  pub readonly preview: Extent = Extent { width: 60, height: 14 },
}

pub fn App.new() -> App { App {} }

// Stretches the preview, or shrinks it by negative amounts. It stops at the sizes that a window can
// have.
pub fn App.stretch(edit self, columns: Int, rows: Int) {
  // **Looking changes nothing.**
  claim identical(self, App { ..old self, preview: @preview })

  @preview = Extent {
    width: (@preview.width + columns).clamp(1, max_cells),
    height: (@preview.height + rows).clamp(1, max_cells),
  }
}

// Selects the next control, or the previous one if `step` is -1.
pub fn App.select_next(edit self, step: Int) {
  @selected = next_in_ring(@selected, step, @sheet.controls.size)
}

fn next_in_ring(current: Size?, step: Int, count: Size) -> Size? {
  if count == 0 { return none }
  index = current else return if step > 0 { 0 } else { count - 1 }
  (index + step).floor_mod(count)
}

pub fn App.add_control(edit self, kind: Kind, label: Label) {
  control = Control { kind, label }
  width = (control.needed_width() + kind.spare).clamp(1, max_cells)
  @sheet.add(control, Extent { width, height: kind.rows }, @preview)
  @selected = @sheet.controls.size - 1
}

pub data NothingSelected {}

pub NothingSelected is Shown {
  fn text(self) -> Text { "Select a control first, with Tab." }
}

pub fn App.selection(self) -> Size { @selected else fail NothingSelected {} }

pub fn App.move(edit self, direction: Direction, cells: Int) {
  @sheet.move(@selection(), direction, cells, @preview)
}

pub fn App.grow(edit self, direction: Direction, cells: Int) {
  @sheet.grow(@selection(), direction, cells, @preview)
}

pub fn App.relabel(edit self, label: Label) { @sheet.relabel(@selection(), label) }

pub fn App.remove_control(edit self) {
  @sheet.remove(@selection(), @preview)
  @selected = none
}

// With no `gap`, the edge stays where it is in the preview.
pub fn App.pin(edit self, border: Border, target: Target, gap: Offset?) {
  index = @selection()
  chosen = gap else @sheet.gap_to(index, border, target, @preview)
  @sheet.pin(index, border, Pin { control: target.control, line: target.line, gap: chosen })
}

pub fn App.unpin(edit self, border: Border) { @sheet.unpin(@selection(), border, @preview) }
