// The state of the editor, and what the designer can do to it. There are no ports here.
import ./axis { Pin }
import ./control { Control, Kind, Label }
import ./design { Design, Page, Role }
import ./geometry { Direction, Extent, Offset, max_cells }
import ./sheet { Border, Sheet, Target }

pub type App {
  pub readonly design: Frozen<Design>,
  // The page that's open, and the control on it that's selected.
  pub readonly page: Size = 0,
  pub readonly selected: Size? = none,
  // The size of the window that's shown. It's no part of the design.
  pub readonly preview: Extent = Extent { width: 60, height: 14 },
}

pub fn App.new(take design: Design = Design.new()) -> App { App { design: Frozen.of(design) } }

pub fn App.sheet(self) -> read Sheet { @design.pages[@page].sheet }

// Every change to the design ends here.
fn App.commit(edit self, take design: Design) { @design = Frozen.of(design) }

// Changes the open page. A change that fails leaves it as it was.
fn App.change<E>(edit self, change: fn(edit Sheet) fails E) {
  var sheet = copy @sheet()
  change(edit sheet)
  @commit(@design.with_sheet(@page, sheet))
}

// Changes the selected control, whose index is passed to `change` along with the preview's size.
fn App.change_selected<E>(edit self, change: fn(edit Sheet, Size, Extent) fails E) {
  (index, window) = (@selection(), @preview)
  @change((edit sheet) => change(edit sheet, index, window))
}

// Stretches the preview, or shrinks it by negative amounts. It stops at the sizes that a window can
// have.
pub fn App.stretch(edit self, columns: Int, rows: Int) {
  // **Looking changes nothing.**
  claim identical(self, App { ..old self, preview: @preview })

  @preview = Extent {
    width: (@preview.width + columns).clamp(1, max_cells),
    height: (@preview.height + rows).clamp(1, max_cells),
  }
}

// Selects the next control, or the previous one if `step` is -1.
pub fn App.select_next(edit self, step: Int) {
  @selected = next_in_ring(@selected, step, @sheet().controls.size)
}

fn next_in_ring(current: Size?, step: Int, count: Size) -> Size? {
  if count == 0 { return none }
  index = current else return if step > 0 { 0 } else { count - 1 }
  (index + step).floor_mod(count)
}

pub fn App.add_control(edit self, kind: Kind, label: Label) {
  control = Control { kind, label }
  width = (control.needed_width() + kind.spare).clamp(1, max_cells)
  window = @preview
  @change((edit sheet) => sheet.add(control, Extent { width, height: kind.rows }, window))
  @selected = @sheet().controls.size - 1
}

// Adds a use of a shared piece. Most are headers or footers, so it starts out pinned to both sides.
pub fn App.add_piece(edit self, piece: Size) {
  (index, window) = (@sheet().controls.size, @preview)
  control = Control { kind: :piece, label: @design.pages[piece].name }
  height = @design.pages[piece].sheet.least_height(window.height)
  @change((edit sheet) => {
    sheet.add(control, Extent { ..window, height }, window)
    sheet.pin(index, :left, Pin { line: :start, gap: 0 })
    sheet.pin(index, :right, Pin { line: :end, gap: 0 })
  })

  @selected = index
}

pub data NothingSelected {}

pub NothingSelected is Shown {
  fn text(self) -> Text { "Select a control first, with Tab." }
}

pub fn App.selection(self) -> Size { @selected else fail NothingSelected {} }

pub fn App.move(edit self, direction: Direction, cells: Int) {
  @change_selected((edit sheet, index, window) => sheet.move(index, direction, cells, window))
}

pub fn App.grow(edit self, direction: Direction, cells: Int) {
  @change_selected((edit sheet, index, window) => sheet.grow(index, direction, cells, window))
}

pub fn App.relabel(edit self, label: Label) {
  @change_selected((edit sheet, index, _) => sheet.relabel(index, label))
}

pub fn App.remove_control(edit self) {
  @change_selected((edit sheet, index, window) => sheet.remove(index, window))
  @selected = none
}

// With no `gap`, the edge stays where it is in the preview.
pub fn App.pin(edit self, border: Border, target: Target, gap: Offset?) {
  @change_selected((edit sheet, index, window) => {
    chosen = gap else sheet.gap_to(index, border, target, window)
    sheet.pin(index, border, Pin { control: target.control, line: target.line, gap: chosen })
  })
}

pub fn App.unpin(edit self, border: Border) {
  @change_selected((edit sheet, index, window) => sheet.unpin(index, border, window))
}

pub fn App.open_page(edit self, page: Size) {
  require page < @design.pages.size

  (@page, @selected) = (page, none)
}

pub fn App.add_page(edit self, name: Label, role: Role) {
  @commit(@design.with_page(Page { name, role }))
  @open_page(@design.pages.size - 1)
}

pub fn App.rename_page(edit self, name: Label) { @commit(@design.with_name(@page, name)) }

pub fn App.remove_page(edit self) {
  @commit(@design.without_page(@page))
  @open_page(min(@page, @design.pages.size - 1))
}
