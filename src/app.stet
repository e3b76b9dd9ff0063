// The state of the editor, and what the designer can do to it. There are no ports here.
import ./axis { Pin, Span, Target, to_window }
import ./check { Findings }
import ./control { Control, Kind, Label }
import ./design { Design, Page, Range, Role }
import ./geometry { Direction, Extent, Length, Offset, max_cells }
import ./layout { Border, Layout, Loop }
import ./scene { Placed }
import ./sheet { Sheet, Split }

const first_preview_width = 60

pub type App {
  pub readonly design: Frozen<Design>,
  // The page that's open, and the control on it that's selected.
  pub readonly page: Size = 0,
  pub readonly selected: Size? = none,
  // The size of the window that's shown. It's no part of the design.
  pub readonly preview: Extent,
  // Where the open page breaks. It's kept, so that the range isn't tried again at every key.
  pub readonly findings: Frozen<Findings>,
  // The changes that can be undone, and those that can be made again, each with the next one last.
  done: List<Change> = [],
  undone: List<Change> = [],
}
  // The findings are never out of date.
  claim @page < @design.pages.size
    and if @design.pages[@page].role is :screen {
      @findings.value == check.sweep(@design.value, @page)
    }

  // **A change that's refused changes nothing.**
  claim every method {
    if fails { identical(self, old self) }
  }

// A design, and where the designer was in it.
type Version { design: Frozen<Design>, page: Size, selected: Size? }
type Change { before: Version, after: Version }

pub fn App.new(take design: Design = Design.new()) -> App {
  range = design.range
  preview = Extent {
    width: first_preview_width.clamp(range.narrowest, range.widest),
    height: range.height,
  }

  findings = findings_for(design, 0)
  App { design: Frozen.of(design), preview, findings }
}

// A shared piece has no size of its own, so it's checked on the screens that use it.
fn findings_for(design: Design, page: Size) -> Frozen<Findings> {
  Frozen.of(if design.pages[page].role is :screen { check.sweep(design, page) } else { Findings() })
}

pub fn App.sheet(self) -> read Sheet { @design.pages[@page].sheet }

// Returns the layout that's shown.
pub fn App.layout(self) -> read Layout { @sheet().layout_at(@preview.width) }

pub fn App.scene(self) -> List<Placed> { scene.of(@design.value, @page, @preview) }

fn App.show(edit self, take version: Version) {
  @findings = findings_for(version.design.value, version.page)
  (@design, @page, @selected) = (version.design, version.page, version.selected)
}

// Every change to the design ends here, once it's known to be allowed.
fn App.commit(edit self, take design: Design, page: Size, selected: Size?) {
  if design == @design.value { return }

  before = Version { design: @design, page: @page, selected: @selected }
  after = Version { design: Frozen.of(design), page, selected }
  @done.push(Change { before, after })
  @undone.clear()
  @show(after)
}

// Whether this run has ever changed the design, even if that has been undone.
pub fn App.has_changed(self) -> Bool { not @done.is_empty() or not @undone.is_empty() }

// Returns false if there's nothing to undo.
pub fn App.undo(edit self) -> Bool {
  change = @done.pop() else return false
  @show(change.before)
  @undone.push(change)
  true
}

// Returns false if there's nothing to redo.
pub fn App.redo(edit self) -> Bool {
  change = @undone.pop() else return false
  @show(change.after)
  @done.push(change)
  true
}

// Changes the open page, and then selects `selected`.
fn App.change<E>(edit self, selected: Size?, change: fn(edit Sheet) fails E) {
  var sheet = copy @sheet()
  change(edit sheet)
  @commit(@design.with_sheet(@page, sheet), @page, selected)
}

// Whether the design is that of `before`, but for the layout that was shown.
spec fn App.keeps_other_layouts(self, before: App) -> Bool {
  @design.pages.size == before.design.pages.size and every index, was in before.design.pages {
    sheet = @design.pages[index].sheet.value
    if index == before.page {
      sheet.differs_only_at(was.sheet.value, before.preview.width)
    } else {
      sheet == was.sheet.value
    }
  }
}

// Changes the selected control in the layout that's shown. Its index is passed to `change`, with
// the preview's size.
fn App.change_layout<E>(edit self, change: fn(edit Layout, Size, Extent) fails E) {
  (index, window) = (@selection(), @preview)
  var layout = copy @layout()
  change(edit layout, index, window)
  @change(index, (edit sheet) => sheet.set_layout(window.width, layout))
}

// Stretches the preview, or shrinks it by negative amounts. It stops at the sizes that a window can
// have.
pub fn App.stretch(edit self, columns: Int, rows: Int) {
  // **Looking changes nothing.**
  claim identical(self, App { ..old self, preview: @preview })
  claim if 1 <= old @preview.width + columns <= max_cells {
    @preview.width == old @preview.width + columns
  }

  claim if 1 <= old @preview.height + rows <= max_cells {
    @preview.height == old @preview.height + rows
  }

  @preview = Extent {
    width: (@preview.width + columns).clamp(1, max_cells),
    height: (@preview.height + rows).clamp(1, max_cells),
  }
}

// Selects the next control, or the previous one if `step` is -1.
pub fn App.select_next(edit self, step: Int) {
  @selected = next_in_ring(@selected, step, @sheet().controls.size)
}

fn next_in_ring(current: Size?, step: Int, count: Size) -> Size? {
  if count == 0 { return none }
  index = current else return if step > 0 { 0 } else { count - 1 }
  (index + step).floor_mod(count)
}

// Adds a control near the left, with no pins.
pub fn App.add_control(edit self, kind: Kind, label: Label) {
  control = Control { kind, label }
  width = (control.needed_width() + kind.spare).clamp(1, max_cells)
  @add(control, Span { position: 1, length: width }, kind.rows)
}

// Adds a use of a shared piece. Most are headers or footers, so it starts out pinned to both sides.
pub fn App.add_piece(edit self, piece: Size) {
  side_to_side = Span {
    position: 0,
    length: @preview.width,
    start: to_window(:start, 0),
    end: to_window(:end, 0),
  }

  height = @design.pages[piece].sheet.layout_at(@preview.width).least_height(@preview.height)
  @add(Control { kind: :piece, label: @design.pages[piece].name }, side_to_side, height)
}

fn App.add(edit self, control: Control, across: Span, height: Length) {
  (index, window) = (@sheet().controls.size, @preview)
  @change(index, (edit sheet) => sheet.add(control, across, height, window))
}

pub data NothingSelected {}

pub NothingSelected is Shown {
  fn text(self) -> Text { "Select a control first, with Tab." }
}

pub fn App.selection(self) -> Size { @selected else fail NothingSelected {} }

pub fn App.move(edit self, direction: Direction, cells: Int) {
  claim if succeeds { @keeps_other_layouts(old self) }

  @change_layout((edit layout, index, window) => layout.move(index, direction, cells, window))
}

pub fn App.grow(edit self, direction: Direction, cells: Int) {
  claim if succeeds { @keeps_other_layouts(old self) }

  @change_layout((edit layout, index, window) => layout.grow(index, direction, cells, window))
}

pub fn App.toggle_hidden(edit self) {
  claim if succeeds { @keeps_other_layouts(old self) }

  @change_layout((edit layout, index, _) => layout.toggle_hidden(index))
}

pub fn App.relabel(edit self, label: Label) {
  index = @selection()
  @change(index, (edit sheet) => sheet.relabel(index, label))
}

pub fn App.link(edit self, screen: Label?) {
  index = @selection()
  @change(index, (edit sheet) => sheet.link(index, screen))
}

pub fn App.remove_control(edit self) {
  (index, window) = (@selection(), @preview)
  @change(none, (edit sheet) => sheet.remove(index, window))
}

// With no `gap`, the edge stays where it is in the preview.
pub fn App.pin(edit self, border: Border, target: Target, gap: Offset?) {
  claim if succeeds { @keeps_other_layouts(old self) }

  // **Exact gaps.** The design gets the pin that was asked for.
  claim if succeeds {
    @selected is some(index)
      and @layout().pin_of(index, border) is some(kept)
      and kept.target == target
      and (gap is none or gap == kept.gap)
  }

  // **No loops.** This is the loop that the designer is shown.
  claim if fails Loop(found) {
    @selected is some(index) and any tried: Pin {
      tried.target == target and @layout().would_make(index, border, tried, found)
    }
  }

  @change_layout((edit layout, index, window) => {
    chosen = gap else layout.gap_to(index, border, target, window)
    layout.pin(index, border, Pin { target, gap: chosen })
  })
}

pub fn App.unpin(edit self, border: Border) {
  claim if succeeds { @keeps_other_layouts(old self) }

  claim if succeeds {
    @selected is some(index) and @layout().pin_of(index, border) is none
  }

  claim if fails Loop(found) {
    @selected is some(index) and @layout().would_make(index, border, none, found)
  }

  @change_layout((edit layout, index, window) => layout.unpin(index, border, window))
}

// Places the selected control in every layout of the open page as it is in the one that's shown.
pub fn App.place_everywhere(edit self) {
  claim @page == old @page and @selected == old @selected and @preview == old @preview

  // **Placing everywhere changes one control.**
  claim if succeeds {
    @selected is some(index)
      and @sheet().is_placed_everywhere((old self).sheet(), index, @preview.width)
  }

  claim @design.pages.size == (old self).design.pages.size
    and every index, was in (old self).design.pages {
      index == @page or @design.pages[index] == was
    }

  // **No loops.** This is the loop that the designer is shown.
  claim if fails Loop(found) {
    @selected is some(index) and @sheet().would_make(index, @preview.width, found)
  }

  (index, width) = (@selection(), @preview.width)
  @change(index, (edit sheet) => sheet.place_everywhere(index, width))
}

// Splits the layout that has the width `last`, and shows the narrower of the two.
pub fn App.split(edit self, last: Split) {
  // **Splitting changes nothing,** on any page.
  claim @design.range == (old self).design.range
    and @design.pages.size == (old self).design.pages.size
    and every index, was in (old self).design.pages {
      page = @design.pages[index]
      page.name == was.name and page.sheet.looks_like(was.sheet.value)
    }

  @change(@selected, (edit sheet) => sheet.split(last))
  @preview.width = last
}

// Removes the layout that's shown.
pub fn App.remove_layout(edit self) {
  width = @preview.width
  @change(@selected, (edit sheet) => sheet.remove_layout(width))
}

pub fn App.open_page(edit self, page: Size) {
  require page < @design.pages.size

  @show(Version { design: @design, page, selected: none })
}

// Opens the next page, or the previous one if `step` is -1.
pub fn App.turn_page(edit self, step: Int) {
  @open_page((@page + step).floor_mod(@design.pages.size))
}

pub fn App.add_page(edit self, name: Label, role: Role) {
  @commit(@design.with_page(Page { name, role }), @design.pages.size, none)
}

pub fn App.rename_page(edit self, name: Label) {
  @commit(@design.with_name(@page, name), @page, @selected)
}

pub fn App.remove_page(edit self) {
  rest = @design.without_page(@page)
  @commit(rest, min(@page, rest.pages.size - 1), none)
}

pub fn App.set_range(edit self, range: Range) {
  @commit(@design.with_range(range), @page, @selected)
  @preview.height = range.height
}

// Shows a screen at a width of its range, with a control selected.
pub fn App.look_at(edit self, page: Size, width: Length, control: Size) {
  @open_page(page)
  @preview = Extent { width, height: @design.range.height }
  @selected = control
}
