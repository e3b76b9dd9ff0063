// The preview, in its border. One that's larger than the terminal scrolls.
part of view

table Scroll | key: Char | columns: Int | rows: Int {
  left       | '<'       | -10          | 0
  right      | '>'       | 10           | 0
  up         | '^'       | 0            | -4
  down       | 'v'       | 0            | 4
}

table Stretch          | key: Char | columns: Int | rows: Int {
  narrower             | '['       | -1           | 0
  wider                | ']'       | 1            | 0
  much_narrower        | '{'       | -10          | 0
  much_wider           | '}'       | 10           | 0
  shorter              | '-'       | 0            | -1
  taller               | '+'       | 0            | 1
  taller_without_shift | '='       | 0            | 1
}

fn stage(edit state: State) {
  ui.with_size((columns, rows) => {
    // The border takes a cell on each side.
    room = (columns - 2, rows - 2)
    (x, y) = first_visible_cell(state, room)
    ui.canvas((edit frame) => draw_preview(edit frame, state, x, y))

    for scroll in Scroll.all {
      if pressed(scroll.key) { state.scroll = (x + scroll.columns, y + scroll.rows) }
    }
  })
}

fn stretch_keys(edit state: State) {
  for stretch in Stretch.all {
    if pressed(stretch.key) { state.app.stretch(stretch.columns, stretch.rows) }
  }
}

// After any key but those that scroll or stretch, the preview goes back to the selection.
fn keeps_scroll(event: tui.Event) -> Bool {
  :key(:char(key), _) = event else return false
  Scroll.all.any(scroll => scroll.key == key) or Stretch.all.any(stretch => stretch.key == key)
}

// Returns the positions in the scene of what's highlighted. A piece comes before what's in it.
fn highlighted(state: State, placed: [Placed]) -> List<Size> {
  focus = state.walk.map(walk => walk.focus(state.app)) else none
  scene.positions(placed).filter(at => focus == at or state.app.selected == placed[at].owner)
}

fn first_visible_cell(state: State, room: (Int, Int)) -> (Int, Int) {
  (window, placed) = (state.app.preview, state.app.scene())
  area = highlighted(state, placed).first().map(at => placed[at].area) else Rect.at(0, 0, 0, 0)
  (x, y) = state.scroll else (scroll_to(area.across, room.0), scroll_to(area.down, room.1))
  (x.clamp(0, max(window.width - room.0, 0)), y.clamp(0, max(window.height - room.1, 0)))
}

// Returns the least scrolling that shows all of `place`, or its start if it's too long.
fn scroll_to(place: Interval, room: Int) -> Int { min(place.start, place.end + 1 - room) }

fn draw_preview(edit frame: Frame, state: State, x: Int, y: Int) {
  window = state.app.preview
  paint.box(edit frame, -x, -y, window.width + 2, window.height + 2, muted)
  if window.width >= 10 {
    frame.put(2, -y, " {window.width}×{window.height} ", Style {})
  }

  // The controls get a frame of their own, so that the window's edges cut them off.
  (left, top) = (max(1 - x, 0), max(1 - y, 0))
  var inside = Frame.new(
    (min(window.width + 1 - x, frame.columns) - left, min(window.height + 1 - y, frame.rows) - top)
  )
  draw_controls(edit inside, state, 1 - x - left, 1 - y - top)
  frame.put_frame(left, top, inside)
}

// Draws the window's contents with their top left corner at this column and row.
fn draw_controls(edit frame: Frame, state: State, column: Int, row: Int) {
  if state.app.selected is some(index) {
    for border in Border.all {
      draw_gap(edit frame, state.app.layout(), index, border, state.app.preview, (column, row))
    }
  }

  placed = state.app.scene()
  in_trouble = Set.of(check.problems(placed).flat_map(problem => problem.controls()))
  selected = Set.of(highlighted(state, placed))
  layered = scene.positions(placed).sorted_by(at => layer(placed[at], selected.has(at)))
  for at in layered {
    each = placed[at]
    if each.is_hidden or each.control.kind is :piece and not selected.has(at) { continue }
    color = ink(in_trouble.has(at), each.page != state.app.page and state.walk is none)
    style = Style { color, reverse: selected.has(at) }
    paint.control(edit frame, each.control, each.area.shifted(column, row), style)
  }

  if state.app.selected is some(index) and state.app.layout().is_hidden[index] {
    area = state.app.layout().arrange(state.app.preview)[index]
    paint.stipple(edit frame, area.shifted(column, row), Style { dim: true, reverse: true })
  }
}

table ink(is_in_trouble: Bool, is_shared: Bool) -> tui.Color {
  true  | _     => :red
  false | true  => :magenta
  false | false => :usual
}

// A piece's blank area hides nothing, and nothing hides the selection.
fn layer(placed: Placed, is_selected: Bool) -> Int {
  if placed.control.kind is :piece { 0 } else if is_selected { 2 } else { 1 }
}

// Dots the cells of a pinned gap, out from the middle of the edge.
fn draw_gap(
  edit frame: Frame,
  layout: Layout,
  index: Size,
  border: Border,
  window: Extent,
  corner: (Int, Int),
) {
  pin = layout.pin_of(index, border) else return
  area = layout.arrange(window)[index].shifted(corner.0, corner.1)
  edge = axis.position_of(border.side, area.along(border.direction))
  first = if border.side is :start { edge - pin.gap } else { edge }
  for cell in first..first + max(pin.gap, 0) {
    match border.direction {
      :across => frame.put(cell, area.down.start + (area.height() - 1) / 2, "┄", pin_style)
      :down => frame.put(area.across.start + (area.width() - 1) / 2, cell, "┆", pin_style)
    }
  }
}
