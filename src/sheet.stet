// One drawing: its controls, and where they lie. A control is known by its index.
import ./axis {
  Axis, Edge, Line, Pin, PinLoop, Side, Span, has_same_pins, is_exact, is_loop, is_regapped,
  is_without, with_pin,
}
import ./control { Control, Label }
import ./geometry { Direction, Extent, Interval, Length, Offset, Rect, max_cells }

// One of a control's four edges.
pub table Border | direction: Direction | side: Side {
  left           | :across              | :start
  right          | :across              | :end
  top            | :down                | :start
  bottom         | :down                | :end
}

// Something to pin an edge to. `control` is none for the window.
pub data Target { control: Size?, line: Line }

// A change was refused because of this loop. It begins with the edge that was being changed.
// `pin` is what that edge would have had, and is none if it was being freed.
pub data Loop { direction: Direction, edges: List<Edge>, pin: Pin? }

pub Loop is Shown {
  fn text(self) -> Text { "That would make a position depend on itself." }
}

pub type Sheet {
  pub readonly controls: List<Control>,
  pub readonly across: Axis,
  pub readonly down: Axis,
}
  claim @across.spans.size == @controls.size and @down.spans.size == @controls.size

pub fn Sheet.new() -> Sheet { Sheet { controls: [], across: Axis.new(), down: Axis.new() } }

pub fn Sheet.of(take controls: List<Control>, take across: Axis, take down: Axis) -> Sheet {
  require across.spans.size == controls.size, down.spans.size == controls.size

  Sheet { controls, across, down }
}

pub fn Sheet.along(self, direction: Direction) -> read Axis {
  if direction is :across { @across } else { @down }
}

// Returns the area of each control in a window of this size.
pub fn Sheet.arrange(self, window: Extent) -> List<Rect> {
  @arrange_in(window.width, window.height)
}

// The same for any size at all, since a shared piece may itself be squeezed to less than nothing.
pub fn Sheet.arrange_in(self, width: Int, height: Int) -> List<Rect> {
  // **Exact gaps,** in both directions.
  claim result.size == @controls.size
  claim every index, area in result {
    is_exact(@across.spans[index], area.across, result.map(each => each.across), width)
      and is_exact(@down.spans[index], area.down, result.map(each => each.down), height)
  }

  across = @across.solve(width)
  down = @down.solve(height)
  List.filled_by(@controls.size, index => Rect { across: across[index], down: down[index] })
}

// Returns the least height that holds every control, or `limit` if none below it does.
pub fn Sheet.least_height(self, limit: Length) -> Length {
  for height in 1..limit {
    if @down.solve(height).all(place => 0 <= place.start < place.end <= height) { return height }
  }

  limit
}

// Adds a control at the left of the window, in the highest place that's free. If none is, it goes
// at the top.
pub fn Sheet.add(edit self, take control: Control, size: Extent, window: Extent) {
  claim @controls == old @controls + [old control]
  claim (old @across.spans).is_prefix_of(@across.spans)
    and (old @down.spans).is_prefix_of(@down.spans)

  areas = @arrange(window)
  free_rows = ([0] + areas.map(area => area.down.end)).filter(row => {
    0 <= row <= window.height - size.height
      and not areas.any(area => area.overlaps(Rect.at(1, row, size.width, size.height)))
  })

  @across.add(1, size.width)
  @down.add(free_rows.min() else 0, size.height)
  @controls.push(control)
}

// Whether this is `before`, but for one control's place, size and gaps.
pub spec fn Sheet.is_adjusted(self, before: Sheet, index: Size) -> Bool {
  @controls == before.controls
    and is_regapped(@across.spans, before.across.spans, index)
    and is_regapped(@down.spans, before.down.spans, index)
}

pub fn Sheet.move(edit self, index: Size, direction: Direction, cells: Int, window: Extent) {
  claim if succeeds { @is_adjusted(old self, index) }

  match direction {
    :across => @across.shift(index, cells, cells, window.width)
    :down => @down.shift(index, cells, cells, window.height)
  }
}

pub fn Sheet.grow(edit self, index: Size, direction: Direction, cells: Int, window: Extent) {
  claim if succeeds { @is_adjusted(old self, index) }

  match direction {
    :across => @across.grow(index, cells, window.width)
    :down => @down.grow(index, cells, window.height)
  }
}

// The control keeps its size, even if the new label doesn't fit.
pub fn Sheet.relabel(edit self, index: Size, take label: Label) { @controls[index].label = label }

pub fn Sheet.link(edit self, index: Size, take screen: Label?) { @controls[index].goes_to = screen }

// Whether this is `before` with the new name in each use of the old one, and no other change.
pub spec fn Sheet.is_renamed(self, before: Sheet, old_name: Label, name: Label) -> Bool {
  @across == before.across
    and @down == before.down
    and @controls.size == before.controls.size
    and every index, was in before.controls {
      control = @controls[index]
      control.kind == was.kind
        and control.label
          == (if was.kind is :piece and was.label == old_name { name } else { was.label })
        and control.goes_to == (if was.goes_to == old_name { some(name) } else { was.goes_to })
    }
}

// Follows a page's change of name.
pub fn Sheet.rename_uses(edit self, old_name: Label, name: Label) {
  claim @is_renamed(old self, old_name, name)

  for edit control in @controls {
    if control.kind is :piece and control.label == old_name { control.label = name }
    if control.goes_to == old_name { control.goes_to = name }
  }
}

pub fn Sheet.unlink_from(edit self, screen: Label) {
  for edit control in @controls {
    if control.goes_to == screen { control.goes_to = none }
  }
}

pub fn Sheet.remove(edit self, index: Size, window: Extent) {
  claim if succeeds {
    @controls == (old @controls).without(index)
      and is_without(@across.spans, old @across.spans, index)
      and is_without(@down.spans, old @down.spans, index)
  }

  var across = copy @across, down = copy @down
  across.remove(index, window.width)
  down.remove(index, window.height)
  (@across, @down) = (across, down)
  _ = @controls.remove(index)
}

pub fn Sheet.pin_of(self, index: Size, border: Border) -> Pin? {
  @along(border.direction).spans[index].pin(border.side)
}

// Returns what an edge can be pinned to, with the likeliest line of each first: the same side of
// the window, and the facing side of each other control.
pub fn Sheet.targets(self, index: Size, border: Border) -> List<Target> {
  (same, facing) = if border.side is :start {
    (Line.start, Line.end)
  } else {
    (Line.end, Line.start)
  }

  var targets = List<Target>()
  for line in [same, Line.middle, facing] { targets.push(Target { control: none, line }) }
  for control in 0..@controls.size {
    if control == index { continue }
    for line in [facing, same, Line.middle] { targets.push(Target { control, line }) }
  }

  targets
}

// Returns the gap at which a pin would leave the edge where it is.
pub fn Sheet.gap_to(self, index: Size, border: Border, target: Target, window: Extent) -> Offset {
  length = window.along(border.direction)
  places = @along(border.direction).solve(length)
  anchor = axis.line_at(target.control, target.line, places, length)
  axis.gap_between(border.side, axis.position_of(border.side, places[index]), anchor)
}

// Whether giving this edge this pin, or freeing it if that's none, would make just this loop.
pub spec fn Sheet.would_make(self, index: Size, border: Border, pin: Pin?, found: Loop) -> Bool {
  edge = Edge { control: index, side: border.side }
  found.direction == border.direction
    and is_loop(with_pin(@along(border.direction).spans, edge, pin), found.edges)
    and found.edges[0] == edge
    and found.pin == pin
}

// Whether this has the controls and the pins of `before`, but for the pin of one edge.
pub spec fn Sheet.is_repinned(self, before: Sheet, index: Size, border: Border, pin: Pin?) -> Bool {
  edge = Edge { control: index, side: border.side }
  @controls == before.controls and every direction: Direction {
    spans = before.along(direction).spans
    has_same_pins(
      @along(direction).spans,
      if direction == border.direction { with_pin(spans, edge, pin) } else { spans },
    )
  }
}

pub fn Sheet.pin(edit self, index: Size, border: Border, pin: Pin) {
  claim if succeeds { @pin_of(index, border) == some(pin) }
  claim if succeeds { @is_repinned(old self, index, border, pin) }

  // **No loops.** A pin is only refused for a loop that it would really make.
  claim if fails {
    fails Loop(found) and (old self).would_make(index, border, pin, found)
  }

  claim if fails { self == old self }

  edge = Edge { control: index, side: border.side }
  edit changed = if border.direction is :across { @across } else { @down }
  changed.pin(edge, pin) catch found { fail loop_from(edge, pin, border.direction, found) }
}

pub fn Sheet.unpin(edit self, index: Size, border: Border, window: Extent) {
  claim if succeeds { @is_repinned(old self, index, border, none) }
  claim if fails Loop(found) { (old self).would_make(index, border, none, found) }
  claim if fails { self == old self }

  edge = Edge { control: index, side: border.side }
  edit changed = if border.direction is :across { @across } else { @down }
  changed.unpin(edge, window.along(border.direction)) catch PinLoop(found) {
    fail loop_from(edge, none, border.direction, found)
  }
}

// Returns the same loop, beginning with this edge.
fn loop_from(edge: Edge, pin: Pin?, direction: Direction, found: PinLoop) -> Loop {
  proved require found.edges.has(edge)
  claim result.direction == direction and result.edges.first() == some(edge) and result.pin == pin
  claim every spans: List<Span> {
    if is_loop(spans, found.edges) { is_loop(spans, result.edges) }
  }

  at = found.edges.find(edge) else panic("there was no loop before this edge changed")
  Loop { direction, edges: found.edges[at..] + found.edges[..at], pin }
}
