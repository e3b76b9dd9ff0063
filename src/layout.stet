// Where a page's controls lie, in both directions. A control is known by its index.
import ./axis {
  Axis, Edge, Pin, PinLoop, Side, Span, Target, has_same_pins, is_exact, is_loop, is_regapped,
  is_replaced, is_without, with_pin, with_span,
}
import ./geometry { Direction, Extent, Interval, Length, Offset, Rect }

// One of a control's four edges.
pub table Border | direction: Direction | side: Side {
  left           | :across              | :start
  right          | :across              | :end
  top            | :down                | :start
  bottom         | :down                | :end
}

// A change was refused because of this loop.
pub data Loop {
  direction: Direction,
  // The first is an edge of the control that was being changed.
  edges: List<Edge>,
  // Each control in that direction, with the pins that it would have had.
  spans: List<Span>,
  // The position of the layout that would have the loop, unless it's the one that's shown.
  other_layout: Size? = none,
}

pub Loop is Shown {
  fn text(self) -> Text { "That would make a position depend on itself." }
}

// A hidden control keeps its place, so pins to it still hold.
pub type Layout {
  pub readonly across: Axis,
  pub readonly down: Axis,
  pub readonly is_hidden: List<Bool>,
}
  claim @down.spans.size == @across.spans.size and @is_hidden.size == @across.spans.size

pub fn Layout.new() -> Layout {
  Layout { across: Axis.new(), down: Axis.new(), is_hidden: [] }
}

pub fn Layout.of(take across: Axis, take down: Axis, take is_hidden: List<Bool>) -> Layout {
  require down.spans.size == across.spans.size, is_hidden.size == across.spans.size

  Layout { across, down, is_hidden }
}

// How many controls it has.
pub fn Layout.size(self) -> Size { @across.spans.size }

pub fn Layout.along(self, direction: Direction) -> read Axis {
  if direction is :across { @across } else { @down }
}

// Returns the area of each control in a window of this size.
pub fn Layout.arrange(self, window: Extent) -> List<Rect> {
  @arrange_in(window.width, window.height)
}

// The same for any size at all, since a shared piece may itself be squeezed to less than nothing.
pub fn Layout.arrange_in(self, width: Int, height: Int) -> List<Rect> {
  // **Exact gaps,** in both directions.
  claim result.size == @size()
  claim every index, area in result {
    is_exact(@across.spans[index], area.across, result.map(each => each.across), width)
      and is_exact(@down.spans[index], area.down, result.map(each => each.down), height)
  }

  across = @across.solve(width)
  down = @down.solve(height)
  List.filled_by(@size(), index => Rect { across: across[index], down: down[index] })
}

// Returns the least height that holds every control, or `limit` if none below it does.
pub fn Layout.least_height(self, limit: Length) -> Length {
  for height in 1..limit {
    if @down.solve(height).all(place => 0 <= place.start < place.end <= height) { return height }
  }

  limit
}

// Returns the highest row that's free for a new control, or the top one if none is.
pub fn Layout.free_row(self, across: Span, height: Length, window: Extent) -> Offset {
  areas = @arrange(window)
  at_top = Rect {
    across: axis.place_if_added(across, window.width),
    down: Interval { start: 0, end: height },
  }

  free_rows = ([0] + areas.map(area => area.down.end)).filter(row => {
    0 <= row <= window.height - height
      and not areas.any(area => area.overlaps(at_top.shifted(0, row)))
  })

  free_rows.min() else 0
}

// Whether this is `before` with one more control, which isn't hidden.
pub spec fn Layout.extends(self, before: Layout) -> Bool {
  @is_hidden == before.is_hidden + [false]
    and before.across.spans.is_prefix_of(@across.spans)
    and before.down.spans.is_prefix_of(@down.spans)
}

pub fn Layout.add(edit self, across: Span, down: Span) {
  claim @extends(old self)

  @across.add(across)
  @down.add(down)
  @is_hidden.push(false)
}

// Whether this has the other controls of `before`, each still pinned and hidden as it was.
pub spec fn Layout.lacks_only(self, before: Layout, removed: Size) -> Bool {
  is_without(@across.spans, before.across.spans, removed)
    and is_without(@down.spans, before.down.spans, removed)
    and removed < before.is_hidden.size
    and @is_hidden == before.is_hidden.without(removed)
}

pub fn Layout.without(self, index: Size, window: Extent) -> Layout {
  claim if succeeds { result.lacks_only(self, index) }

  var across = copy @across, down = copy @down, is_hidden = copy @is_hidden
  across.remove(index, window.width)
  down.remove(index, window.height)
  _ = is_hidden.remove(index)
  Layout { across, down, is_hidden }
}

// Hides a control, or shows it again.
pub fn Layout.toggle_hidden(edit self, index: Size) {
  claim @across == old @across and @down == old @down
  claim every other, was in old @is_hidden { @is_hidden[other] == (was != (other == index)) }

  @is_hidden[index] = not @is_hidden[index]
}

// Whether this is `before`, but for one control's place, size and gaps.
pub spec fn Layout.is_adjusted(self, before: Layout, index: Size) -> Bool {
  @is_hidden == before.is_hidden
    and is_regapped(@across.spans, before.across.spans, index)
    and is_regapped(@down.spans, before.down.spans, index)
}

pub fn Layout.move(edit self, index: Size, direction: Direction, cells: Int, window: Extent) {
  claim if succeeds { @is_adjusted(old self, index) }

  match direction {
    :across => @across.shift(index, cells, cells, window.width)
    :down => @down.shift(index, cells, cells, window.height)
  }
}

pub fn Layout.grow(edit self, index: Size, direction: Direction, cells: Int, window: Extent) {
  claim if succeeds { @is_adjusted(old self, index) }

  match direction {
    :across => @across.grow(index, cells, window.width)
    :down => @down.grow(index, cells, window.height)
  }
}

pub fn Layout.pin_of(self, index: Size, border: Border) -> Pin? {
  @along(border.direction).spans[index].pin(border.side)
}

// Returns the gap at which a pin would leave the edge where it is.
pub fn Layout.gap_to(self, index: Size, border: Border, target: Target, window: Extent) -> Offset {
  length = window.along(border.direction)
  places = @along(border.direction).solve(length)
  anchor = axis.line_at(target, places, length)
  axis.gap_between(border.side, axis.position_of(border.side, places[index]), anchor)
}

// Whether giving this edge this pin, or freeing it if that's none, would make just this loop.
pub spec fn Layout.would_make(self, index: Size, border: Border, pin: Pin?, found: Loop) -> Bool {
  edge = Edge { control: index, side: border.side }
  spans = with_pin(@along(border.direction).spans, edge, pin)
  found.direction == border.direction
    and is_loop(spans, found.edges)
    and found.edges[0] == edge
    and found.spans == spans
    and found.other_layout is none
}

// Whether this has the pins of `before`, but for the pin of one edge.
pub spec fn Layout.is_repinned(
  self,
  before: Layout,
  index: Size,
  border: Border,
  pin: Pin?,
) -> Bool {
  edge = Edge { control: index, side: border.side }
  @is_hidden == before.is_hidden and every direction: Direction {
    spans = before.along(direction).spans
    has_same_pins(
      @along(direction).spans,
      if direction == border.direction { with_pin(spans, edge, pin) } else { spans },
    )
  }
}

pub fn Layout.pin(edit self, index: Size, border: Border, pin: Pin) {
  claim if succeeds { @pin_of(index, border) == some(pin) }
  claim if succeeds { @is_repinned(old self, index, border, pin) }

  // **No loops.** A pin is only refused for a loop that it would really make.
  claim if fails {
    fails Loop(found) and (old self).would_make(index, border, pin, found)
  }

  claim if fails { self == old self }

  edge = Edge { control: index, side: border.side }
  edit changed = if border.direction is :across { @across } else { @down }
  span = changed.spans[index].with_pin(border.side, pin)
  changed.pin(edge, pin) catch found {
    fail loop_from(changed, edge, span, border.direction, found)
  }
}

pub fn Layout.unpin(edit self, index: Size, border: Border, window: Extent) {
  claim if succeeds { @is_repinned(old self, index, border, none) }
  claim if fails Loop(found) { (old self).would_make(index, border, none, found) }
  claim if fails { self == old self }

  edge = Edge { control: index, side: border.side }
  edit changed = if border.direction is :across { @across } else { @down }
  span = changed.spans[index].with_pin(border.side, none)
  changed.unpin(edge, window.along(border.direction)) catch PinLoop(found) {
    fail loop_from(changed, edge, span, border.direction, found)
  }
}

// Whether this is `before`, but that one control is placed as it is in `source`.
pub spec fn Layout.has_place_from(self, before: Layout, source: Layout, index: Size) -> Bool {
  @is_hidden == before.is_hidden and every direction: Direction {
    source.along(direction).spans.get(index) is some(span)
      and is_replaced(@along(direction).spans, before.along(direction).spans, index, span)
  }
}

// Whether placing this control as it is in `source` would make just this loop.
pub spec fn Layout.would_make_from(self, source: Layout, index: Size, found: Loop) -> Bool {
  source.along(found.direction).spans.get(index) is some(span)
    and found.spans == with_span(@along(found.direction).spans, index, span)
    and is_loop(found.spans, found.edges)
    and found.edges[0].control == index
}

// Returns this layout, with one control's place, size and pins taken from `source`.
pub fn Layout.with_place_from(self, source: Layout, index: Size) -> Layout {
  claim if succeeds { result.has_place_from(self, source, index) }
  claim if self == source { succeeds and result == self }
  claim if fails Loop(found) { @would_make_from(source, index, found) }

  Layout {
    across: @axis_with_place_from(source, index, :across),
    down: @axis_with_place_from(source, index, :down),
    is_hidden: @is_hidden,
  }
}

fn Layout.axis_with_place_from(self, source: Layout, index: Size, direction: Direction) -> Axis {
  span = source.along(direction).spans[index]
  var changed = copy @along(direction)
  changed.place(index, span) catch found {
    side: Side = if found.edges.has(Edge { control: index, side: :start }) { :start } else { :end }
    fail loop_from(@along(direction), Edge { control: index, side }, span, direction, found)
  }

  changed
}

// Returns the same loop, beginning with this edge. `span` is what its control would have been.
fn loop_from(before: Axis, edge: Edge, span: Span, direction: Direction, found: PinLoop) -> Loop {
  proved require found.edges.has(edge)
  claim result.direction == direction and result.edges.first() == some(edge)
  claim result.spans == with_span(before.spans, edge.control, span) and result.other_layout is none
  claim every spans: List<Span> {
    if is_loop(spans, found.edges) { is_loop(spans, result.edges) }
  }

  at = found.edges.find(edge) else panic("there was no loop before this edge changed")
  var spans = copy before.spans
  spans[edge.control] = span
  Loop { direction, edges: found.edges[at..] + found.edges[..at], spans }
}
