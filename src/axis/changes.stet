// The ways to change an Axis. Those that take a `window` keep edges where they are in a window of
// that length, which is the one that the designer is looking at.
part of axis

// The change would need a position, a length or a gap that's out of range.
pub data OutOfRange {}

pub OutOfRange is Shown {
  fn text(self) -> Text {
    "A size must be at least 1, and no number can pass {max_cells.with_commas()}."
  }
}

// Adds a control, which may be pinned only to the window.
pub fn Axis.add(edit self, span: Span) {
  require span.start?.target.control is none, span.end?.target.control is none
  claim @spans == old @spans + [span]

  self = without_new_dependency(@spans + [span])
}

// Returns the place that a control would get if it were added.
pub fn place_if_added(span: Span, window: Length) -> Interval {
  var alone = Axis.new()
  alone.add(span)
  alone.solve(window)[0]
}

// For a change that makes no edge depend on one that it didn't depend on before.
fn without_new_dependency(spans: [Span]) -> Axis {
  Axis.of(spans) catch _ { panic("only a new dependency can make a loop") }
}

pub fn Span.with_pin(self, side: Side, pin: Pin?) -> Span {
  match side {
    :start => Span { ..self, start: pin }
    :end => Span { ..self, end: pin }
  }
}

pub fn Span.stretches(self) -> Bool { @start is not none and @end is not none }

// The spans as they'd be with this pin, or with the edge freed if it's none.
pub spec fn with_pin(spans: [Span], edge: Edge, pin: Pin?) -> [Span] {
  span = spans.get(edge.control) else return spans
  spans[..edge.control] + [span.with_pin(edge.side, pin)] + spans[edge.control + 1..]
}

// Pins an edge, in place of any pin that it had.
pub fn Axis.pin(edit self, edge: Edge, pin: Pin) {
  require edge.control < @spans.size, is_within(pin, @spans.size)

  // The pin is kept exactly as it was given, unless it would make the loop that's reported.
  claim if succeeds { @spans == with_pin(old @spans, edge, pin) }
  claim if fails PinLoop { edges } {
    is_loop(with_pin(old @spans, edge, pin), edges) and edges.has(edge)
  }

  claim if fails { self == old self }

  var spans = copy @spans
  spans[edge.control] = spans[edge.control].with_pin(edge.side, pin)
  proof new_loops_have_edge(self, edge, pin)
  self = Axis.of(spans)
}

// Returns the gap that puts this side at `position`, when it's pinned to a line at `anchor`.
pub fn gap_between(side: Side, position: Int, anchor: Int) -> Offset {
  Offset.of(if side is :start { position - anchor } else { anchor - position })
    else fail OutOfRange {}
}

pub fn position_of(side: Side, place: Interval) -> Int {
  if side is :start { place.start } else { place.end }
}

pub spec fn has_same_pins(spans: [Span], others: [Span]) -> Bool {
  spans.size == others.size and every control, span in spans {
    span.start == others[control].start and span.end == others[control].end
  }
}

// Frees an edge. That can make a loop too, since the edge then follows the opposite one.
pub fn Axis.unpin(edit self, edge: Edge, window: Length) {
  require edge.control < @spans.size

  // No other pin changes, and it's only refused as a loop if it would make the one that's reported.
  claim if succeeds { has_same_pins(@spans, with_pin(old @spans, edge, none)) }
  claim if fails PinLoop { edges } {
    is_loop(with_pin(old @spans, edge, none), edges) and edges.has(edge)
  }

  claim if fails { self == old self }

  place = @solve(window)[edge.control]
  var spans = copy @spans
  edit span = spans[edge.control]
  span = span.with_pin(edge.side, none)

  // A control that's squeezed to nothing gets back the length that it had before it stretched.
  if place.length() > 0 {
    span.length = Length.of(place.length()) else fail OutOfRange {}
  }

  if span.start is none and span.end is none {
    span.position = Offset.of(place.start) else fail OutOfRange {}
  }

  proof new_loops_have_edge(self, edge, none)
  proof loops_follow_pins(spans, with_pin(@spans, edge, none))
  self = Axis.of(spans)
}

// A pinned control still carries its old position, and one that stretches its old length. Those
// don't place it, so they may differ.
pub fn Span.is_placed_like(self, other: Span) -> Bool {
  // Whatever gives one of them what it asks for does the same for the other.
  claim if result {
    every places: List<Interval> {
      every place in places {
        every window: Int {
          is_exact(self, place, places, window) == is_exact(other, place, places, window)
        }
      }
    }
  }

  @start == other.start
    and @end == other.end
    and (@stretches() or @length == other.length)
    and (@start is not none or @end is not none or @position == other.position)
}

// The spans as they'd be with this one for the control.
pub spec fn with_span(spans: [Span], control: Size, span: Span) -> [Span] {
  if control >= spans.size { return spans }
  spans[..control] + [span] + spans[control + 1..]
}

// Whether only this control differs from `before`, and it's placed as `span` says.
pub spec fn is_replaced(spans: [Span], before: [Span], control: Size, span: Span) -> Bool {
  spans.size == before.size and every index, was in before {
    if index == control { spans[index].is_placed_like(span) } else { spans[index] == was }
  }
}

// Places a control as `span` says. Its edges change together, since one new pin may make a loop
// with the old pin of the other edge.
pub fn Axis.place(edit self, control: Size, span: Span) {
  require control < @spans.size,
    is_within(span.start, @spans.size),
    is_within(span.end, @spans.size)
  claim if succeeds { is_replaced(@spans, old @spans, control, span) }
  claim if (old @spans)[control].is_placed_like(span) { succeeds and self == old self }
  claim if fails PinLoop { edges } {
    is_loop(with_span(old @spans, control, span), edges) and has_control(edges, control)
  }

  if @spans[control].is_placed_like(span) { return }
  var spans = copy @spans
  spans[control] = span
  proof new_loops_have_control(self, control, span)
  self = Axis.of(spans)
}

// Whether only this control differs from `before`, and its edges are pinned to the same targets.
pub spec fn is_regapped(spans: [Span], before: [Span], control: Size) -> Bool {
  spans.size == before.size and every index, was in before {
    span = spans[index]
    if index == control {
      has_same_target(span.start, was.start) and has_same_target(span.end, was.end)
    } else {
      span == was
    }
  }
}

spec fn has_same_target(pin: Pin?, other: Pin?) -> Bool {
  match (pin, other) {
    (some(one), some(two)) => one.target == two.target
    else => pin == other
  }
}

// Moves a control's edges by these amounts. Its pins stay, with new gaps.
pub fn Axis.shift(edit self, control: Size, start_by: Int, end_by: Int, window: Length) {
  require control < @spans.size
  claim if succeeds { is_regapped(@spans, old @spans, control) }

  place = @solve(window)[control]
  wanted = Interval { start: place.start + start_by, end: place.end + end_by }
  if wanted.length() < min(place.length(), 1) { fail OutOfRange {} }

  var spans = copy @spans
  edit span = spans[control]
  if not span.stretches() {
    span.length = Length.of(wanted.length()) else fail OutOfRange {}
  }

  if span.start is none and span.end is none {
    span.position = Offset.of(wanted.start) else fail OutOfRange {}
  }

  // Either edge may hang on the other, by way of other controls. So the start is set again, in case
  // setting the end has moved it.
  for side in [Side.start, Side.end, Side.start] {
    pin = spans[control].pin(side) else continue
    anchor = line_at(pin.target, without_new_dependency(spans).solve(window), window)
    gap = gap_between(side, position_of(side, wanted), anchor)
    spans[control] = spans[control].with_pin(side, Pin { ..pin, gap })
  }

  self = without_new_dependency(spans)
}

// Lengthens a control at its end, or at its start if only its end is pinned.
pub fn Axis.grow(edit self, control: Size, cells: Int, window: Length) {
  require control < @spans.size
  claim if succeeds { is_regapped(@spans, old @spans, control) }

  if @spans[control].start is none and @spans[control].end is not none {
    @shift(control, -cells, 0, window)
  } else {
    @shift(control, 0, cells, window)
  }
}

// Whether these are the other controls of `before`, each still pinned as it was.
pub spec fn is_without(spans: [Span], before: [Span], removed: Size) -> Bool {
  spans.size == before.size - 1 and every index, span in spans {
    outlives(span, before[if index < removed { index } else { index + 1 }], removed)
  }
}

spec fn outlives(span: Span, was: Span, removed: Size) -> Bool {
  span.position == was.position
    and span.length == was.length
    and is_kept(span.start, was.start, :start, removed)
    and is_kept(span.end, was.end, :end, removed)
}

// `side` is the line of the window that takes the removed control's place.
spec fn is_kept(pin: Pin?, was: Pin?, side: Line, removed: Size) -> Bool {
  (some(after), some(before)) = (pin, was) else return pin == was
  other = before.target.control else return after == before
  if other == removed { return after.target == Target { control: none, line: side } }
  after.target.control == some(if other < removed { other } else { other - 1 })
    and after.target.line == before.target.line
    and after.gap == before.gap
}

// Removes a control, so those after it get lower indexes. An edge that was pinned to it is pinned
// to the same side of the window instead, since freeing that edge might make a loop.
pub fn Axis.remove(edit self, removed: Size, window: Length) {
  require removed < @spans.size
  claim if succeeds { is_without(@spans, old @spans, removed) }

  places = @solve(window)
  var spans = copy @spans
  for control in 0..spans.size {
    invariant every done in 0..control {
      done == removed or outlives(spans[done], @spans[done], removed)
    }

    for side in Side.all {
      pin = spans[control].pin(side) else continue
      other = pin.target.control else continue
      if control == removed or other < removed { continue }

      replacement = if other == removed {
        window_pin(side, places[control], window)
      } else {
        Pin { ..pin, target: Target { ..pin.target, control: other - 1 } }
      }

      spans[control] = spans[control].with_pin(side, replacement)
    }
  }

  _ = spans.remove(removed)
  self = without_new_dependency(spans)
}

fn window_pin(side: Side, place: Interval, window: Length) -> Pin {
  match side {
    :start => to_window(:start, gap_between(side, place.start, 0))
    :end => to_window(:end, gap_between(side, place.end, window))
  }
}
