// Where controls lie in one direction, across or down. A pin only ties edges of the same direction,
// so each direction is worked out by itself.
part axis/changes, axis/lemmas

import ./geometry { Interval, Length, Offset, max_cells }

// The start is a control's left or top edge, and the end is its right or bottom edge.
pub type Side = start | end

// A line of the window or of a control.
pub type Line = start | middle | end

// Something to pin an edge to. `control` is none for the window.
pub data Target { control: Size? = none, line: Line }

// A positive gap puts a start after the target, and an end before it, as a margin does.
pub data Pin { target: Target, gap: Offset }

// One control. It keeps its `length` unless both sides are pinned, and stays at `position` only if
// neither is.
pub data Span { position: Offset, length: Length, start: Pin? = none, end: Pin? = none }

pub data Edge { control: Size, side: Side }

// The position of each edge depends on the next, and the last one's depends on the first.
pub data PinLoop { edges: List<Edge> }

// `order` is an order in which the edges can be placed.
pub type Axis { pub readonly spans: List<Span>, order: List<Edge> }
  // **No loops.** Every edge is placed, and only after all the edges that it depends on.
  claim has_targets(@spans)
  claim is_in_order(@spans, @order)
  claim every control in 0..@spans.size {
    @order.has(Edge { control, side: :start }) and @order.has(Edge { control, side: :end })
  }

pub fn to_window(line: Line, gap: Offset) -> Pin { Pin { target: Target { line }, gap } }

pub fn Span.pin(self, side: Side) -> Pin? {
  match side {
    :start => @start
    :end => @end
  }
}

// Whether every pin is to the window or to one of these controls.
pub fn has_targets(spans: [Span]) -> Bool {
  spans.all(span => is_within(span.start, spans.size) and is_within(span.end, spans.size))
}

fn is_within(pin: Pin?, count: Size) -> Bool {
  if pin?.target.control is some(control) { control < count } else { true }
}

// Whether the position of `edge` is worked out from that of `other`.
pub spec fn depends_on(spans: [Span], edge: Edge, other: Edge) -> Bool {
  span = spans.get(edge.control) else return false
  if span.pin(edge.side) is some(pin) {
    is_far_side = if other.side is :start {
      pin.target.line is :end
    } else {
      pin.target.line is :start
    }

    return pin.target.control == some(other.control) and not is_far_side
  }

  other.control == edge.control
    and other.side != edge.side
    and (edge.side is :end or span.end is not none)
}

fn needs(spans: [Span], edge: Edge) -> List<Edge> {
  require edge.control < spans.size
  claim every other: Edge { result.has(other) == depends_on(spans, edge, other) }

  span = spans[edge.control]
  if span.pin(edge.side) is some(pin) {
    control = pin.target.control else return []
    return match pin.target.line {
      :start => [Edge { control, side: :start }]
      :middle => [Edge { control, side: :start }, Edge { control, side: :end }]
      :end => [Edge { control, side: :end }]
    }
  }

  match edge.side {
    :start => if span.end is none { [] } else { [Edge { ..edge, side: :end }] }
    :end => [Edge { ..edge, side: :start }]
  }
}

// Whether each of these edges depends on the next.
pub spec fn is_chain(spans: [Span], edges: [Edge]) -> Bool {
  every i in 1..edges.size { depends_on(spans, edges[i - 1], edges[i]) }
}

pub spec fn is_loop(spans: [Span], edges: [Edge]) -> Bool {
  edges.size > 0 and is_chain(spans, edges) and depends_on(spans, edges[edges.size - 1], edges[0])
}

// Whether each of these edges comes after all the edges that it depends on.
spec fn is_in_order(spans: [Span], order: [Edge]) -> Bool {
  every step, edge in order {
    edge.control < spans.size and every other: Edge {
      if depends_on(spans, edge, other) { order[..step].has(other) }
    }
  }
}

pub fn Axis.new() -> Axis { Axis { spans: [], order: [] } }

// Every change goes through here, so none can make a loop.
pub fn Axis.of(spans: [Span]) -> Axis {
  require has_targets(spans)
  claim terminates
  claim if succeeds { result.spans == spans }

  // What's refused really is a loop.
  claim if fails PinLoop { edges } { is_loop(spans, edges) }

  var order = Set<Edge>()
  for control in 0..spans.size {
    invariant every done in 0..control {
      order.has(Edge { control: done, side: :start })
        and order.has(Edge { control: done, side: :end })
    }

    add_to_order(spans, Edge { control, side: :start }, edit order)
    add_to_order(spans, Edge { control, side: :end }, edit order)
  }

  Axis { spans: copy spans, order: order.keys() }
}

// Adds an edge after all that it depends on, by a depth-first search. The graph library has such a
// search too, but it claims nothing about the cycle that it finds.
fn add_to_order(spans: [Span], first: Edge, edit order: Set<Edge>) {
  proved require has_targets(spans), first.control < spans.size, is_in_order(spans, order.keys())
  claim if succeeds { order.has(first) and is_in_order(spans, order.keys()) }
  claim every edge in old order { order.has(edge) }
  claim if fails PinLoop { edges } { is_loop(spans, edges) }

  var path: List<Edge> = [first]
  while path.size > 0 {
    invariant is_in_order(spans, order.keys()) and is_chain(spans, path)
    invariant if path.size > 0 { path[0] == first } else { order.has(first) }
    invariant every later in 1..path.size {
      not order.has(path[later]) and not path[..later].has(path[later])
    }

    decreases (
      count_missing(spans.size, order.keys()),
      if path.size == 0 { 0 } else { 1 + count_missing(spans.size, path) },
    )

    last = path[path.size - 1]
    if needs(spans, last).first_where(other => not order.has(other)) is some(next) {
      if path.find(next) is some(at) { fail PinLoop { edges: copy path[at..] } }
      proof one_less_missing(spans.size, path, next)
      path.push(next)
    } else {
      proof one_less_missing(spans.size, order.keys(), last)
      _ = order.add(last)
      _ = path.pop()
    }
  }
}

// Whether these places give the control what was asked for it, in a window of this length.
pub spec fn is_exact(span: Span, place: Interval, places: [Interval], window: Int) -> Bool {
  (if span.start is some(pin) {
    place.start - anchor(pin, places, window) == pin.gap
  } else {
    true
  })
    and (if span.end is some(pin) {
      anchor(pin, places, window) - place.end == pin.gap
    } else {
      true
    })
    and (span.start is not none and span.end is not none or place.end - place.start == span.length)
    and (span.start is not none or span.end is not none or place.start == span.position)
}

// Where the line that a pin names is.
spec fn anchor(pin: Pin, places: [Interval], window: Int) -> Int {
  target = if pin.target.control is some(control) { places.get(control) } else { none }
  (start, end) = if target is some(place) { (place.start, place.end) } else { (0, window) }
  match pin.target.line {
    :start => start
    :middle => (start + end).floor_div(2)
    :end => end
  }
}

// Returns the place of each control in a window of this length.
pub fn Axis.solve(self, window: Int) -> List<Interval> {
  // **Exact gaps.** This holds even in a window that's too small, where a length may be negative.
  claim result.size == @spans.size
  claim every control, span in @spans { is_exact(span, result[control], result, window) }

  var places = List.filled(@spans.size, Interval { start: 0, end: 0 })
  for step, edge in @order {
    invariant every done in @order[..step] { is_placed(@spans, done, places, window) }

    span = @spans[edge.control]
    place = places[edge.control]
    match edge.side {
      :start => places[edge.control].start = if span.start is some(pin) {
        line_at(pin.target, places, window) + pin.gap
      } else if span.end is none {
        span.position
      } else {
        place.end - span.length
      }
      :end => places[edge.control].end = if span.end is some(pin) {
        line_at(pin.target, places, window) - pin.gap
      } else {
        place.start + span.length
      }
    }
  }

  places
}

spec fn is_placed(spans: [Span], edge: Edge, places: [Interval], window: Int) -> Bool {
  span = spans.get(edge.control) else return false
  place = places.get(edge.control) else return false
  match (edge.side, span.start, span.end) {
    (:start, some(pin), _) => place.start - anchor(pin, places, window) == pin.gap
    (:end, _, some(pin)) => anchor(pin, places, window) - place.end == pin.gap
    (:start, none, none) => place.start == span.position
    else => place.end - place.start == span.length
  }
}

// Returns where a target's line is.
pub fn line_at(target: Target, places: [Interval], window: Int) -> Int {
  place = if target.control is some(index) {
    places[index]
  } else {
    Interval { start: 0, end: window }
  }

  match target.line {
    :start => place.start
    :middle => (place.start + place.end).floor_div(2)
    :end => place.end
  }
}

// **No loops,** in the designer's words: no position depends on itself, however indirectly.
pub proof fn has_no_loop(axis: Axis, edges: [Edge]) {
  claim not is_loop(axis.spans, edges)

  if is_loop(axis.spans, edges) {
    is_never_placed(axis.spans, axis.order, edges, axis.order.size)
  }
}

// No edge of a loop can be the first of them to be placed.
proof fn is_never_placed(spans: [Span], order: [Edge], edges: [Edge], steps: Size) {
  require is_in_order(spans, order), is_loop(spans, edges), steps <= order.size
  claim every edge in edges { not order[..steps].has(edge) }

  if steps > 0 { is_never_placed(spans, order, edges, steps - 1) }
}
