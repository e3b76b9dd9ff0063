// Facts about loops that the proofs of changes use.
part of axis

// There was no loop before, so any that a pin makes goes through its edge.
proof fn new_loops_have_edge(axis: Axis, edge: Edge, pin: Pin?) {
  claim every edges: List<Edge> {
    if is_loop(with_pin(axis.spans, edge, pin), edges) { edges.has(edge) }
  } by {
    has_no_loop(axis, edges)
  }
}

spec fn has_control(edges: [Edge], control: Size) -> Bool {
  edges.has(Edge { control, side: :start }) or edges.has(Edge { control, side: :end })
}

// The same for a change to both of a control's edges.
proof fn new_loops_have_control(axis: Axis, control: Size, span: Span) {
  claim every edges: List<Edge> {
    if is_loop(with_span(axis.spans, control, span), edges) { has_control(edges, control) }
  } by {
    has_no_loop(axis, edges)
  }
}

// A length or a position makes no difference to what's a loop.
proof fn loops_follow_pins(spans: [Span], others: [Span]) {
  require has_same_pins(spans, others)
  claim every edges: List<Edge> {
    if is_loop(spans, edges) { is_loop(others, edges) }
  }
}

// How many edges of the first `controls` controls aren't among these.
spec fn count_missing(controls: Int, edges: [Edge]) -> Int {
  claim result >= 0

  if controls <= 0 { return 0 }
  count_missing(controls - 1, edges) + Side.all.count(
    side => not edges.any(edge => edge.control == controls - 1 and edge.side == side)
  )
}

proof fn one_less_missing(controls: Int, edges: [Edge], added: Edge) {
  claim count_missing(controls, edges + [added])
    == count_missing(controls, edges)
      - if added.control < controls and not edges.has(added) { 1 } else { 0 }

  if controls > 0 { one_less_missing(controls - 1, edges, added) }
}
