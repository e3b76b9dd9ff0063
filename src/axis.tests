import ./samples { Few, few }

pub fn to_control(control: Size, line: Line, gap: Offset) -> Pin {
  Pin { target: Target { control, line }, gap }
}

fn span(start: Pin? = none, end: Pin? = none) -> Span {
  Span { position: 3, length: 10, start, end }
}

fn bounds(axis: Axis, window: Length) -> List<(Int, Int)> {
  axis.solve(window).map(place => (place.start, place.end))
}

test "a control stays, follows one edge, or stretches between two" {
  axis = Axis.of([
    span(),
    span(start: to_window(:start, 2)),
    span(end: to_window(:end, 1)),
    span(start: to_window(:start, 2), end: to_window(:end, 1)),
  ])
  expect bounds(axis, 40) == [(3, 13), (2, 12), (29, 39), (2, 39)]
  expect bounds(axis, 2) == [(3, 13), (2, 12), (-9, 1), (2, 1)]
}

test "a control can be pinned to a later one, and to a middle" {
  axis = Axis.of([
    span(start: to_control(1, :middle, 0), end: to_control(2, :start, 1)),
    span(start: to_window(:middle, -5)),
    span(end: to_window(:end, 0)),
  ])
  expect bounds(axis, 41) == [(20, 30), (15, 25), (31, 41)]
}

test "a loop is refused, with just the edges that are on it" {
  spans = [
    span(start: to_control(1, :start, 0)),
    span(start: to_control(2, :end, 1)),
    span(start: to_control(1, :start, 1)),
  ]
  expect Axis.of(spans) fails PinLoop {
    edges: [
      Edge { control: 1, side: :start },
      Edge { control: 2, side: :end },
      Edge { control: 2, side: :start },
    ],
  }
}

test "two controls may be pinned to each other if no edge depends on itself" {
  axis = Axis.of([
    span(start: to_window(:start, 0), end: to_control(1, :end, 0)),
    span(start: to_control(0, :start, 4)),
  ])
  expect bounds(axis, 40) == [(0, 14), (4, 14)]
}

test "a long chain of pins is placed" {
  count = 2000
  axis = Axis.of(List.filled_by(count, i => {
    if i + 1 < count { span(start: to_control(i + 1, :end, 1)) } else { span() }
  }))

  expect axis.solve(80)[0].start == 3 + 11 * (count - 1)
}

test "freeing an edge is refused if it would make a loop" {
  var axis = Axis.of([
    span(start: to_window(:start, 0), end: to_control(1, :end, 0)),
    span(start: to_control(0, :start, 4)),
  ])
  before = copy axis
  expect axis.unpin(Edge { control: 0, side: :start }, 40) fails PinLoop { .. }
  expect axis == before
}

test "freeing an edge of a squeezed control gives it its old length" {
  var axis = Axis.of([span(start: to_window(:start, 5), end: to_window(:end, 5))])
  axis.unpin(Edge { control: 0, side: :end }, 4)
  expect bounds(axis, 4) == [(5, 15)]
}

test "a control grows away from its only pin, and can't shrink to nothing" {
  var axis = Axis.of([span(), span(end: to_window(:end, 0))])
  axis.grow(0, 2, 40)
  axis.grow(1, 2, 40)
  expect bounds(axis, 40) == [(3, 15), (28, 40)]
  expect axis.grow(0, -12, 40) fails OutOfRange {}
  expect axis.shift(0, 9997, 9997, 40) fails OutOfRange {}
}

test "a control moves as asked when its start hangs on its end" {
  var axis = Axis.of([
    span(start: to_control(1, :start, 0), end: to_window(:end, 0)),
    span(end: to_control(0, :end, 0)),
  ])
  axis.shift(0, -1, -1, 40)
  expect bounds(axis, 40)[0] == (29, 39)
}

test "what was pinned to a removed control is pinned to the window" {
  var axis = Axis.of([
    span(end: to_window(:end, 0)),
    span(end: to_control(0, :start, 1)),
    span(end: to_control(1, :start, 1)),
  ])
  axis.remove(0, 40)
  expect axis.spans.map(each => each.end) == [to_window(:end, 11), to_control(0, :start, 1)]
}

data PinStep { control: Few, side: Side, target: Few?, line: Line, gap: i8 }

fn pinned(steps: [PinStep]) -> Axis {
  var axis = Axis.of(List.filled(few, span()))
  for step in steps {
    target = Target { control: step.target.map(control => Size(control)), line: step.line }
    pin = Pin { target, gap: step.gap }
    axis.pin(Edge { control: step.control, side: step.side }, pin) catch _ {}
  }

  axis
}

type Window = Int where 1 <= it <= 200

test "a control moves just as far as asked" (
  steps: List<PinStep>,
  moved: Few,
  by: i8,
  window: Window,
) {
  var axis = pinned(steps)
  (start, end) = bounds(axis, window)[moved]
  axis.shift(moved, by, by, window)
  expect bounds(axis, window)[moved] == (start + by, end + by)
}

test "a control grows just as far as asked, at one edge" (
  steps: List<PinStep>,
  grown: Few,
  by: i8,
  window: Window,
) {
  var axis = pinned(steps)
  (start, end) = bounds(axis, window)[grown]
  is_held_at_end = axis.spans[grown].start is none and axis.spans[grown].end is not none
  if by < 0 and end - start + by < 1 {
    expect axis.grow(grown, by, window) fails OutOfRange {}
    return
  }

  axis.grow(grown, by, window)
  expect bounds(axis, window)[grown]
    == if is_held_at_end { (start - by, end) } else { (start, end + by) }
}

test "removing a control moves no other" (steps: List<PinStep>, removed: Few, window: Window) {
  var axis = pinned(steps), expected = bounds(axis, window)
  _ = expected.remove(removed)
  axis.remove(removed, window)
  expect bounds(axis, window) == expected
}

test "freeing an edge moves nothing" (
  steps: List<PinStep>,
  freed: Few,
  side: Side,
  window: Window,
) {
  var axis = pinned(steps)
  before = bounds(axis, window)
  if before[freed].1 <= before[freed].0 { return }  // A test above has the squeezed case.
  axis.unpin(Edge { control: freed, side }, window) catch PinLoop(_) {}
  expect bounds(axis, window) == before
}
