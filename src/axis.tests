fn to_window(line: Line, gap: Offset) -> Pin { Pin { line, gap } }

fn to_control(control: Size, line: Line, gap: Offset) -> Pin { Pin { control, line, gap } }

fn span(start: Pin? = none, end: Pin? = none) -> Span {
  Span { position: 3, length: 10, start, end }
}

fn bounds(axis: Axis, window: Length) -> List<(Int, Int)> {
  axis.solve(window).map(place => (place.start, place.end))
}

test "a control stays, follows one edge, or stretches between two" {
  axis = Axis.of([
    span(),
    span(start: to_window(:start, 2)),
    span(end: to_window(:end, 1)),
    span(start: to_window(:start, 2), end: to_window(:end, 1)),
  ])
  expect bounds(axis, 40) == [(3, 13), (2, 12), (29, 39), (2, 39)]
  expect bounds(axis, 2) == [(3, 13), (2, 12), (-9, 1), (2, 1)]
}

test "a control can be pinned to a later one, and to a middle" {
  axis = Axis.of([
    span(start: to_control(1, :middle, 0), end: to_control(2, :start, 1)),
    span(start: to_window(:middle, -5)),
    span(end: to_window(:end, 0)),
  ])
  expect bounds(axis, 41) == [(20, 30), (15, 25), (31, 41)]
}

test "a loop is refused, with just the edges that are on it" {
  spans = [
    span(start: to_control(1, :start, 0)),
    span(start: to_control(2, :end, 1)),
    span(start: to_control(1, :start, 1)),
  ]
  expect Axis.of(spans) fails PinLoop {
    edges: [
      Edge { control: 1, side: :start },
      Edge { control: 2, side: :end },
      Edge { control: 2, side: :start },
    ],
  }
}

test "two controls may be pinned to each other if no edge depends on itself" {
  axis = Axis.of([
    span(start: to_window(:start, 0), end: to_control(1, :end, 0)),
    span(start: to_control(0, :start, 4)),
  ])
  expect bounds(axis, 40) == [(0, 14), (4, 14)]
}

test "a long chain of pins is placed" {
  count = 2000
  axis = Axis.of(List.filled_by(count, i => {
    if i + 1 < count { span(start: to_control(i + 1, :end, 1)) } else { span() }
  }))

  expect axis.solve(80)[0].start == 3 + 11 * (count - 1)
}
