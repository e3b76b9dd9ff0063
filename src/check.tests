import extra/tui { Frame, Style }
import ./axis { Line, Pin, Span, Target, to_window }
import ./control { Control, Kind }
import ./design { Page, Range }
import ./geometry { Rect }
import ./layout { Border }
import ./model
import ./paint
import ./sheet { Sheet }
import ./wording

const range = Range { narrowest: 1, widest: 40, height: 4 }
const window = Extent { width: 40, height: 4 }

fn design_of(take sheet: Sheet) -> Design {
  Design.of([Page { name: "Home", sheet: Frozen.of(sheet) }], range)
}

fn run(first: Int, last: Int) -> Interval { Interval { start: first, end: last + 1 } }

test "each problem is found at just its widths" {
  var sheet = Sheet.new()
  sheet.add(Control { kind: :text, label: "Title" }, Span { position: 1, length: 5 }, 1, window)
  sheet.add(Control { kind: :button, label: "OK" }, Span { position: 1, length: 6 }, 1, window)
  sheet.add(Control { kind: :field, label: "Name" }, Span { position: 1, length: 9 }, 1, window)
  var layout = copy sheet.layouts[0]
  layout.pin(1, :right, to_window(:end, 0))
  layout.pin(1, :top, to_window(:start, 0))
  layout.pin(2, :left, to_window(:start, 2))
  layout.pin(2, :right, to_window(:end, 2))
  sheet.set_layout(window.width, layout)
  expect sweep(design_of(sheet), 0) == Findings.of_pairs([
    (Problem.sticks_out(0), [run(1, 5)]),
    (Problem.sticks_out(1), [run(1, 5)]),
    (Problem.collision(0, 1), [run(2, 11)]),
    (Problem.squeezed(2), [run(1, 4)]),
    (Problem.clipped(2), [run(1, 10)]),
  ])
}

test "a problem that comes and goes has a run for each time" {
  var runs = List<Interval>()
  for width in [3, 4, 6, 9, 10] { add_width(edit runs, width) }
  expect runs == [run(3, 4), run(6, 6), run(9, 10)]
}

type OneOfThree = Int where 0 <= it < 3
type Gap = Int where -3 <= it <= 12
data PinStep { control: OneOfThree, border: Border, target: OneOfThree?, line: Line, gap: Gap }

fn pinned(steps: [PinStep]) -> Design {
  var sheet = Sheet.new()
  for kind in [Kind.text, Kind.button, Kind.field] {
    sheet.add(Control { kind, label: "Label" }, Span { position: 1, length: 9 }, 2, window)
  }

  var layout = copy sheet.layouts[0]
  for step in steps {
    target = Target { control: step.target.map(control => Size(control)), line: step.line }
    pin = Pin { target, gap: step.gap }
    layout.pin(step.control, step.border, pin) catch _ {}
  }

  sheet.set_layout(window.width, layout)
  design_of(sheet)
}

// What someone would see who looked at each cell.
fn seen_problems(placed: [Placed]) -> Set<Problem> {
  var seen = Set<Problem>()
  for at, each in placed {
    own = model.cells(each.area)
    var frame = Frame.new((max(each.area.width(), 0), 1))
    paint.control(edit frame, each.control, Rect.at(0, 0, each.area.width(), 1), Style {})
    if not frame.text().contains(each.control.label) { _ = seen.add(:clipped(at)) }
    if own.is_empty() { _ = seen.add(:squeezed(at)) }
    if not own.all(cell => model.is_in(cell, each.bounds)) { _ = seen.add(:sticks_out(at)) }
    for other in at + 1..placed.size {
      if own.any(cell => model.is_in(cell, placed[other].area)) {
        _ = seen.add(:collision(at, other))
      }
    }
  }

  seen
}

// The range's widths, and one that's past it.
type TriedWidth = Int where 1 <= it <= 41

test "the report matches what's seen, and stays in the range" (
  steps: List<PinStep>,
  width: TriedWidth,
) {
  design = pinned(steps)
  reported = sweep(design, 0).filter_map((problem, runs) => if runs.any(each => each.has(width)) {
    some(problem)
  } else {
    none
  })

  seen = seen_problems(scene.of(design, 0, Extent { width, height: range.height }))
  expect Set.of(reported) == if width <= range.widest { seen } else { Set<Problem>() }
}

type Near = Int where 0 <= it < 12

test "any widths are written so that they read back" (found: Set<Near>, narrowest: Length) {
  widths = found.keys().sorted().map(near => min(narrowest, 9988) + near)
  if widths.is_empty() { return }
  var runs = List<Interval>()
  for width in widths { add_width(edit runs, width) }
  expect model.read_widths(wording.widths_text(runs)) == widths
}
