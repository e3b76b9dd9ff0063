// How controls, pins, loops and problems are put into words.
import extra/tui
import ./axis { Edge, Line, Target }
import ./check { Problem }
import ./control { Label }
import ./design { Design }
import ./geometry { Direction, Extent, Interval, Rect }
import ./layout { Border, Layout, Loop }
import ./scene { Placed }
import ./sheet { Sheet }

// On the screen, a long label is shortened to leave room for what's said of it. An export has room.
pub type Labels = shortened | whole

const max_label_columns = 24

pub fn quoted(label: Label, labels: Labels = :shortened) -> Text {
  match labels {
    :shortened => "“{tui.truncate(label, max_label_columns)}”"
    :whole => "“{label}”"
  }
}

// Two controls may have the same label, so the name has a number too.
pub fn control_name(sheet: Sheet, index: Size, labels: Labels = :shortened) -> Text {
  "#{index + 1} {quoted(sheet.controls[index].label, labels)}"
}

pub fn place_text(area: Rect) -> Text { "column {area.across.start}, row {area.down.start}" }

pub fn control_summary(sheet: Sheet, index: Size, window: Extent) -> Text {
  layout = sheet.layout_at(window.width)
  area = layout.arrange(window)[index]
  size = "{max(area.width(), 0)}×{max(area.height(), 0)}"
  control = sheet.controls[index]
  hidden = if layout.is_hidden[index] { ", hidden" } else { "" }
  link: Text = if control.goes_to is some(screen) { ", leads to “{screen}”" } else { "" }
  "{control_name(sheet, index)}, a {control.kind.name}, {size} at {place_text(area)}{hidden}{link}"
}

pub fn pin_summary(sheet: Sheet, layout: Layout, index: Size, border: Border) -> Text {
  pin = layout.pin_of(index, border) else return "{border.name}: free"
  "{border.name}: {pin.gap} from {target_name(sheet, border.direction, pin.target)}"
}

table line_name(direction: Direction, line: Line) -> Str {
  :across | :start  => "left"
  :across | :end    => "right"
  :down   | :start  => "top"
  :down   | :end    => "bottom"
  _       | :middle => "middle"
}

pub fn target_name(sheet: Sheet, direction: Direction, target: Target) -> Text {
  owner: Text = if target.control is some(index) { control_name(sheet, index) } else { "window" }
  "{line_name(direction, target.line)} of {owner}"
}

// Draws a loop, with a line for each step and an arrow from the last back to the first.
pub fn loop_lines(sheet: Sheet, found: Loop) -> List<Text> {
  var lines: List<Text> = ["┌▶ {edge_name(sheet, found.direction, found.edges[0])}"]
  for step, edge in found.edges {
    is_last = step == found.edges.size - 1
    next = found.edges[if is_last { 0 } else { step + 1 }]
    length = if found.direction is :across { "width" } else { "height" }
    reason: Text = if found.spans[edge.control].pin(edge.side) is none {
      "its {length}"
    } else {
      "a pin"
    }

    margin = if is_last { "└─" } else { "│ " }
    lines.push("{margin} depends, by {reason}, on {edge_name(sheet, found.direction, next)}")
  }

  lines
}

fn edge_name(sheet: Sheet, direction: Direction, edge: Edge) -> Text {
  line: Line = if edge.side is :start { :start } else { :end }
  target_name(sheet, direction, Target { control: edge.control, line })
}

// `placed` is the scene that has the problem, at any size.
pub fn problem_text(
  design: Design,
  placed: [Placed],
  problem: Problem,
  labels: Labels = :shortened,
) -> Text {
  first = problem.control()
  name = placed_name(design, placed, first, labels)
  match problem {
    :clipped(_) => "{name} has its label clipped"
    :collision(_, other) => "{name} collides with {placed_name(design, placed, other, labels)}"
    :squeezed(_) => "{name} is squeezed to nothing"
    :sticks_out(_) =>
      "{name} sticks out of {if placed[first].holder is none { "the window" } else { "its piece" }}"
  }
}

// Names every piece that the control is in, since one piece may be used twice inside another.
fn placed_name(design: Design, placed: [Placed], at: Size, labels: Labels) -> Text {
  each = placed[at]
  name = control_name(design.pages[each.page].sheet, each.index, labels)
  holder = each.holder else return name
  "{name} in {placed_name(design, placed, holder, labels)}"
}

// Returns text such as "30–41, 50".
pub fn widths_text(runs: [Interval]) -> Text {
  runs
    .map(run => if run.length() == 1 { "{run.start}" } else { "{run.start}–{run.end - 1}" })
    .join(", ")
}

// Returns the widths of the layout at this position, or none if it's the page's only layout.
pub fn layout_name(sheet: Sheet, at: Size) -> Text? {
  match (sheet.splits.get(at - 1), sheet.splits.get(at)) {
    (none, none) => none
    (none, some(last)) => "up to {last}"
    (some(below), some(last)) => "{below + 1} to {last}"
    (some(below), none) => "from {below + 1}"
  }
}
