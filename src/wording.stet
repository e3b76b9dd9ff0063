// How controls, pins and loops are put into words.
import ./axis { Edge, Line }
import ./geometry { Direction, Extent }
import ./sheet { Border, Loop, Sheet, Target }

// Two controls may have the same label, so the name has a number too.
pub fn control_name(sheet: Sheet, index: Size) -> Text {
  "#{index + 1} “{sheet.controls[index].label}”"
}

pub fn control_summary(sheet: Sheet, index: Size, window: Extent) -> Text {
  area = sheet.arrange(window)[index]
  size = "{max(area.width(), 0)}×{max(area.height(), 0)}"
  place = "column {area.across.start}, row {area.down.start}"
  "{control_name(sheet, index)}, a {sheet.controls[index].kind.name}, {size} at {place}"
}

pub fn pin_summary(sheet: Sheet, index: Size, border: Border) -> Text {
  pin = sheet.pin_of(index, border) else return "{border.name}: free"
  target = target_name(sheet, border.direction, Target { control: pin.control, line: pin.line })
  "{border.name}: {pin.gap} from {target}"
}

table line_name(direction: Direction, line: Line) -> Str {
  :across | :start  => "left"
  :across | :end    => "right"
  :down   | :start  => "top"
  :down   | :end    => "bottom"
  _       | :middle => "middle"
}

pub fn target_name(sheet: Sheet, direction: Direction, target: Target) -> Text {
  owner: Text = if target.control is some(index) { control_name(sheet, index) } else { "window" }
  "{line_name(direction, target.line)} of {owner}"
}

// Draws a loop, with a line for each step and an arrow from the last back to the first.
pub fn loop_lines(sheet: Sheet, found: Loop) -> List<Text> {
  var lines: List<Text> = ["┌▶ {edge_name(sheet, found.direction, found.edges[0])}"]
  for step, edge in found.edges {
    is_last = step == found.edges.size - 1
    next = found.edges[if is_last { 0 } else { step + 1 }]
    length = if found.direction is :across { "width" } else { "height" }
    reason: Text = if next.control == edge.control { "its {length}" } else { "a pin" }
    margin = if is_last { "└─" } else { "│ " }
    lines.push("{margin} depends, by {reason}, on {edge_name(sheet, found.direction, next)}")
  }

  lines
}

fn edge_name(sheet: Sheet, direction: Direction, edge: Edge) -> Text {
  line: Line = if edge.side is :start { :start } else { :end }
  target_name(sheet, direction, Target { control: edge.control, line })
}
