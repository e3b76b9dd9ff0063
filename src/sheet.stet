// One drawing: its controls, and where they lie. A control is known by its index.
import ./axis { Line, Pin }
import ./control { Control, Label }
import ./geometry { Extent }
import ./layout { Border, Layout, Target }

pub type Sheet { pub readonly controls: List<Control>, pub readonly layout: Layout }
  claim @layout.size() == @controls.size

pub fn Sheet.new() -> Sheet { Sheet { controls: [], layout: Layout.new() } }

pub fn Sheet.of(take controls: List<Control>, take layout: Layout) -> Sheet {
  require layout.size() == controls.size

  Sheet { controls, layout }
}

pub fn Sheet.set_layout(edit self, take layout: Layout) {
  require layout.size() == @controls.size

  @layout = layout
}

// Adds a control at the left of the window, in the highest place that's free. If none is, it goes
// at the top.
pub fn Sheet.add(edit self, take control: Control, size: Extent, window: Extent) {
  claim @controls == old @controls + [old control] and @layout.extends(old @layout)

  @layout.add(@layout.free_row(size, window), size)
  @controls.push(control)
}

// Makes a control as wide as the window.
pub fn Sheet.pin_to_sides(edit self, index: Size) {
  @layout.pin(index, :left, Pin { line: :start, gap: 0 })
  @layout.pin(index, :right, Pin { line: :end, gap: 0 })
}

// The control keeps its size, even if the new label doesn't fit.
pub fn Sheet.relabel(edit self, index: Size, take label: Label) { @controls[index].label = label }

pub fn Sheet.link(edit self, index: Size, take screen: Label?) { @controls[index].goes_to = screen }

// Whether this is `before` with the new name in each use of the old one, and no other change.
pub spec fn Sheet.is_renamed(self, before: Sheet, old_name: Label, name: Label) -> Bool {
  @layout == before.layout
    and @controls.size == before.controls.size
    and every index, was in before.controls {
      control = @controls[index]
      control.kind == was.kind
        and control.label
          == (if was.kind is :piece and was.label == old_name { name } else { was.label })
        and control.goes_to == (if was.goes_to == old_name { some(name) } else { was.goes_to })
    }
}

// Follows a page's change of name.
pub fn Sheet.rename_uses(edit self, old_name: Label, name: Label) {
  claim @is_renamed(old self, old_name, name)

  for edit control in @controls {
    if control.kind is :piece and control.label == old_name { control.label = name }
    if control.goes_to == old_name { control.goes_to = name }
  }
}

pub fn Sheet.unlink_from(edit self, screen: Label) {
  for edit control in @controls {
    if control.goes_to == screen { control.goes_to = none }
  }
}

pub fn Sheet.remove(edit self, index: Size, window: Extent) {
  claim if succeeds {
    @controls == (old @controls).without(index) and @layout.lacks_only(old @layout, index)
  }

  @layout = @layout.without(index, window)
  _ = @controls.remove(index)
}

// Returns what an edge can be pinned to, with the likeliest line of each first: the same side of
// the window, and the facing side of each other control.
pub fn Sheet.targets(self, index: Size, border: Border) -> List<Target> {
  (same, facing) = if border.side is :start {
    (Line.start, Line.end)
  } else {
    (Line.end, Line.start)
  }

  var targets = List<Target>()
  for line in [same, Line.middle, facing] { targets.push(Target { control: none, line }) }
  for control in 0..@controls.size {
    if control == index { continue }
    for line in [facing, same, Line.middle] { targets.push(Target { control, line }) }
  }

  targets
}
