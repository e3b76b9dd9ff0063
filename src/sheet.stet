// One drawing: its controls, and where they lie at each width. A control is known by its index.
import ./axis { Line, Span, Target, is_exact }
import ./control { Control, Label }
import ./geometry { Direction, Extent, Length, max_cells }
import ./layout { Border, Layout, Loop }

// The last width of a layout that has a wider one after it.
pub type Split = Int where 1 <= it < max_cells

// The layouts go from the narrowest to the widest, with a split between each two.
pub type Sheet {
  pub readonly controls: List<Control>,
  pub readonly layouts: List<Layout>,
  pub readonly splits: List<Split>,
}
  claim @layouts.size == @splits.size + 1 and is_rising(@splits)
  claim every layout in @layouts { layout.size() == @controls.size }

pub fn is_rising(splits: [Split]) -> Bool {
  claim result == every later, split in splits {
    every earlier in 0..later { splits[earlier] < split }
  }

  every later in 1..splits.size { splits[later - 1] < splits[later] }
}

pub fn Sheet.new() -> Sheet { Sheet { controls: [], layouts: [Layout.new()], splits: [] } }

pub fn Sheet.of(
  take controls: List<Control>,
  take layouts: List<Layout>,
  take splits: List<Split> = [],
) -> Sheet {
  require layouts.size == splits.size + 1, is_rising(splits)
  require layouts.all(layout => layout.size() == controls.size)

  Sheet { controls, layouts, splits }
}

// Whether a width is one of those that a layout is for.
pub spec fn Sheet.is_for(self, at: Int, width: Int) -> Bool {
  0 <= at <= @splits.size
    and (at == 0 or @splits[at - 1] < width)
    and (at == @splits.size or width <= @splits[at])
}

// Returns the position of a width's layout.
pub fn Sheet.position_at(self, width: Int) -> Size {
  // **One layout for each width.**
  claim result < @layouts.size
  claim every at: Int { @is_for(at, width) == (at == result) }

  @splits.partition_point(split => split < width)
}

pub fn Sheet.layout_at(self, width: Int) -> read Layout {
  claim every at, layout in @layouts {
    if @is_for(at, width) { result == layout }
  }

  @layouts[@position_at(width)]
}

// Returns the position of the layout for an area, which may be a use that's squeezed to nothing.
pub fn Sheet.position_in(self, width: Int, height: Int) -> Size {
  claim result < @layouts.size
  claim if width > 0 and height > 0 { @is_for(result, width) } else { result == 0 }

  if height > 0 { @position_at(width) } else { 0 }
}

pub fn Sheet.layout_in(self, width: Int, height: Int) -> read Layout {
  claim result == if width > 0 and height > 0 { @layout_at(width) } else { @layouts[0] }

  @layouts[@position_in(width, height)]
}

// Returns whichever of a layout's widths is nearest to `width`.
fn Sheet.nearest_width(self, at: Size, width: Length) -> Length {
  require at < @layouts.size
  claim @is_for(at, result)
  claim every other: Int {
    if @is_for(at, other) { (result - width).abs() <= (other - width).abs() }
  }

  if at > 0 and width <= @splits[at - 1] { return @splits[at - 1] + 1 }
  if at < @splits.size and width > @splits[at] { return @splits[at] }
  width
}

// Whether this is `before`, but for the layout that has this width.
pub spec fn Sheet.differs_only_at(self, before: Sheet, width: Int) -> Bool {
  @controls == before.controls and @splits == before.splits and every at, was in before.layouts {
    before.is_for(at, width) or @layouts.get(at) == some(was)
  }
}

pub fn Sheet.set_layout(edit self, width: Length, take layout: Layout) {
  require layout.size() == @controls.size
  claim @layout_at(width) == old layout and @differs_only_at(old self, width)

  @layouts[@position_at(width)] = layout
}

pub data AlreadySplit { last: Split }

pub AlreadySplit is Shown {
  fn text(self) -> Text { "A layout already ends at {@last}." }
}

// Whether the two have the same controls, and the same layout as each other at every size.
pub spec fn Sheet.looks_like(self, other: Sheet) -> Bool {
  @controls == other.controls and every width: Int {
    every height: Int { @layout_in(width, height) == other.layout_in(width, height) }
  }
}

// The layout that has the width `last` becomes two identical ones, and the narrower ends there.
pub fn Sheet.split(edit self, last: Split) {
  claim fails == (old @splits).has(last)
  claim if succeeds {
    every split: Split {
      @splits.has(split) == (split == last or (old @splits).has(split))
    }
  }

  // **Splitting changes nothing.**
  claim @looks_like(old self)

  at = @position_at(last)
  if @splits.get(at) == last { fail AlreadySplit { last } }
  @layouts.insert(at, @layouts[at])
  @splits.insert(at, last)
}

pub data OnlyLayout {}

pub OnlyLayout is Shown {
  fn text(self) -> Text { "A page's only layout can't be removed." }
}

// Removes a width's layout. Its widths go to the next wider one, or else to the next narrower.
pub fn Sheet.remove_layout(edit self, width: Length) {
  claim fails == (old @layouts.size == 1)
  claim @controls == old @controls

  // Every other width keeps its layout.
  spec removed = old @position_at(width)
  spec heir = if removed == old @splits.size { removed - 1 } else { removed + 1 }
  claim if succeeds {
    @layouts.size == old @layouts.size - 1 and every other: Int {
      @layout_at(other)
        == if (old self).is_for(removed, other) {
          (old @layouts)[heir]
        } else {
          (old self).layout_at(other)
        }
    }
  }

  if @splits.is_empty() { fail OnlyLayout {} }
  at = @position_at(width)
  _ = @layouts.remove(at)
  _ = @splits.remove(min(at, @splits.size - 1))
}

pub data NoOtherLayout {}

pub NoOtherLayout is Shown {
  fn text(self) -> Text { "This page has only one layout. Press L to split it." }
}

// Whether this is `before`, but that one control is placed in every layout as it was at this width.
// That width's layout is just as it was.
pub spec fn Sheet.is_placed_everywhere(self, before: Sheet, index: Size, width: Length) -> Bool {
  @controls == before.controls
    and @splits == before.splits
    and @layout_at(width) == before.layout_at(width)
    and every at, was in before.layouts {
      @layouts[at].has_place_from(was, before.layout_at(width), index)
    }
}

// Whether placing a control in every layout as it is at this width would make just this loop.
pub spec fn Sheet.would_make(self, index: Size, width: Length, found: Loop) -> Bool {
  found.other_layout is some(at)
    and @layouts.get(at) is some(layout)
    and layout.would_make_from(@layout_at(width), index, found)
}

// Gives a control, in every layout, the place, size and pins that it has at this width.
pub fn Sheet.place_everywhere(edit self, index: Size, width: Length) {
  claim if succeeds { @is_placed_everywhere(old self, index, width) }
  claim (fails NoOtherLayout(_)) == (old @layouts.size == 1)
  claim if fails Loop(found) { (old self).would_make(index, width, found) }

  if @splits.is_empty() { fail NoOtherLayout {} }
  source = @layout_at(width)
  var layouts = List<Layout>()
  for at, layout in @layouts {
    placed = layout.with_place_from(source, index) catch found {
      fail Loop { ..found, other_layout: at }
    }

    layouts.push(placed)
  }

  @layouts = layouts
}

// **Placed once, exact everywhere.** In every layout and at any size, the control is where the
// layout that it was placed from asks for it to be.
pub proof fn is_exact_everywhere(sheet: Sheet, before: Sheet, index: Size, width: Length) {
  require index < before.controls.size, sheet.is_placed_everywhere(before, index, width)
  claim every layout in sheet.layouts {
    every direction: Direction {
      every window: Int {
        if layout.along(direction).solve(window) returns places {
          asked = before.layout_at(width).along(direction).spans[index]
          is_exact(asked, places[index], places, window)
        }
      }
    }
  }
}

// Adds a control to every layout. `across` says which columns it gets, and it goes in the highest
// row where those are free in this window.
pub fn Sheet.add(edit self, take control: Control, across: Span, height: Length, window: Extent) {
  claim @controls == old @controls + [old control] and @splits == old @splits
  claim every at, was in old @layouts { @layouts[at].extends(was) }

  row = @layout_at(window.width).free_row(across, height, window)
  for edit layout in @layouts { layout.add(across, Span { position: row, length: height }) }
  @controls.push(control)
}

// The control keeps its size, even if the new label doesn't fit.
pub fn Sheet.relabel(edit self, index: Size, take label: Label) { @controls[index].label = label }

pub fn Sheet.link(edit self, index: Size, take screen: Label?) { @controls[index].goes_to = screen }

// Whether this is `before` with the new name in each use of the old one, and no other change.
pub spec fn Sheet.is_renamed(self, before: Sheet, old_name: Label, name: Label) -> Bool {
  @layouts == before.layouts
    and @splits == before.splits
    and @controls.size == before.controls.size
    and every index, was in before.controls {
      control = @controls[index]
      control.kind == was.kind
        and control.label
          == (if was.kind is :piece and was.label == old_name { name } else { was.label })
        and control.goes_to == (if was.goes_to == old_name { some(name) } else { was.goes_to })
    }
}

// Follows a page's change of name.
pub fn Sheet.rename_uses(edit self, old_name: Label, name: Label) {
  claim @is_renamed(old self, old_name, name)

  for edit control in @controls {
    if control.kind is :piece and control.label == old_name { control.label = name }
    if control.goes_to == old_name { control.goes_to = name }
  }
}

pub fn Sheet.unlink_from(edit self, screen: Label) {
  for edit control in @controls {
    if control.goes_to == screen { control.goes_to = none }
  }
}

// Removes a control from every layout. Each is measured as near to this window as its widths go.
pub fn Sheet.remove(edit self, index: Size, window: Extent) {
  claim if succeeds {
    @controls == (old @controls).without(index)
      and @splits == old @splits
      and every at, was in old @layouts { @layouts[at].lacks_only(was, index) }
  }

  var layouts = List<Layout>()
  for at, layout in @layouts {
    layouts.push(layout.without(index, Extent {
      ..window,
      width: @nearest_width(at, window.width),
    }))
  }

  @layouts = layouts
  _ = @controls.remove(index)
}

// Returns what an edge can be pinned to, with the likeliest line of each first: the same side of
// the window, and the facing side of each other control.
pub fn Sheet.targets(self, index: Size, border: Border) -> List<Target> {
  (same, facing) = if border.side is :start {
    (Line.start, Line.end)
  } else {
    (Line.end, Line.start)
  }

  var targets = List<Target>()
  for line in [same, Line.middle, facing] { targets.push(Target { control: none, line }) }
  for control in 0..@controls.size {
    if control == index { continue }
    for line in [facing, same, Line.middle] { targets.push(Target { control, line }) }
  }

  targets
}
