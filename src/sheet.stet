// One drawing: its controls, and where they lie. A control is known by its index.
import ./axis { Axis, is_exact }
import ./control { Control, Label }
import ./geometry { Direction, Extent, Interval, Length, Offset, Rect, max_cells }

pub type Sheet {
  pub readonly controls: List<Control>,
  pub readonly across: Axis,
  pub readonly down: Axis,
}
  claim @across.spans.size == @controls.size and @down.spans.size == @controls.size

pub fn Sheet.new() -> Sheet { Sheet { controls: [], across: Axis.new(), down: Axis.new() } }

// Returns the area of each control in a window of this size.
pub fn Sheet.arrange(self, window: Extent) -> List<Rect> {
  // **Exact gaps,** in both directions.
  claim result.size == @controls.size
  claim every index, area in result {
    is_exact(@across.spans[index], area.across, result.map(each => each.across), window.width)
      and is_exact(@down.spans[index], area.down, result.map(each => each.down), window.height)
  }

  across = @across.solve(window.width)
  down = @down.solve(window.height)
  List.filled_by(@controls.size, index => Rect { across: across[index], down: down[index] })
}

// Adds a control at the left of the window, in the highest place that's free. If none is, it goes
// at the top.
pub fn Sheet.add(edit self, take control: Control, size: Extent, window: Extent) {
  areas = @arrange(window)
  free_rows = ([0] + areas.map(area => area.down.end)).filter(row => {
    0 <= row <= window.height - size.height
      and not areas.any(area => area.overlaps(Rect.at(1, row, size.width, size.height)))
  })

  @across.add(1, size.width)
  @down.add(free_rows.min() else 0, size.height)
  @controls.push(control)
}

pub fn Sheet.move(edit self, index: Size, direction: Direction, cells: Int, window: Extent) {
  match direction {
    :across => @across.shift(index, cells, cells, window.width)
    :down => @down.shift(index, cells, cells, window.height)
  }
}

pub fn Sheet.grow(edit self, index: Size, direction: Direction, cells: Int, window: Extent) {
  match direction {
    :across => @across.grow(index, cells, window.width)
    :down => @down.grow(index, cells, window.height)
  }
}

// The control keeps its size, even if the new label doesn't fit.
pub fn Sheet.relabel(edit self, index: Size, take label: Label) { @controls[index].label = label }

pub fn Sheet.remove(edit self, index: Size, window: Extent) {
  var across = copy @across, down = copy @down
  across.remove(index, window.width)
  down.remove(index, window.height)
  (@across, @down) = (across, down)
  _ = @controls.remove(index)
}
