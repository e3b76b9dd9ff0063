// The designer's rules, proved of the scenes that she's shown.
part of scene

// **Exact gaps,** measured in the window, however deep in pieces the control is.
pub proof fn gaps_are_exact(design: Design, page: Size, window: Extent) {
  claim if of(design, page, window) returns scene {
    every each in scene {
      every border: Border { has_exact_gap(scene, design, each, border) }
    }
  }

  if of(design, page, window) returns scene {
    prove every at in 0..scene.size {
      every border: Border { has_exact_gap(scene, design, scene[at], border) }
    } by {
      gaps_are_exact_at(scene, design, page, window, at)
    }
  }
}

spec fn has_exact_gap(scene: [Placed], design: Design, each: Placed, border: Border) -> Bool {
  layout = layout_of(each, design) else return false
  span = layout.along(border.direction).spans.get(each.index) else return false
  pin = span.pin(border.side) else return true
  Target { control, line } = pin.target
  target = control else return gap(each.area, border, line, each.bounds) == pin.gap
  any other in scene {
    other.holder == each.holder
      and other.index == target
      and gap(each.area, border, line, other.area) == pin.gap
  }
}

// How far an edge of `area` is from a line of `target`.
spec fn gap(area: Rect, border: Border, line: Line, target: Rect) -> Int {
  (own, other) = (area.along(border.direction), target.along(border.direction))
  at = match line {
    :start => other.start
    :middle => other.start + (other.end - other.start).floor_div(2)
    :end => other.end
  }

  if border.side is :start { own.start - at } else { at - own.end }
}

// **Drawn once.** Any two uses of a piece, on any pages and at any depth, hold the same controls.
// If they're the same size, those lie the same way in both.
pub proof fn uses_are_alike(
  design: Design,
  page: Size,
  window: Extent,
  other_page: Size,
  other_window: Extent,
) {
  claim if of(design, page, window) returns scene {
    if of(design, other_page, other_window) returns other_scene {
      every use in 0..scene.size {
        every other_use in 0..other_scene.size { is_alike(scene, use, other_scene, other_use) }
      }
    }
  }

  if of(design, page, window) returns scene {
    if of(design, other_page, other_window) returns other_scene {
      prove every use in 0..scene.size {
        every other_use in 0..other_scene.size { is_alike(scene, use, other_scene, other_use) }
      } by {
        two_uses(scene, other_scene, design, page, window, other_page, other_window, use, other_use)
      }
    }
  }
}

spec fn is_alike(scene: [Placed], use: Size, other_scene: [Placed], other_use: Size) -> Bool {
  one = scene.get(use) else return false
  other = other_scene.get(other_use) else return false
  if one.control.kind is not :piece or one.control != other.control { return true }

  columns = other.area.across.start - one.area.across.start
  rows = other.area.down.start - one.area.down.start
  every each in scene {
    each.holder != use or any twin in other_scene {
      twin.holder == other_use
        and twin.index == each.index
        and twin.control == each.control
        and if is_shifted(other.area, one.area, columns, rows) {
          is_shifted(twin.area, each.area, columns, rows)
        } else {
          true
        }
    }
  }
}

// A position in a page's scene is the same control at every size. The report relies on that, when
// it gathers a problem's widths under one name.
pub proof fn order_ignores_size(design: Design, page: Size, window: Extent, other_window: Extent) {
  claim if of(design, page, window) returns scene {
    if of(design, page, other_window) returns other {
      scene.size == other.size and agrees(scene, other, scene.size)
    }
  }

  if of(design, page, window) returns scene {
    if of(design, page, other_window) returns other {
      agrees_up_to(scene, other, design, page, window, other_window, scene.size)
      agrees_up_to(other, scene, design, page, other_window, window, other.size)
    }
  }
}

spec fn agrees(scene: [Placed], other: [Placed], count: Int) -> Bool {
  count <= scene.size and count <= other.size and every at in 0..count {
    (one, two) = (scene[at], other[at])
    one.control == two.control
      and one.page == two.page
      and one.index == two.index
      and one.holder == two.holder
      and one.owner == two.owner
  }
}
