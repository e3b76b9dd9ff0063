// What a scene has to hold, in terms of the design alone.
part of scene

// Whether these are all the controls of a page and of its pieces, once each and in their places.
pub spec fn is_scene(scene: [Placed], design: Design, page: Size, window: Extent) -> Bool {
  is_opened(scene, 0, design, page, Rect.at(0, 0, window.width, window.height), none)
}

// The same of the part of a scene from `first` on, which is the inside of `holder`.
spec fn is_opened(
  scene: [Placed],
  first: Size,
  design: Design,
  page: Size,
  bounds: Rect,
  holder: Size?,
) -> Bool {
  page < design.pages.size
    and has_controls(scene, holder, design.pages[page].sheet.controls.size)
    and (every at in first..scene.size { belongs(scene, at, first, design, page, bounds, holder) })
    and (every at in first..scene.size { is_filled(scene, at, design) })
    and is_in_order(scene, first)
}

spec fn belongs(
  scene: [Placed],
  at: Int,
  first: Size,
  design: Design,
  page: Size,
  bounds: Rect,
  holder: Size?,
) -> Bool {
  each = scene.get(at) else return false
  is_as_drawn(each, design)
    and has_owner(each, scene)
    and is_hidden_as_drawn(each, scene, design)
    and if each.holder == holder {
      each.page == page and each.bounds == bounds
    } else {
      each.holder is some(use) and first <= use < at and is_inside(each, scene[use], design)
    }
}

// Returns the layout that a control's page has in its bounds.
spec fn layout_of(each: Placed, design: Design) -> Layout? {
  page = try design.pages.get(each.page)
  if not (each.bounds.width() returns _ and each.bounds.height() returns _) { return none }
  page.sheet.layout_in(each.bounds.width(), each.bounds.height())
}

// Whether this is a control of its page, at the place that the page's pins give it in its bounds.
spec fn is_as_drawn(each: Placed, design: Design) -> Bool {
  page = design.pages.get(each.page) else return false
  layout = layout_of(each, design) else return false
  page.sheet.controls.get(each.index) == some(each.control)
    and layout.arrange_in(each.bounds.width(), each.bounds.height()) returns _
    and is_shifted(
      each.area,
      layout.arrange_in(each.bounds.width(), each.bounds.height())[each.index],
      each.bounds.across.start,
      each.bounds.down.start,
    )
}

spec fn is_shifted(area: Rect, from: Rect, columns: Int, rows: Int) -> Bool {
  area.across.start == from.across.start + columns
    and area.across.end == from.across.end + columns
    and area.down.start == from.down.start + rows
    and area.down.end == from.down.end + rows
}

spec fn has_owner(each: Placed, scene: [Placed]) -> Bool {
  use = each.holder else return each.owner == each.index
  use < scene.size and each.owner == scene[use].owner
}

// A control is hidden just if its own layout hides it, or the use that it's in is hidden.
spec fn is_hidden_as_drawn(each: Placed, scene: [Placed], design: Design) -> Bool {
  layout = layout_of(each, design) else return false
  by_layout = layout.is_hidden.get(each.index) else return false
  use = each.holder else return each.is_hidden == by_layout
  use < scene.size and each.is_hidden == (by_layout or scene[use].is_hidden)
}

// Whether a control is from the piece that `use` names, and has that use's area as its window.
spec fn is_inside(each: Placed, use: Placed, design: Design) -> Bool {
  use.control.kind is :piece
    and design.pages.get(each.page) is some(piece)
    and piece.name == use.control.label
    and each.bounds == use.area
}

// If this is a use of a piece, whether all of the piece's controls are in it.
spec fn is_filled(scene: [Placed], at: Size, design: Design) -> Bool {
  use = scene.get(at) else return false
  use.control.kind is not :piece or every piece in design.pages {
    if piece.name == use.control.label { has_controls(scene, at, piece.sheet.controls.size) }
  }
}

spec fn has_controls(scene: [Placed], holder: Size?, count: Int) -> Bool {
  every index in 0..count {
    any each in scene { each.holder == holder and each.index == index }
  }
}

// Between a control and its holder come only the controls before it there, and what's in those. So
// none comes twice.
spec fn is_in_order(scene: [Placed], first: Size) -> Bool {
  every later in first..scene.size {
    every earlier in first..later {
      (one, other) = (scene[earlier], scene[later])
      if start_of(other.holder) <= earlier {
        start_of(one.holder) > start_of(other.holder)
          or one.holder == other.holder and one.index < other.index
      }
    }
  }
}

// The position at which the inside of a piece begins, or that of the whole page.
spec fn start_of(holder: Size?) -> Int {
  if holder is some(use) { use + 1 } else { 0 }
}
