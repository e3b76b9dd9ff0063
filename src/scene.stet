// A page at one size, with its shared pieces opened out. The preview, the check and the export all
// start from this.
part scene/meaning, scene/rules, scene/lemmas

import ./axis { Line, Target }
import ./control { Control }
import ./design { Design }
import ./geometry { Extent, Rect }
import ./layout { Border, Layout }

pub data Placed {
  control: Control,
  area: Rect,
  // The window, or the area of the piece that the control is in.
  bounds: Rect,
  // The control is number `index` of this page.
  page: Size,
  index: Size,
  // The position in the scene of the piece that it's directly in.
  holder: Size?,
  // The scene's own control that this is, or is inside of.
  owner: Size,
  // Whether its layout hides it, or it's inside a use that's hidden.
  is_hidden: Bool,
}

// A piece has no ink of its own, and a hidden control has none at all.
pub fn Placed.is_drawn(self) -> Bool { @control.kind is not :piece and not @is_hidden }

pub fn positions(scene: [Placed]) -> List<Size> { List.filled_by(scene.size, at => Size(at)) }

// The controls come in the same order at every size, with a piece before what's in it. Those that
// are hidden are there too.
pub fn of(design: Design, page: Size, window: Extent) -> List<Placed> {
  claim is_scene(result, design, page, window)

  var scene = List<Placed>()
  add_page(edit scene, design, page, Rect.at(0, 0, window.width, window.height), none)
  scene
}

fn add_page(edit scene: List<Placed>, design: Design, page: Size, bounds: Rect, holder: Size?) {
  proved require start_of(holder) == scene.size
  claim (old scene).is_prefix_of(scene)
  claim is_opened(scene, (old scene).size, design, page, bounds, holder)

  spec first = scene.size
  sheet = design.pages[page].sheet
  layout = sheet.layout_in(bounds.width(), bounds.height())
  for index, inner in layout.arrange_in(bounds.width(), bounds.height()) {
    // Each of the page's controls so far is in the scene.
    invariant has_controls(scene, holder, index)
    invariant every at in first..scene.size {
      belongs(scene, at, first, design, page, bounds, holder)
    }

    invariant every at in first..scene.size { is_filled(scene, at, design) }
    invariant every at in first..scene.size {
      if scene[at].holder == holder { scene[at].index < index }
    }

    invariant is_in_order(scene, first)

    control = sheet.controls[index]
    area = inner.shifted(bounds.across.start, bounds.down.start)
    owner = if holder is some(use) { scene[use].owner } else { index }
    is_hidden = layout.is_hidden[index] or holder is some(use) and scene[use].is_hidden
    scene.push(Placed { control, area, bounds, page, index, holder, owner, is_hidden })
    if control.kind is :piece {
      add_page(edit scene, design, design.index_of(control.label), area, scene.size - 1)
    }
  }
}
