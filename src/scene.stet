// A page at one size, with its shared pieces opened out. The preview, the check and the export all
// start from this.
import ./control { Control }
import ./design { Design }
import ./geometry { Extent, Rect }

pub data Placed {
  control: Control,
  area: Rect,
  // The window, or the area of the piece that the control is in.
  bounds: Rect,
  // The control is number `index` of this page.
  page: Size,
  index: Size,
  // The scene's own control that this is, or is inside of.
  owner: Size,
}

// The controls come in the same order at every size, with a piece before what's in it.
pub fn of(design: Design, page: Size, window: Extent) -> List<Placed> {
  var scene = List<Placed>()
  add_page(edit scene, design, page, Rect.at(0, 0, window.width, window.height), none)
  scene
}

fn add_page(edit scene: List<Placed>, design: Design, page: Size, bounds: Rect, holder: Size?) {
  sheet = design.pages[page].sheet
  for index, inner in sheet.arrange_in(bounds.width(), bounds.height()) {
    control = sheet.controls[index]
    area = inner.shifted(bounds.across.start, bounds.down.start)
    owner = holder else index
    scene.push(Placed { control, area, bounds, page, index, owner })
    if control.kind is :piece {
      add_page(edit scene, design, design.index_of(control.label), area, owner)
    }
  }
}
