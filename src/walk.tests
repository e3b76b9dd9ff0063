import ./app { app_at }
import ./geometry { Extent }
import ./model
import ./samples { Height, Width }

// Returns each button that Tab stops at, until it comes round again.
fn offered(app: App) -> Set<Size> {
  var walk = Walk {}, found = Set<Size>()
  while walk.focus(app) is some(at) and found.add(at) { walk.move_focus(app, 1) }
  found
}

test "a walk offers just the buttons that the model sees some part of" (
  seed: u64,
  width: Width,
  height: Height,
) {
  design = model.design_from(seed)
  for page in design.indexes_of(:screen) {
    app = app_at(design, page, Extent { width, height })
    expect offered(app) == model.visible_buttons(design, page, app.preview)
  }
}
