import ./model

type Width = Int where 1 <= it <= 60
type Height = Int where 1 <= it <= 12

// Returns each button that Tab stops at, until it comes round again.
fn offered(app: App) -> Set<Size> {
  var walk = Walk {}, found = Set<Size>()
  while walk.focus(app) is some(at) and found.add(at) { walk.move_focus(app, 1) }
  found
}

test "a walk offers just the buttons that the model sees some part of" (
  seed: u64,
  width: Width,
  height: Height,
) {
  design = model.design_from(seed)
  var app = App.new(design)
  app.stretch(width - app.preview.width, height - app.preview.height)
  for page in design.indexes_of(:screen) {
    app.open_page(page)
    expect offered(app) == model.visible_buttons(design, page, app.preview)
  }
}
