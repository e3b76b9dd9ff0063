import ./model

type Width = Int where 1 <= it <= 60
type Height = Int where 1 <= it <= 12

// The claims of `App.pin` allow any gap when none is typed.
test "a pin with no gap typed moves nothing in the preview" (
  seed: u64,
  width: Width,
  height: Height,
  border: Border,
) {
  (design, window) = (model.design_from(seed), Extent { width, height })
  for page in 0..design.pages.size {
    // Each page starts afresh, since a piece's new pins may well move things in a use of it.
    var app = App.new(design)
    app.stretch(width - app.preview.width, height - app.preview.height)
    app.open_page(page)
    for index in 0..app.sheet().controls.size {
      app.select_next(1)
      for target in app.sheet().targets(index, border) {
        app.pin(border, target, none) catch Loop(_) {}
        expect model.seen(app.design.value, page, window) == model.seen(design, page, window)
      }
    }
  }
}
