import ./model
import ./samples { Height, Width }

test "a scene has what the model sees, on a screen or a piece" (
  seed: u64,
  width: Width,
  height: Height,
) {
  (design, window) = (model.design_from(seed), Extent { width, height })
  for page in 0..design.pages.size {
    expect of(design, page, window)
        .map(each => (copy each.control, each.area, each.bounds, each.is_hidden))
      == model.seen(design, page, window)
        .map(each => (copy each.control, each.area, each.bounds, each.is_hidden))
  }
}
