// The steps that prove the rules in rules.stet.
part of scene

proof fn gaps_are_exact_at(scene: [Placed], design: Design, page: Size, window: Extent, at: Size) {
  require is_scene(scene, design, page, window), at < scene.size
  claim every border: Border { has_exact_gap(scene, design, scene[at], border) }

  has_siblings(scene, design, page, window, at)
}

// The rest of a control's page is there with it, in the same bounds.
proof fn has_siblings(scene: [Placed], design: Design, page: Size, window: Extent, at: Size) {
  require is_scene(scene, design, page, window), at < scene.size
  claim design.pages.get(scene[at].page) is some(own)
    and has_controls(scene, scene[at].holder, own.sheet.controls.size)
  claim every other in scene {
    if other.holder == scene[at].holder {
      other.page == scene[at].page
        and other.bounds == scene[at].bounds
        and is_as_drawn(other, design)
    }
  }
}

proof fn two_uses(
  scene: [Placed],
  other_scene: [Placed],
  design: Design,
  page: Size,
  window: Extent,
  other_page: Size,
  other_window: Extent,
  use: Size,
  other_use: Size,
) {
  require is_scene(scene, design, page, window),
    is_scene(other_scene, design, other_page, other_window)
  require use < scene.size, other_use < other_scene.size
  claim is_alike(scene, use, other_scene, other_use)

  holds_its_piece(scene, design, page, window, use)
  holds_its_piece(other_scene, design, other_page, other_window, other_use)
}

proof fn holds_its_piece(scene: [Placed], design: Design, page: Size, window: Extent, use: Size) {
  require is_scene(scene, design, page, window), use < scene.size
  claim is_filled(scene, use, design)
  claim every each in scene {
    if each.holder == use {
      is_as_drawn(each, design) and is_inside(each, scene[use], design)
    }
  }
}

proof fn agrees_up_to(
  scene: [Placed],
  other: [Placed],
  design: Design,
  page: Size,
  window: Extent,
  other_window: Extent,
  count: Size,
) {
  require is_scene(scene, design, page, window), is_scene(other, design, page, other_window)
  require count <= scene.size
  claim agrees(scene, other, count)

  if count > 0 {
    at = count - 1
    agrees_up_to(scene, other, design, page, window, other_window, at)
    next_is_to_come(scene, other, design, page, window, other_window, at)
    next_is_to_come(other, scene, design, page, other_window, window, at)
  }
}

// If two scenes agree so far, the next control of one is still to come in the other.
proof fn next_is_to_come(
  scene: [Placed],
  other: [Placed],
  design: Design,
  page: Size,
  window: Extent,
  other_window: Extent,
  at: Size,
) {
  require is_scene(scene, design, page, window), is_scene(other, design, page, other_window)
  require at < scene.size, agrees(scene, other, at)
  claim any later in at..other.size {
    other[later].holder == scene[at].holder and other[later].index == scene[at].index
  }

  next = scene[at]
  prove belongs(scene, at, 0, design, page, Rect.at(0, 0, window.width, window.height), none)
  if next.holder is some(use) { prove is_filled(other, use, design) }
}
