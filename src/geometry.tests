import ./model

type Near = Int where -2 <= it <= 6

// The corners may come in either order, as those of a squeezed control do.
data Corners { left: Near, right: Near, top: Near, bottom: Near }

fn Corners.rect(self) -> Rect { Rect.at(@left, @top, @right - @left, @bottom - @top) }

test "what's left of an area has each cell that isn't covered, once" (
  under: Corners,
  over: Corners,
) {
  (area, cover) = (under.rect(), over.rect())
  left = area.without(cover)
  for x in -2..6 {
    for y in -2..6 {
      shows = model.is_in((x, y), area) and not model.is_in((x, y), cover)
      expect left.count(each => model.is_in((x, y), each)) == if shows { 1 } else { 0 }
    }
  }
}
