// Sizes and places, counted in character cells from the top left corner.

// A preview and an export hold every cell of a window, so its size needs some limit.
pub const max_cells = 9999

pub type Length = Int where 1 <= it <= max_cells

pub type Direction = across | down

pub data Extent { width: Length, height: Length }

pub fn Extent.along(self, direction: Direction) -> Length {
  if direction is :across { @width } else { @height }
}

// A distance that may go in either direction.
pub type Offset = Int where -max_cells <= it <= max_cells

// The cells from `start` up to `end`, which isn't one of them. In a window that's too small, a
// control's end may come before its start.
pub data Interval { start: Int, end: Int }

pub fn Interval.length(self) -> Int { @end - @start }

pub fn Interval.has(self, cell: Int) -> Bool { @start <= cell < @end }

pub fn Interval.overlaps(self, other: Interval) -> Bool {
  claim result == any cell: Int { @start <= cell < @end and other.start <= cell < other.end }

  max(@start, other.start) < min(@end, other.end)
}

pub fn Interval.is_inside(self, outer: Interval) -> Bool {
  outer.start <= @start and @end <= outer.end
}

pub data Rect { across: Interval, down: Interval }

pub fn Rect.at(column: Int, row: Int, width: Int, height: Int) -> Rect {
  Rect {
    across: Interval { start: column, end: column + width },
    down: Interval { start: row, end: row + height },
  }
}

pub fn Rect.along(self, direction: Direction) -> Interval {
  if direction is :across { @across } else { @down }
}

pub fn Rect.width(self) -> Int { @across.length() }

pub fn Rect.height(self) -> Int { @down.length() }

// A key that sorts top left corners by row, and then by column.
pub fn Rect.reading_order(self) -> (Int, Int) { (@down.start, @across.start) }

pub fn Rect.is_empty(self) -> Bool { @across.end <= @across.start or @down.end <= @down.start }

pub fn Rect.overlaps(self, other: Rect) -> Bool {
  @down.overlaps(other.down) and @across.overlaps(other.across)
}

pub fn Rect.is_inside(self, outer: Rect) -> Bool {
  @across.is_inside(outer.across) and @down.is_inside(outer.down)
}

// Returns the parts of this that still show when `cover` is laid over it.
pub fn Rect.without(self, cover: Rect) -> List<Rect> {
  if not @overlaps(cover) { return [self] }

  rows = Interval { start: max(@down.start, cover.down.start), end: min(@down.end, cover.down.end) }
  [
    Rect { ..self, down: Interval { start: @down.start, end: rows.start } },
    Rect { ..self, down: Interval { start: rows.end, end: @down.end } },
    Rect { across: Interval { start: @across.start, end: cover.across.start }, down: rows },
    Rect { across: Interval { start: cover.across.end, end: @across.end }, down: rows },
  ].filter(side => not side.is_empty())
}

pub fn Rect.shifted(self, columns: Int, rows: Int) -> Rect {
  Rect.at(@across.start + columns, @down.start + rows, @width(), @height())
}
