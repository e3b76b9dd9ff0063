// Sizes and places, counted in character cells from the top left corner.

// A preview and an export hold every cell of a window, so its size needs some limit.
pub const max_cells = 9999

pub type Length = Int where 1 <= it <= max_cells

pub data Extent { width: Length, height: Length }

// A distance that may go in either direction.
pub type Offset = Int where -max_cells <= it <= max_cells

// The cells from `start` up to `end`, which isn't one of them. In a window that's too small, a
// control's end may come before its start.
pub data Interval { start: Int, end: Int }

pub fn Interval.length(self) -> Int { @end - @start }
