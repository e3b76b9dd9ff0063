// Sizes and places, counted in character cells from the top left corner.

// A preview and an export hold every cell of a window, so its size needs some limit.
pub const max_cells = 9999

pub type Length = Int where 1 <= it <= max_cells

pub data Extent { width: Length, height: Length }
