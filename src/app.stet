// The state of the editor, and what the designer can do to it. There are no ports here.
import ./geometry { Extent, max_cells }

pub type App {
  // The size of the window that's shown. It's no part of the design.
  pub readonly preview: Extent = Extent { width: 60, height: 14 },
}

pub fn App.new() -> App { App {} }

// Stretches the preview, or shrinks it by negative amounts. It stops at the sizes that a window can
// have.
pub fn App.stretch(edit self, columns: Int, rows: Int) {
  @preview = Extent {
    width: (@preview.width + columns).clamp(1, max_cells),
    height: (@preview.height + rows).clamp(1, max_cells),
  }
}
