// What the screen shows, and what each key does.
import extra/term_ui as ui
import extra/tui { Style }
import ./app { App }
import ./paint

// This runs again after every key or timer, so change the state only inside a handler, such as
// `if ui.is_pressed(…)` or `if ui.every(…)`.
pub fn show(edit app: App) {
  ui.label("{app.preview.width}×{app.preview.height}")
  ui.canvas((edit frame) => {
    paint.box(edit frame, 0, 0, app.preview.width + 2, app.preview.height + 2, Style { dim: true })
  })

  stretch_keys(edit app)
  if ui.is_pressed(:char('q'), help: "quit") { ui.quit() }
  ui.key_help()
}

fn stretch_keys(edit app: App) {
  if ui.is_pressed(:char('[')) { app.stretch(-1, 0) }
  if ui.is_pressed(:char(']')) { app.stretch(1, 0) }
  if ui.is_pressed(:char('{')) { app.stretch(-10, 0) }
  if ui.is_pressed(:char('}')) { app.stretch(10, 0) }
  if ui.is_pressed(:char('-')) { app.stretch(0, -1) }
  if ui.is_pressed(:char('+')) or ui.is_pressed(:char('=')) { app.stretch(0, 1) }
}
