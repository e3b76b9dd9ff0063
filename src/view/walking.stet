// Giving buttons somewhere to lead, and following them.
part of view

fn State.open_link(edit self) {
  control = @app.sheet().controls[@app.selection()]
  if control.kind is not :button { fail design.Flaw.link_without_button }
  @open(:link, choice: destinations(@app).find_where(each => each == control.goes_to) else 0)
}

fn destinations(app: App) -> List<Label?> {
  app.design.indexes_of(:screen).map(page => some(copy app.design.pages[page].name)) + [none]
}

fn link_dialog(edit state: State) {
  screens = destinations(state.app)
  row = choose(
    edit state,
    "The button leads to",
    screens.map(screen => Text(screen else "(nowhere)")),
  ) else return
  state.app.link(screens[row])
  state.dialog = none
}

fn walking_keys(edit state: State) {
  edit walk = state.walk else return
  if ui.is_pressed(:tab) { walk.move_focus(state.app, 1) }
  if ui.is_pressed(:tab, mods: :shift) { walk.move_focus(state.app, -1) }
  for arrow in Arrow.all {
    if ui.is_pressed(arrow.key) { walk.move_focus(state.app, arrow.step) }
  }

  if ui.is_pressed(:enter) or pressed(' ') { walk.press(edit state.app) }
  if ui.is_pressed(:backspace) { walk.go_back(edit state.app) }
  if ui.is_pressed(:escape) { state.walk = none }
}

// This takes the inspector's rows, so that the preview keeps its place.
fn walk_summary(app: App, walk: Walk) {
  ui.column(height: :fixed(3), () => {
    ui.label("Walking: {walk.route(app).last_items(5).join(" → ")}", style: Style { bold: true })
    at = walk.focus(app) else return ui.label("There's no button to press.", style: muted)
    button = app.scene()[at].control
    name = wording.quoted(button.label)
    ui.label(
      if button.goes_to is some(screen) {
        "{name} leads to “{screen}”."
      } else {
        "{name} leads nowhere."
      }
    )
  })
}
