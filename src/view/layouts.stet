// Splitting a page's layouts, removing them, hiding a control in one or placing it in all, and
// saying which is shown.
part of view

const layout_style = Style { color: :cyan, bold: true }

// This shares a row with the tabs, where no size of the preview and no message can push it away.
fn layout_tag(app: App) {
  name = wording.layout_name(app.sheet(), app.sheet().position_at(app.preview.width)) else return
  tag = " layout {name}"
  ui.label(tag, style: layout_style, width: :fixed(tag.size))
}

fn layout_keys(edit state: State) {
  if pressed('z') { state.app.toggle_hidden() }
  if pressed('L') { state.open(:split, "{state.app.preview.width}") }
  if pressed('K') {
    state.app.remove_layout()
    state.notice = "Removed that layout. Press u to bring it back."
  }

  if pressed('A') { state.place_everywhere() }
}

fn State.place_everywhere(edit self) {
  @app.place_everywhere()
  @notice = "It's now placed the same in all {@app.sheet().layouts.size.with_commas()} layouts."
}

fn split_dialog(edit state: State) {
  if not ask(edit state, "Split into one layout up to this width, and one above it") { return }
  last = parse_split(state.typed)
    else return state.notice.add("Type a width from 1 to {(max_cells - 1).with_commas()}.")

  state.app.split(last)
  state.dialog = none
}

fn parse_split(text: Str) -> Split? { Split.of(try text.trim().to_int()) }
