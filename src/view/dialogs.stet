// The questions that a key can lead to.
part of view

type Dialog =
  | new_control(Kind)
  | label
  | link
  | piece_to_use
  | new_page(Role)
  | page_name
  | page_to_delete
  | edge_to_pin(control: Size)
  | edge_to_free(control: Size)
  | pin_target(control: Size, Border)
  | refused_loop(Loop)
  | split
  | help
  | range
  | report(Frozen<List<report.Entry>>)

fn State.open(edit self, take dialog: Dialog, typed: Str = "", choice: Size = 0) {
  @dialog = dialog
  @typed = typed
  @choice = choice
}

fn show_dialog(edit state: State, dialog: Dialog) {
  match dialog {
    :new_control(kind) => new_control_dialog(edit state, kind)
    :label => label_dialog(edit state, "Label", (edit app, label) => app.relabel(label))
    :link => link_dialog(edit state)
    :piece_to_use => piece_dialog(edit state)
    :new_page(role) => new_page_dialog(edit state, role)
    :page_name => label_dialog(edit state, "Name", (edit app, name) => app.rename_page(name))
    :page_to_delete => delete_dialog(edit state)
    :edge_to_pin(index) => edge_to_pin_dialog(edit state, index)
    :edge_to_free(index) => edge_to_free_dialog(edit state, index)
    :pin_target(index, border) => pin_target_dialog(edit state, index, border)
    :refused_loop(found) => loop_dialog(edit state, found)
    :split => split_dialog(edit state)
    :help => help_dialog(edit state)
    :range => range_dialog(edit state)
    :report(entries) => report_dialog(edit state, entries)
  }
}

const dialog_width = 72

// Draws a dialog that Esc closes. `keys` says how to answer it.
fn dialog_box(edit state: State, title: Str, keys: Str, children: fn(edit State)) {
  ui.dialog(title, title, width: :fixed(dialog_width), () => {
    children(edit state)
    dialog_foot(edit state, keys)
  })
}

fn dialog_foot(edit state: State, keys: Str) {
  if not state.notice.is_empty() { ui.text(state.notice, style: warning) }
  ui.label("{keys}  Esc close".trim(), style: muted)
  if ui.is_pressed(:escape) { state.dialog = none }
}

// Returns true when Enter is pressed. The answer is in `state.typed`.
fn ask(edit state: State, title: Str) -> Bool {
  var is_answered = false
  dialog_box(edit state, title, "Enter done  Ctrl-U clear", (edit inner) => {
    is_answered = ui.text_input("answer", edit inner.typed)
  })

  is_answered
}

// Asks for a label, applies it and closes. The dialog stays open if that's refused.
fn label_dialog<E>(edit state: State, title: Str, apply: fn(edit App, Label) fails E) {
  if not ask(edit state, title) { return }
  label = Label.of(state.typed.trim()) else {
    state.notice = "Type one line of text."
    return
  }

  apply(edit state.app, label)
  state.dialog = none
}

fn new_control_dialog(edit state: State, kind: Kind) {
  title = "Label of the new {kind.name}"
  label_dialog(edit state, title, (edit app, label) => app.add_control(kind, label))
}

fn new_page_dialog(edit state: State, role: Role) {
  title = "Name of the new {role.name}"
  label_dialog(edit state, title, (edit app, name) => app.add_page(name, role))
}

// Returns the row at which Enter was pressed.
fn choose(edit state: State, title: Str, rows: [Text]) -> Size? {
  var chosen: Size? = none
  dialog_box(edit state, title, "↑↓ choose  Enter done", (edit inner) => {
    inner.choice =
      ui.list("rows", rows.size, inner.choice, height: :at_most(12), row => ui.text(rows[row]))
    if ui.is_pressed(:enter) and not rows.is_empty() { chosen = inner.choice }
  })

  chosen
}

// Draws a dialog that only has something to say. If that's too tall, it scrolls above the keys.
fn tell(edit state: State, title: Str, children: fn()) {
  ui.dialog(title, title, width: :fixed(dialog_width), () => {
    is_cut_off = scroll_area(children)
    dialog_foot(edit state, if is_cut_off { "↑↓ PgUp PgDn scroll" } else { "" })
    if ui.is_pressed(:enter) { state.dialog = none }
  })
}

// Returns true if the children need more rows than there's room for.
fn scroll_area(children: fn()) -> Bool {
  var is_cut_off = false
  ui.with_size(height: :fit, (_, room) => ui.scroll("message", height: :fit, () => {
    ui.with_size(height: :fit, (_, needed) => {
      is_cut_off = needed > room
      children()
    })
  }))

  is_cut_off
}

// A key that arrives in parts can end in a D, so this takes every key itself, and only y is a yes.
fn delete_dialog(edit state: State) {
  name = copy state.app.design.pages[state.app.page].name
  var is_yes = false
  ui.dialog("delete", "Delete this page", width: :fixed(dialog_width), () => {
    ui.text("Delete “{name}”?")
    ui.label("y delete it  Any other key keeps it", style: muted)
    ui.on_event(event => {
      state.dialog = none
      is_yes = event is :key(:char('y'), :plain)
      event is not :key(:char('c'), :ctrl)  // That goes on, and ends the run.
    })
  })

  if is_yes {
    state.app.remove_page()
    state.notice = "Deleted “{name}”. Press u to bring it back."
  }
}

fn piece_dialog(edit state: State) {
  pieces = state.app.design.indexes_of(:piece)
  if pieces.is_empty() {
    return tell(
      edit state,
      "No shared pieces",
      () => ui.text("Close this, and press N to draw one."),
    )
  }

  names = pieces.map(index => Text(state.app.design.pages[index].name))
  row = choose(edit state, "Use a shared piece", names) else return
  state.app.add_piece(pieces[row])
  state.dialog = none
}
