// The dialogs that pin and free an edge.
part of view

// Returns the edge whose arrow was pressed.
fn ask_border(edit state: State, title: Str) -> Border? {
  var chosen: Border? = none
  dialog_box(edit state, title, "", (edit _) => {
    ui.label("← left   → right   ↑ top   ↓ bottom")
    for arrow in Arrow.all {
      if ui.is_pressed(arrow.key) { chosen = arrow.border }
    }
  })

  chosen
}

fn edge_to_pin_dialog(edit state: State, index: Size) {
  name = wording.control_name(state.app.sheet(), index)
  border = ask_border(edit state, "Pin which edge of {name}?") else return

  // The list opens at the pin that's there, so that it's quick to give it another gap.
  current = state.app.layout().pin_of(index, border)?.target
  choice =
    state.app.sheet().targets(index, border).find_where(target => current == some(target)) else 0
  state.open(:pin_target(index, border), choice: choice)
}

fn edge_to_free_dialog(edit state: State, index: Size) {
  name = wording.control_name(state.app.sheet(), index)
  border = ask_border(edit state, "Free which edge of {name}?") else return
  state.dialog = none
  state.app.unpin(border)
}

fn pin_target_dialog(edit state: State, index: Size, border: Border) {
  sheet = copy state.app.sheet()
  targets = sheet.targets(index, border)
  title = "Pin {border.name} of {wording.control_name(sheet, index)} to"
  var is_answered = false
  dialog_box(edit state, title, "↑↓ choose  Tab next control  Enter pin", (edit inner) => {
    inner.choice = target_list(sheet, border, targets, inner.choice)
    ui.separator()
    ui.row(gap: 1, () => {
      ui.label("Gap:")
      placeholder = gap_hint(inner.app, index, border, targets[inner.choice])
      is_answered = ui.text_input("gap", edit inner.typed, placeholder: placeholder)
    })
  })

  if is_answered { pin_as_typed(edit state, border, targets[state.choice]) }
}

// Returns the row that's chosen. The focus stays on the gap, so that it can be typed at any time.
fn target_list(sheet: Sheet, border: Border, targets: [Target], choice: Size) -> Size {
  lines = axis.Line.all.size
  if ui.is_pressed(:tab) { return (choice + lines).floor_mod(targets.size) }
  if ui.is_pressed(:tab, mods: :shift) { return (choice - lines).floor_mod(targets.size) }
  ui.list("targets", targets.size, choice, takes_focus: false, height: :at_most(9), row => {
    ui.label(wording.target_name(sheet, border.direction, targets[row]))
  })
}

fn gap_hint(app: App, index: Size, border: Border, target: Target) -> Text {
  gap = app.layout().gap_to(index, border, target, app.preview) catch _ { return "type one" }
  "{gap}, as it is now (or type another)"
}

fn pin_as_typed(edit state: State, border: Border, target: Target) {
  var gap: Offset? = none
  if not state.typed.is_blank() {
    number = state.typed.trim().to_int() else return state.notice.add("Type a whole number.")
    gap = Offset.of(number) else fail axis.OutOfRange {}
  }

  state.app.pin(border, target, gap)
  state.dialog = none
}

fn loop_dialog(edit state: State, found: Loop) {
  sheet = state.app.sheet()
  lines = wording.loop_lines(sheet, found)
  other_name = if found.other_layout is some(at) { wording.layout_name(sheet, at) } else { none }
  tell(edit state, "Refused", () => {
    ui.text("{found}", style: warning)
    if other_name is some(name) { ui.text("In the layout {name}:") }
    for line in lines { ui.text(line) }
  })
}
