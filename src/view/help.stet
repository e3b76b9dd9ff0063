// The list of keys.
part of view

// With another row, the list would cover the layout's name on a terminal of 24 rows.
const key_list: List<(Text, Text)> = [
  ("b f l t", "add a button, a field, a list or some text"),
  ("Tab  Shift-Tab", "select the next control, or the previous one"),
  ("arrows", "move it"),
  ("w W  h H", "narrower, wider; shorter, taller (or Shift-arrows)"),
  ("p  o", "pin one of its edges; free one"),
  ("e  d", "edit its label, or open its piece; delete it"),
  ("g", "choose the screen that a button goes to"),
  ("L  K", "split the layout at a width; remove this layout"),
  ("z", "hide the control in this layout, or show it again"),
  ("A", "give it this place, size and pins in all layouts"),
  ("n  N  i", "start a new screen; a shared piece; insert a piece"),
  (", .  R  D", "previous, next page; rename it; delete it"),
  ("[ ]  \{ }  - +", "stretch the preview: by 1; by 10; in height"),
  ("< >  ^ v", "scroll a preview that doesn't fit"),
  ("r  c", "set the range of widths; check every screen"),
  ("Enter", "walk through the screens as a user would"),
  ("x", "export the screens as text"),
  ("u  U", "undo; redo"),
  ("q", "quit (the design is saved as it changes)"),
]

fn help_dialog(edit state: State) {
  tell(edit state, "Keys", () => {
    for (keys, meaning) in key_list {
      ui.row(() => {
        ui.label(keys, style: Style { bold: true }, width: :fixed(16))
        ui.label(meaning)
      })
    }
  })
}

// Returns the keys that are most likely to be wanted next.
fn hint(state: State) -> Str {
  if state.walk is not none {
    return "Tab next button  Enter press  Backspace back  [ ] stretch  Esc edit"
  }

  if state.app.selected is none {
    return "? keys  b f l t add  Tab select  [ ] stretch  c check  Enter walk  q quit"
  }

  "? keys  arrows move  w W h H size  p pin  o free  e label  [ ] stretch  u undo"
}
