fn picture(kind: Kind, label: Label, width: Size, height: Size) -> List<Text> {
  List.filled_by(height, row => Control { kind, label }.picture_row(width, height, row))
}

expect picture(:text, "Hello", 7, 1) == ["Hello  "]
expect picture(:text, "Hello", 4, 1) == ["Hel…"]
expect picture(:button, "Save", 10, 1) == ["[  Save  ]"]
expect picture(:button, "Save", 5, 1) == ["[Sa…]"]
expect picture(:button, "Save", 1, 1) == ["░"]
expect picture(:button, "保存", 8, 3) == ["╭──────╮", "│ 保存 │", "╰──────╯"]
expect picture(:field, "To", 8, 2) == ["To: ____", "________"]
expect picture(:list, "Mail", 11, 3) == ["┌ Mail ───┐", "│ ~~~~~   │", "└─────────┘"]

expect not is_label("") and not is_label("  ") and not is_label("a\nb") and not is_label("\x1b[2J")

test "a picture fills its width, and has the whole label just when it's wide enough" {
  control = Control {
    kind: each(Kind.text, Kind.button, Kind.field, Kind.list),
    label: each("A", "Send", "名前", "Café", "e\u{301}x"),
  }

  width = each(1..12)
  rows = picture(control.kind, control.label, width, each(1..5))
  expect rows.all(row => tui.display_width(row) == width)
  expect rows.any(row => row.contains(control.label)) == (width >= control.needed_width())
}

test "any label is drawn in the control's width" (control: Control, width: u8) {
  expect picture(control.kind, control.label, width, 3).all(row => tui.display_width(row) == width)
}
