// A Session runs the view with no terminal.

// Returns the text on the screen after these keys are typed.
fn screen_after(keys: Str) -> Text {
  var app = App.new(), session = ui.Session.new((80, 24))
  session.send_keys(keys)
  frame = session.render((edit provider) => with ui.View = edit provider { show(edit app) })
  frame.text()
}

test "the preview stretches and shrinks" {
  expect screen_after("").contains("60×14")
  expect screen_after("]]}+").contains("72×15")
  expect screen_after("\{[--").contains("49×12")
}

test "the preview stops at one cell" {
  expect screen_after("\{".repeat(9) + "-".repeat(20)).contains("┌─┐\n│ │\n└─┘")
}
