// The list of keys.

test "the list of keys fits on an ordinary terminal" {
  screen = screen_after("?")
  expect key_list.all(((_, meaning)) => screen.contains(meaning))
  expect dialog_lines(screen).any(line => line.starts_with("A ") and line.ends_with("all layouts"))
}
