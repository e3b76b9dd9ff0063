// The question that D asks, and what counts as a yes.
import ../samples { example_design }
import ../view { dialog_lines, run_of, screen_after, shift_tab }

type Ascii = u8 where it < 128

// What a terminal may send. `in_parts` is a key's code with a pause after each of its bytes, and
// `paste` is one character. There are few keys that matter, so they have a case of their own.
type Input = byte(Ascii) | command(Command) | whole(Code) | in_parts(Code) | paste(Ascii)

table Command | keys: Str {
  delete      | "D"
  yes         | "y"
  enter       | "\r"
  escape      | "\x1b"
  next_page   | "."
}

table Code   | bytes: Str {
  left       | "\x1b[D"
  other_left | "\x1bOD"
  shift_left | "\x1b[1;2D"
  up         | "\x1b[A"
  delete     | "\x1b[3~"
  page_down  | "\x1b[6~"
  f4         | "\x1bOS"
}

// Returns the bytes, in the batches in which they arrive.
fn arrivals(input: Input) -> List<Text> {
  match input {
    :byte(byte) => ["{Char(byte)}"]
    :command(command) => [Text(command.keys)]
    :whole(code) => [Text(code.bytes)]
    :in_parts(code) => code.bytes.char_list().map(char => "{char}")
    :paste(byte) => ["\x1b[200~{Char(byte)}\x1b[201~"]
  }
}

test "D asks about the open page, Enter keeps it, y deletes it, and one u brings it back" {
  mail = example_design()
  var run = run_of(mail, 1)
  expect dialog_lines(run.press("D"))
    == ["Delete “Compose”?", "y delete it  Any other key keeps it"]
  expect dialog_lines(run.press("\r")).is_empty() and not run.is_walking()
  expect run.press("u").contains("There's nothing to undo.")

  _ = run.press("Dy")
  expect run.page_names() == ["Inbox", "Settings", "Header"]
  _ = run.press("u")
  expect run.state.app.design.value == mail
}

test "deleting a page says how to get it back" {
  expect screen_after("nOther\rDy").contains("Deleted “Other”. Press u to bring it back.")
}

test "a page that can't be deleted is refused with no question" {
  var run = run_of(example_design(), 3)
  screen = run.press("D")
  expect screen.contains("“Inbox” needs the shared piece “Header”.")
  expect dialog_lines(screen).is_empty() and dialog_lines(screen_after("D")).is_empty()
}

test "whatever arrives, a page only goes by y to a question that names it" (inputs: List<Input>) {
  var run = run_of(example_design(), 0), screen = run.press("")
  for keys in inputs.first_items(40).flat_map(arrivals) {
    (before, shown) = (run.page_names(), copy screen)
    screen = run.press(keys)

    // Undo and redo only go back to where the designer has already been.
    if run.page_names().size >= before.size or keys is "u" | "U" { continue }
    [gone] = before.filter(name => not run.page_names().has(name)) else panic("several pages went")
    expect keys == "y" and dialog_lines(shown).join(" ").contains("Delete “{gone}”?")
  }
}

test "any other key closes the question, and does nothing else" {
  keys = each(
    List.filled_by(128, byte => "{Char(u8(byte))}").filter(key => key != "y" and key != "\x03")
      + Code.all.map(code => Text(code.bytes))
      + [shift_tab, "é", "\x1b[E", "\x1b[29~", "\x1b[200~y\x1b[201~"]
  )
  var run = run_of(example_design(), 1)
  screen = run.press("\t")
  before = copy run.state
  _ = run.press("D")
  expect run.press(keys) == screen and run.state == before and not run.session.has_quit()
}
