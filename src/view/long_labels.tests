// How a long label is cut wherever the screen names its control.
import ../control { Label }
import ../model
import ../saved
import ../view {
  Run, left, preview_row, problem_row, right, run_of, screen_after, selection_row, sentence, up,
}
import ./any_edits { Step, keys_for }

// Keys that lead to each line and dialog that names a control, and what each should then show.
fn tour(label: Label, named: Str) -> List<(Text, Text)> {
  [
    ("+nNew\rb{label}\rb{label}\r{up}", "#1 “{named}” collides with #2 “{named}”"),
    ("o", "Free which edge of #2 “{named}”?"),
    ("\x1bp", "Pin which edge of #2 “{named}”?"),
    (left, "Pin left of #2 “{named}” to"),
    ("\t1\r", "left: 1 from right of #1 “{named}”"),
    ("\tp{left}\t\r", "┌▶ left of #1 “{named}”"),
    ("\x1b\r", "“{named}” leads nowhere."),
    ("\r", "“{named}” doesn't lead anywhere yet."),
    ("\x1b\tg{up}\r\r", "“{named}” leads to “New”."),
    ("\x1bc", "Widths"),
    ("\x1b\t", "#1 “{named}”, a button"),
  ]
}

// Returns what's between each pair of quotes that's on one line.
fn quoted_in(screen: Str) -> List<Text> {
  screen.split_text("“").list()[1..].filter_map(rest => {
    (name, some(_)) = rest.cut('\n').0.cut_text("”") else return none
    some(Text(name))
  })
}

test "a sentence as a label leaves room for what's wrong, and for its size and place" {
  var run = Run()
  rows = run.rows("t{sentence}\r")
  expect rows[problem_row] == "#1 “By continuing you agree…” sticks out of the window"
  expect rows[selection_row] == "#1 “By continuing you agree…”, a text, 97×1 at column 1, row 0"
  expect rows[preview_row] == "│ {sentence[..59]}│"
  expect saved.encode(run.state.app.design.value).contains(sentence)
  expect run.press("e").contains("privacy policy") and run.typed() == sentence
}

test "a label is cut only if it's wider than 24 columns, and between characters" {
  (label, named) = each(
    ("a".repeat(24), "a".repeat(24)),
    ("a".repeat(25), "a".repeat(23) + "…"),
    ("日".repeat(12), "日".repeat(12)),
    ("日".repeat(13), "日".repeat(11) + "…"),
  )
  expect screen_after("t{label}\r").contains("#1 “{named}”, a text")
}

test "wherever the screen names a control, a long label is cut, and the design keeps it all" (
  seed: u64,
  steps: List<Step>,
) {
  (label, named) = model.long_label(seed)
  drawn = model.design_from(seed, [label])
  names = drawn.pages.map(page => Text(page.name)) + [named, "New", "Go", "Label"]
  others = steps.first_items(10).flat_map(step => [(keys_for(step), Text()), ("\x1b", Text())])
  var run = run_of(drawn, 0, (200, 24))
  for (keys, expected) in tour(label, named) + others {
    screen = run.press(keys)
    expect screen.contains(expected)
    expect quoted_in(screen).all(name => names.has(name) or name.starts_with("Page "))
  }

  for page in run.state.app.design.pages {
    expect page.sheet.controls.all(
      each => each.kind is :piece or [label, "Go", "Label"].has(each.label)
    )
  }
}
