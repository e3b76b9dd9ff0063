// The preview: what it shows, and how it stretches and scrolls.
import ../model
import ../samples { example_design }

type Shrink = Int where 0 <= it <= 20

test "the preview stretches and shrinks" {
  expect screen_after("").contains("60×14")
  expect screen_after("]]}+").contains("72×15")
  expect screen_after("\{[--").contains("49×12")
}

test "= makes the preview taller, as + does" {
  var run = run_of(example_design(), 0)
  expect run.press("=").contains(" 60×15 ")
}

test "the preview stops at one cell" {
  expect screen_after("\{".repeat(9) + "-".repeat(20)).contains("┌─┐\n│ │\n└─┘")
}

test "a preview that's larger than the terminal scrolls" {
  var run = Run((30, 10))
  expect not run.press("tHello\r").contains("┐")
  expect run.press(">>>>>>").contains("┐")
  expect run.press("vvvv").contains("┘")
  expect run.press("\t").contains("Hello")
}

test "stretching leaves the preview where it was scrolled to" {
  var run = Run((30, 10))
  _ = run.press("tHello\r>")
  expect not run.press(each("[", "]", "\{", "}", "-", "+", "=")).contains("│ Hello")
  expect run.press("\t").contains("│ Hello")
}

test "it can be drawn on a tiny terminal" {
  var run = Run((each(0..4), each(0..5)))
  _ = run.press("lMail\r>v")
  _ = run.press("b")
  expect run.state.app.sheet().controls.size == 1
}

test "the preview and the line below it show what the model sees" (seed: u64, shrink: Shrink) {
  drawn = model.design_from(seed)
  for page in 0..drawn.pages.size {
    var run = run_of(drawn, page, (200, 24))  // The longest break fits on its line.
    rows = run.rows("[".repeat(shrink))
    window = run.state.app.preview
    expect rows[preview_row..][..window.height] == model.picture(drawn, page, window)

    breaks = model.breaks_at(drawn, page, window)
    (said, more) = rows[problem_row].cut_text(" (and ")
    if breaks.is_empty() {
      expect said == "Nothing breaks at this size."
    } else {
      expect breaks.has(Text(said)) and (more else "0 more)") == "{breaks.size - 1} more)"
    }
  }
}
