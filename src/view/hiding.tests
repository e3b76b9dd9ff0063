// Hiding a control in one layout, with z.
import extra/term_ui as ui
import ../model
import ../view {
  Run, left, preview_row, run_of, run_with_header, screen_after, selection_row, split, stacked_mail,
  up,
}

// Goes on from `stacked_mail`, and hides Folders on Inbox up to 35.
fn mail_without_folders() -> Run {
  var run = stacked_mail()
  _ = run.press(",{split(35)}")
  _ = run.select(4)
  _ = run.press("z")
  kept = run.select(5)
  expect kept.contains("at column 16") and not kept.contains("┌ Folders")
  expect run.breaks().has("Inbox: at 30–35, #5 “Unread messages” has its label clipped")
  expect run.press("p{left}{up.repeat(12)}1\r").contains("33×10 at column 1, row 4")
  run
}

test "a hidden control keeps its place, and is hidden in only one layout" {
  var run = mail_without_folders()
  expect not run.breaks().any(line => line.contains("Unread messages"))
  wide = run.press("]")
  expect wide.contains("┌ Folders") and wide.contains("19×10 at column 16, row 4")
}

test "a control that's hidden in a piece has no breaks, and isn't offered in a walk" {
  var run = mail_without_folders()
  _ = run.press(",{split(34)}\t\t\tz")
  expect run.breaks() == ["Settings: at 30–34, #3 “Reply address” has its label clipped"]

  offered = [".\r", "\t", "\t", "]", "\t", "\t"].map(keys => ui.highlighted_text(run.frame(keys)))
  expect offered.map(text => Text(text.trim()))
    == ["[ Settings ]", "[ Compose ]", "[ Settings ]", "[ Settings ]", "[ Compose ]", "[ Inbox ]"]

  // The second use is 34 wide.
  _ = run.press("\x1bnNew\r")
  _ = run.at_width(60)
  rows = run.rows("i\ri\r{"w".repeat(26)}")
  expect rows[preview_row].contains("[ Inbox ]") and rows[preview_row].contains("[ Settings ]")
  expect not rows[preview_row + 1].contains("Inbox")
    and rows[preview_row + 1].contains("[ Settings ]")
}

test "a selected control that's hidden is marked, covers nothing, and can be shown again" {
  var run = Run()
  hidden = run.frame("tHi\rbSave\r{up}z")
  expect hidden.text().contains("#2 “Save”, a button, 8×1 at column 1, row 0, hidden")
  expect hidden.text().contains("│ Hi······ ") and ui.highlighted_text(hidden).trim() == "Hi······"
  expect hidden.text().contains("Nothing breaks")
  expect not run.press("\t").contains("·")
  shown = run.press("\tz")
  expect shown.contains("│ [ Save ]") and not shown.contains("hidden")
  expect run.press("u").contains(", hidden")
  expect screen_after("z").contains("Select a control first")
}

test "a hidden use hides all that's in it, even when it's selected" {
  var run = run_with_header()
  expect run.press("z").contains("│{"·".repeat(20)}│")
  expect run.press("\r").contains("There's no button to press.")
}

test "selecting a hidden control leaves the picture as the model sees it" (seed: u64) {
  drawn = model.design_from(seed, ["Go"])
  for page in 0..drawn.pages.size {
    var run = run_of(drawn, page)
    window = run.state.app.preview
    for each in model.seen(drawn, page, window).filter(each => each.depth == 0) {
      rows = run.rows("\t")
      expect rows[selection_row].contains(", hidden") == each.is_hidden
      if not each.is_hidden { continue }
      expect rows[preview_row..][..window.height].map(
        line => line.replace("·", " ").replace("┄", " ").replace("┆", " ")
      ) == model.picture(drawn, page, window)
    }
  }
}
