// What holds after any sequence of edits.
import ../app { App }
import ../check
import ../control { Kind }
import ../design { Role }
import ../geometry { Extent, Interval }
import ../layout { Border }
import ../model
import ../samples { Few }
import ../saved
import ../view { Run, clear, down, left, right, run_with_links, up }

// Each step is a whole command, since random keys would rarely get through a dialog.
pub type Step =
  | add(Kind)
  | new_page(Role, Few)
  | rename(Few)
  | pin(Border, target: Few, line: Few, gap: i8?)
  | free(Border)
  | move(Border)
  | grow(Border)
  | link(Few)
  | split(Few)
  | key(OneKey)

pub table OneKey | keys: Str {
  select         | "\t"
  delete         | "d"
  hide           | "z"
  unsplit        | "K"
  place_all      | "A"
  next_page      | "."
  delete_page    | "Dy"
  undo           | "u"
  redo           | "U"
  shrink         | "\{--"
  stretch        | "}+"
  show_break     | "c\r"
  walk           | "\r\t\r\r\x7f"
}

fn arrow_keys(border: Border) -> Str { [left, right, up, down][Int(border)] }

pub fn keys_for(step: Step) -> Text {
  match step {
    :add(:piece) => "i\r"
    :add(kind) => "{kind.name[..1]}Label\r"
    :new_page(role, name) => "{if role is :screen { "n" } else { "N" }}Page {name}\r"
    :rename(name) => "R{clear}Page {name}\r"
    :pin(border, target, line, gap) => {
      typed: Text = if gap is some(cells) { "{cells}" } else { "" }
      "p{arrow_keys(border)}{"\t".repeat(target)}{down.repeat(line)}{typed}\r"
    }
    :free(border) => "o{arrow_keys(border)}"
    :move(border) => Text(arrow_keys(border))
    :grow(border) => Text(["w", "W", "h", "H"][Int(border)])
    :link(row) => "g{up.repeat(row)}\r"
    :split(tens) => "L{clear}{10 * (tens + 1)}\r"
    :key(key) => Text(key.keys)
  }
}

// Returns a run with a header on two screens, after these steps. Esc closes what each left open.
fn run_after(steps: [Step]) -> Run {
  var run = run_with_links()
  for step in steps.first_items(30) {
    _ = run.press(keys_for(step))
    _ = run.press("\x1b")
  }

  run
}

test "after any edits, the ruler is up to date and the file would read back" (steps: List<Step>) {
  app = run_after(steps).state.app
  design = app.design.value
  is_screen = design.pages[app.page].role is :screen
  expect app.findings.value
    == if is_screen { check.sweep(design, app.page) } else { check.Findings() }
  expect saved.decode(saved.encode(design)) == design
}

test "after any edits, shrinking and stretching back changes nothing" (steps: List<Step>) {
  var run = run_after(steps)
  before = copy run.state.app
  picture = run.press("")
  (columns, rows) = (before.preview.width - 1, before.preview.height - 1)
  _ = run.press("[".repeat(columns) + "-".repeat(rows))
  expect run.state.app.preview == Extent { width: 1, height: 1 }
  expect run.press("]".repeat(columns) + "+".repeat(rows)) == picture and run.state.app == before
}

test "any edits can all be undone, and made again" (steps: List<Step>) {
  var app = run_after(steps).state.app, count = 0
  design = copy app.design
  while app.undo() { count += 1 }
  expect app.design == App.new().design
  for _ in 0..count { expect app.redo() }
  expect app.design == design
}

// This starts from what's drawn, so it covers the way from a sheet into a piece's place on a
// screen.
test "after any edits, each pinned gap in the scene is exact" (steps: List<Step>) {
  app = run_after(steps).state.app
  placed = app.scene()
  for each in placed {
    for border in Border.all {
      page = app.design.pages[each.page]
      set = page.sheet.layouts[model.layout_number(page, each.bounds)].pin_of(each.index, border)
        else continue
      siblings = placed.filter(other => other.page == each.page and other.bounds == each.bounds)
      target = siblings
          .first_where(other => set.target.control == other.index)
          .map(other => other.area)
        else each.bounds
      Interval { start, end } = target.along(border.direction)
      line = [start, start + (end - start).floor_div(2), end][Int(set.target.line)]
      own = each.area.along(border.direction)
      expect set.gap == if border.side is :start { own.start - line } else { line - own.end }
    }
  }
}
