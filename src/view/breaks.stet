// Shows where the design breaks: a ruler, a line about the preview, and the full report.
part of view

const sound = Style { color: :green }
const broken = Style { color: :red }

// Draws the range of widths, with those that break in red and the preview's as a dot. Where two
// layouts meet there's a bar, which has a cell of its own so that it conceals no mark.
fn ruler_line(app: App) {
  if app.design.pages[app.page].role is :piece {
    return ui.label("A shared piece is checked on each screen that uses it.", style: muted)
  }

  range = app.design.range
  (before, after) = ("{range.narrowest} ", " {range.widest} wide, {range.height} high")
  splits = app.sheet().splits.filter(last => range.narrowest <= last < range.widest)
  ui.canvas(height: :fixed(1), (edit frame) => {
    room = max(frame.columns - before.size - after.size, 0)

    // A mark has at most one bar after it, so the marks keep at least half of the room.
    marks = ruler.marks(range, app.findings.value, room - min(splits.size, room / 2))
    frame.put(0, 0, before, muted)
    var column = before.size
    for mark in marks {
      is_shown = mark.widths.has(app.preview.width)
      glyph = if is_shown { "●" } else if mark.is_broken { "×" } else { "─" }
      frame.put(column, 0, glyph, if mark.is_broken { broken } else { sound })
      column += 1
      if splits.any(last => mark.widths.has(last)) {
        frame.put(column, 0, "│", layout_style)
        column += 1
      }
    }

    frame.put(column, 0, after, muted)
  })
}

// Names a problem at the preview's size, and the selected control's if it has one.
fn problem_line(app: App) {
  placed = app.scene()
  problems = check.problems(placed)
  own = problems.first_where(each => each.controls().any(at => app.selected == placed[at].owner))
  first = own else problems.first()
  shown = first else return ui.label("Nothing breaks at this size.", style: sound)
  more: Text = if problems.size > 1 { " (and {problems.size - 1} more)" } else { "" }
  ui.label("{wording.problem_text(app.design.value, placed, shown)}{more}", style: broken)
}

// A list can't scroll within a row, so a row has to be short enough to be seen whole.
const max_runs_in_row = 20

fn State.open_report(edit self) {
  rows = report.in_parts(report.of_design(@app.design.value), max_runs_in_row)
  @open(:report(Frozen.of(rows)))
}

fn report_dialog(edit state: State, entries: [report.Entry]) {
  range = state.app.design.range
  title = "Widths {range.narrowest} to {range.widest}, at height {range.height}"
  if entries.is_empty() {
    return tell(edit state, title, () => ui.text("No screen breaks at any of them.", style: sound))
  }

  rows = entries.map(entry => "{state.app.design.pages[entry.page].name}: {entry.text()}")
  row = choose(edit state, title, rows) else return
  state.app.look_at(entries[row].page, entries[row].width, entries[row].control)
  state.dialog = none
}

fn State.open_range(edit self) {
  range = @app.design.range
  @open(:range, "{range.narrowest} {range.widest} {range.height}")
}

fn range_dialog(edit state: State) {
  if not ask(edit state, "Narrowest width, widest width, and height") { return }
  range = parse_range(state.typed)
    else return state.notice.add("Type three numbers from 1 to {max_cells}, as in 30 100 14.")

  state.app.set_range(range)
  state.dialog = none
}

// The widths may come in either order.
fn parse_range(text: Str) -> Range? {
  [first, second, height] = text.words().map(word => Length.of(try word.to_int())) else return none
  (one, other) = (try first, try second)
  Range { narrowest: min(one, other), widest: max(one, other), height: try height }
}
