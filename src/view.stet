// What the screen shows, and what each key does.
part view/stage, view/inspector, view/dialogs, view/pins, view/layouts, view/breaks
part view/walking, view/help

import extra/term_ui as ui
import extra/tui { Frame, Style }
import ./app { App }
import ./axis { Target }
import ./check
import ./control { Kind, Label }
import ./design { Range, Role }
import ./geometry { Extent, Interval, Length, Offset, Rect, max_cells }
import ./layout { Border, Layout, Loop }
import ./paint
import ./report
import ./ruler
import ./scene { Placed }
import ./sheet { Sheet, Split }
import ./walk { Walk }
import ./wording

pub type State {
  pub app: App,
  // While there's a walk, the keys press buttons and don't edit.
  walk: Walk? = none,
  dialog: Dialog? = none,
  // What has been typed in the dialog.
  typed: Text = "",
  // The highlighted row of the dialog's list.
  choice: Size = 0,
  // A message that stays until the next key.
  pub notice: Text = "",
  // A warning that stays for as long as the design can't be saved.
  pub alarm: Text = "",
  // The preview's first visible column and row, if it was scrolled away from the selection.
  scroll: (Int, Int)? = none,
}

table Arrow | key: tui.Key | letter: Char | border: Border | step: Int {
  left      | :left        | 'w'          | :left          | -1
  right     | :right       | 'W'          | :right         | 1
  up        | :up          | 'h'          | :top           | -1
  down      | :down        | 'H'          | :bottom        | 1
}

const muted = Style { dim: true }
const open_tab = Style { bold: true, underline: true }
const pin_style = Style { color: :cyan }
const warning = Style { color: :red, bold: true }

// What a key asks for that the view can't do itself, since it reaches no file.
pub type Request = overwrite | export

pub fn State.new(take app: App) -> State { State { app } }

// This runs again after every key or timer, so change the state only inside a handler, such as
// `if ui.is_pressed(…)` or `if ui.every(…)`.
pub fn show(edit state: State) -> Request? {
  ui.intercept_keys(event => {
    state.notice.clear()
    if not keeps_scroll(event) { state.scroll = none }
    false
  })

  ui.row(height: :fixed(1), () => {
    page_tabs(state.app)
    layout_tag(state.app)
  })

  stage(edit state)
  ruler_line(state.app)
  problem_line(state.app)
  if state.walk is some(walk) { walk_summary(state.app, walk) } else { inspector(state.app) }
  if not state.alarm.is_empty() { ui.label(state.alarm, style: warning) }
  status_line(state)
  stretch_keys(edit state)
  handle_keys(edit state) catch e {
    if e is Loop(found) { state.open(:refused_loop(found)) } else { state.notice = "{e}" }
  }

  file_keys()
}

// A change that's refused fails, and `show` tells the designer why.
fn handle_keys(edit state: State) {
  if state.walk is none {
    drawing_keys(edit state)
    layout_keys(edit state)
    page_keys(edit state)
    design_keys(edit state)
  } else {
    walking_keys(edit state)
  }

  if pressed('?') { state.open(:help) }
  if pressed('q') { ui.quit() }
  if state.dialog is some(dialog) { show_dialog(edit state, dialog) }
}

fn file_keys() -> Request? {
  if pressed('S') { :overwrite } else if pressed('x') { :export } else { none }
}

fn pressed(char: Char) -> Bool { ui.is_pressed(:char(char)) }

fn page_tabs(app: App) {
  ui.with_size(height: :fixed(1), (columns, _) => {
    tabs = List.filled_by(app.design.pages.size, index => {
      page = app.design.pages[index]
      mark = if page.role is :piece { "◆ " } else { "" }
      tui.Run {
        text: " {mark}{page.name} ",
        style: if index == app.page { open_tab } else { muted },
      }
    })

    // The row scrolls to keep the open page in sight.
    hidden = max(tui.row_width(tabs[..=app.page]) + 1 - columns, 0)
    ui.styled_text(tabs, wraps: false, first_column: hidden)
  })
}

fn status_line(state: State) {
  if state.dialog is not none { return ui.label("") }  // A dialog has its own notice and keys.
  if state.notice.is_empty() { return ui.label(hint(state), style: muted) }
  ui.label(state.notice, style: Style { color: :yellow })
}

fn drawing_keys(edit state: State) {
  if pressed('b') { state.open(:new_control(:button)) }
  if pressed('f') { state.open(:new_control(:field)) }
  if pressed('l') { state.open(:new_control(:list)) }
  if pressed('t') { state.open(:new_control(:text)) }
  if pressed('i') { state.open(:piece_to_use) }
  if ui.is_pressed(:tab) { state.app.select_next(1) }
  if ui.is_pressed(:tab, mods: :shift) { state.app.select_next(-1) }
  if pressed('e') { state.edit_selected() }
  if pressed('g') { state.open_link() }
  if pressed('p') { state.open(:edge_to_pin(state.app.selection())) }
  if pressed('o') { state.open(:edge_to_free(state.app.selection())) }
  if pressed('d') or ui.is_pressed(:delete) { state.app.remove_control() }

  for arrow in Arrow.all {
    if ui.is_pressed(arrow.key) { state.app.move(arrow.border.direction, arrow.step) }

    // Some terminals keep Shift and an arrow for themselves, so each has a letter too.
    if ui.is_pressed(arrow.key, mods: :shift) or pressed(arrow.letter) {
      state.app.grow(arrow.border.direction, arrow.step)
    }
  }
}

// A shared piece is edited on its own page.
fn State.edit_selected(edit self) {
  control = @app.sheet().controls[@app.selection()]
  if control.kind is :piece {
    @app.open_page(@app.design.index_of(control.label))
  } else {
    @open(:label, control.label)
  }
}

fn page_keys(edit state: State) {
  if pressed('n') { state.open(:new_page(:screen)) }
  if pressed('N') { state.open(:new_page(:piece)) }
  if pressed('R') {
    state.open(:page_name, state.app.design.pages[state.app.page].name)
  }

  if pressed('D') {
    state.app.design.check_removal(state.app.page)  // A refusal needs no question.
    state.open(:page_to_delete)
  }

  if pressed(',') or ui.is_pressed(:page_up) { state.app.turn_page(-1) }
  if pressed('.') or ui.is_pressed(:page_down) { state.app.turn_page(1) }
}

fn design_keys(edit state: State) {
  if pressed('u') and not state.app.undo() { state.notice = "There's nothing to undo." }
  if pressed('U') and not state.app.redo() { state.notice = "There's nothing to redo." }
  if pressed('r') { state.open_range() }
  if pressed('c') { state.open_report() }
  if ui.is_pressed(:enter) { state.walk = Walk.start(edit state.app) }
}
