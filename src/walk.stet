// Following buttons from screen to screen, as a user would. It never changes the design.
import ./app { App }
import ./control { Label }
import ./geometry { Rect }
import ./scene { Placed }
import ./wording

pub type Walk {
  // The screens that led here, each with the button that was pressed on it.
  trail: List<(Size, Size)> = [],
  // A position in the scene.
  chosen: Size? = none,
}

pub data LeadsNowhere { label: Label }

pub LeadsNowhere is Shown {
  fn text(self) -> Text { "{wording.quoted(@label)} doesn't lead anywhere yet." }
}

// Starts at the open screen, or at the first one if a piece is open.
pub fn Walk.start(edit app: App) -> Walk {
  is_screen = app.design.pages[app.page].role is :screen
  app.open_page(if is_screen { app.page } else { app.design.indexes_of(:screen)[0] })
  Walk {}
}

// Returns the buttons that a user could see, in reading order.
fn buttons(app: App) -> List<Size> {
  placed = app.scene()
  window = Rect.at(0, 0, app.preview.width, app.preview.height)
  scene.positions(placed)
    .filter(at => placed[at].control.kind is :button and can_be_seen(placed, at, window))
    .sorted_by(at => placed[at].area.reading_order())
}

// Later controls are drawn over earlier ones, but a piece's blank space covers nothing.
fn can_be_seen(placed: [Placed], at: Size, window: Rect) -> Bool {
  if placed[at].is_hidden { return false }
  var showing: List<Rect> = [placed[at].area]
  for later in placed[at + 1..] {
    if later.area.overlaps(placed[at].area) and later.is_drawn() {
      showing = showing.flat_map(area => area.without(later.area))
    }
  }

  showing.any(area => area.overlaps(window))
}

// Returns the position in the scene of the button that Enter would press.
pub fn Walk.focus(self, app: App) -> Size? {
  visible = buttons(app)
  if @chosen is some(at) and visible.has(at) { at } else { visible.first() }
}

pub fn Walk.move_focus(edit self, app: App, step: Int) {
  (visible, focus) = (buttons(app), @focus(app))
  place = visible.find_where(at => focus == at) else return
  @chosen = visible[(place + step).floor_mod(visible.size)]
}

pub fn Walk.press(edit self, edit app: App) {
  claim identical(app.design, (old app).design)

  at = @focus(app) else return
  button = app.scene()[at].control
  screen = button.goes_to else fail LeadsNowhere { label: button.label }
  @trail.push((app.page, at))
  @chosen = none
  app.open_page(app.design.index_of(screen))
}

pub fn Walk.go_back(edit self, edit app: App) {
  claim identical(app.design, (old app).design)

  (page, at) = @trail.pop() else return
  @chosen = at
  app.open_page(page)
}

// Returns the names of the screens so far, ending with the open one.
pub fn Walk.route(self, app: App) -> List<Text> {
  (@trail.map(((page, _)) => page) + [app.page]).map(page => Text(app.design.pages[page].name))
}
