import ./axis { Axis, Span }
import ./geometry { Rect }
import ./model
import ./samples { Height, Width }
import ./sheet { AlreadySplit, NoOtherLayout }

pub fn app_at(design: Design, page: Size, window: Extent) -> App {
  var app = App.new(design)
  app.stretch(window.width - app.preview.width, window.height - app.preview.height)
  app.open_page(page)
  app
}

// The claims of `App.pin` allow any gap when none is typed.
test "a pin with no gap typed moves nothing in the preview" (
  seed: u64,
  width: Width,
  height: Height,
  border: Border,
) {
  (design, window) = (model.design_from(seed), Extent { width, height })
  for page in 0..design.pages.size {
    // Each page starts afresh, since a piece's new pins may well move things in a use of it.
    var app = app_at(design, page, window)
    for index in 0..app.sheet().controls.size {
      app.select_next(1)
      for target in app.sheet().targets(index, border) {
        app.pin(border, target, none) catch Loop(_) {}
        expect model.seen(app.design.value, page, window) == model.seen(design, page, window)
      }
    }
  }
}

test "a new control is in every layout as it is in the one that's shown" (
  seed: u64,
  width: Width,
  is_piece: Bool,
) {
  design = model.design_from(seed)
  var app = app_at(design, design.index_of("Home"), Extent { width, height: 12 })
  if is_piece { app.add_piece(design.index_of("Header")) } else { app.add_control(:button, "New") }
  for layout in app.sheet().layouts {
    expect layout.across.spans.last() == app.layout().across.spans.last()
    expect layout.down.spans.last() == app.layout().down.spans.last()
    expect layout.across.spans[app.selection()].stretches() == is_piece
  }
}

// This goes by the area that the new control ends up with, and tries it in every row.
fn expect_highest_free_row(app: App) {
  seen = model.seen(app.design.value, app.page, app.preview).filter(each => each.depth == 0)
  added = seen[seen.size - 1].area
  taken = seen[..seen.size - 1].map(each => Set.of(model.cells(each.area)))
  highest = List.filled_by(app.preview.height, row => row).find_where(row => {
    cells = Set.of(model.cells(added.shifted(0, row - added.down.start)))
    row + added.height() <= app.preview.height and not taken.any(other => other.has_any(cells))
  })

  expect added.down.start == (highest else 0)
}

test "anything new goes in the highest free row, or else in the top one" (
  seed: u64,
  width: Width,
  height: Height,
) {
  design = model.design_from(seed)
  for page in design.indexes_of(:screen) {
    for kind in Kind.all {
      var app = app_at(design, page, Extent { width, height })
      for piece in design.indexes_of(:piece) {
        if kind is :piece { app.add_piece(piece) } else { app.add_control(kind, "New") }
        expect_highest_free_row(app)
      }
    }
  }
}

test "deleting moves nothing else, at each layout's width that's nearest the preview's" (
  seed: u64,
  width: Width,
  height: Height,
) {
  design = model.design_from(seed)
  for page, before in design.pages {
    var app = app_at(design, page, Extent { width, height })
    app.select_next(1)
    app.remove_control() catch NothingSelected(_) { continue }
    for at, layout in app.sheet().layouts {
      nearest = List
          .filled_by(60, below => Length(below + 1))
          .filter(each => model.layout_number(before, Rect.at(0, 0, each, 1)) == at)
          .min_by(each => (each - width).abs())
        else panic("a layout has no width")
      window = Extent { width: nearest, height }
      expect layout.arrange(window) == before.sheet.layouts[at].arrange(window)[1..]
    }
  }
}

type Last = Int where 1 <= it <= 40

test "splitting changes nothing that's seen, on any page and at any width" (
  seed: u64,
  last: Last,
  height: Height,
) {
  design = model.design_from(seed)
  var app = App.new(design)
  for page in 0..design.pages.size {
    app.open_page(page)
    app.split(last) catch AlreadySplit(_) {}
    expect app.sheet().splits.has(last)
  }

  for page in 0..design.pages.size {
    expect check.sweep(app.design.value, page) == check.sweep(design, page)
    for width in 1..=45 {
      window = Extent { width, height }
      expect scene.of(app.design.value, page, window) == scene.of(design, page, window)
    }
  }
}

// Returns each layout's spans, with the selected control's taken from the layout that's shown.
fn wanted_spans(app: App, direction: Direction) -> List<List<Span>> {
  index = app.selection()
  shown = model.layout_number(app.design.pages[app.page], Rect.at(0, 0, app.preview.width, 1))
  app.sheet().layouts.map(layout => {
    var spans = copy layout.along(direction).spans
    spans[index] = app.sheet().layouts[shown].along(direction).spans[index]
    spans
  })
}

// Does what A does, and compares that with the model. Returns how it ended.
fn try_placing(before: App) -> Str {
  var app = copy before
  sheet = before.sheet()
  if sheet.layouts.size == 1 {
    expect app.place_everywhere() fails NoOtherLayout {}
    return "one layout"
  }

  (across, down) = (wanted_spans(before, :across), wanted_spans(before, :down))
  var layouts = List<Layout>()
  for at, layout in sheet.layouts {
    if model.has_loop(across[at]) or model.has_loop(down[at]) {
      app.place_everywhere() catch Loop(found) {
        expect found.other_layout == at and app == before
        return "loop"
      }

      panic("a loop wasn't refused")
    }

    layouts.push(Layout.of(Axis.of(across[at]), Axis.of(down[at]), layout.is_hidden))
  }

  wanted = before.design.with_sheet(before.page, Sheet.of(sheet.controls, layouts, sheet.splits))
  app.place_everywhere()
  for width in 1..=40 {
    window = Extent { width, height: 8 }
    expect model.seen(app.design.value, app.page, window) == model.seen(wanted, app.page, window)
  }

  // There's now nothing to do, from any layout.
  for last in sheet.splits {
    app.stretch(last - app.preview.width, 0)
    app.place_everywhere()
  }

  _ = app.undo()
  expect app.design == before.design and not app.undo()
  "placed"
}

// Tries A on each control of a random design, and returns how each try ended.
fn place_each(seed: u64, width: Width) -> List<Text> {
  design = model.design_from(seed)
  var endings = List<Text>()
  for page in 0..design.pages.size {
    var app = app_at(design, page, Extent { width, height: 8 })
    for _ in 0..app.sheet().controls.size {
      app.select_next(1)
      endings.push(try_placing(app))
    }
  }

  endings
}

test "A places any control as the model does, or is refused for the narrowest loop" (
  seed: u64,
  width: Width,
) {
  _ = place_each(seed, width)
}

test "the random designs have each way in which A can end" {
  endings = List.filled_by(20, seed => place_each(u64(seed), 20)).join([])
  for ending in ["one layout", "loop", "placed"] {
    expect endings.count(each => each == ending) >= 5
  }
}
