// Random designs with pieces inside pieces, and a slow, plain model of what they look like and
// where they break. It's written from NOTES.md, and uses nothing of the scene, the check or the
// report.
import random
import extra/tui { Frame, Style }
import ./axis { Axis, Edge, Line, Pin, Side, Span, Target, to_control, to_window }
import ./control { Control, Kind, Label }
import ./design { Design, Page, Range, Role }
import ./geometry { Extent, Interval, Offset, Rect }
import ./layout { Layout }
import ./sheet { Sheet, Split }

// ## Designs
// A page may hold the pieces that come after it here.
const outline: List<(Label, Role)> = [
  ("Home", :screen),
  ("Other", :screen),
  ("Frame", :piece),
  ("Header", :piece),
  ("Logo", :piece),
]

const short_labels: List<Label> = ["Go", "Search", "名前"]

pub fn design_from(seed: u64, labels: [Label] = short_labels) -> Design {
  var rng = random.new(seed), pages: List<Page> = [halves(), stretched()]
  for at, (name, role) in outline {
    pieces = outline[max(at + 1, 2)..].map(((piece, _)) => copy piece)
    pages.push(Page { name, role, sheet: Frozen.of(random_sheet(edit rng, pieces, labels)) })
  }

  rng.shuffle(edit pages)
  narrowest = rng.between(1, 20)
  Design.of(pages, Range {
    narrowest,
    widest: narrowest + rng.below(25),
    height: rng.between(1, 8),
  })
}

// A screen that breaks at every other width, which random pins seldom do. Its buttons meet at two
// middles that round differently.
pub fn halves() -> Page {
  controls = [Kind.list, Kind.button, Kind.button].map(kind => Control { kind, label: "Go" })
  span = Span { position: 0, length: 4 }
  across = Axis.of([
    Span { ..span, start: to_window(:start, 1), end: to_window(:end, 0) },
    Span { ..span, end: to_control(0, :middle, 0) },
    Span { ..span, start: to_window(:middle, 0) },
  ])
  down = Axis.of([Offset(1), 0, 0].map(position => Span { position, length: 1 }))
  Page {
    name: "Halves",
    sheet: Frozen.of(Sheet.of(controls, [Layout.of(across, down, List.filled(3, false))])),
  }
}

// A screen whose uses change width, which random pins seldom make them do. One is as wide as the
// window, and the other shrinks to nothing as the window grows.
fn stretched() -> Page {
  controls = [Control { kind: :piece, label: "Header" }, Control { kind: :piece, label: "Logo" }]
  span = Span { position: 0, length: 3 }
  across = Axis.of([
    Span { ..span, start: to_window(:start, 0), end: to_window(:end, 0) },
    Span { ..span, start: to_window(:end, -5), end: to_window(:start, -25) },
  ])
  layout = Layout.of(across, Axis.of([span, Span { ..span, position: 3 }]), [false, false])
  Page { name: "Stretched", sheet: Frozen.of(Sheet.of(controls, [layout])) }
}

fn random_sheet(edit rng: random.Rng, pieces: [Label], labels: [Label]) -> Sheet {
  var controls = List<Control>()
  for _ in 0..rng.below(5) {
    controls.push(
      if not pieces.is_empty() and rng.chance(0.5) {
        Control { kind: :piece, label: pieces[rng.below(pieces.size)] }
      } else {
        Control {
          kind: [Kind.text, Kind.button, Kind.field, Kind.list][rng.below(4)],
          label: labels[rng.below(labels.size)],
        }
      }
    )
  }

  for edit control in controls {
    if control.kind is :button and rng.chance(0.8) { control.goes_to = outline[rng.below(2)].0 }
  }

  splits = Set.of(List.filled_by(rng.below(3), _ => Split(rng.between(1, 35)))).keys().sorted()
  layouts = List.filled_by(splits.size + 1, _ => {
    Layout.of(
      random_axis(edit rng, controls.size, 12),
      random_axis(edit rng, controls.size, 3),
      List.filled_by(controls.size, _ => rng.chance(0.15)),
    )
  })

  Sheet.of(controls, layouts, splits)
}

// `scale` is a typical length.
fn random_axis(edit rng: random.Rng, count: Size, scale: Int) -> Axis {
  var axis = Axis.new()
  for _ in 0..count {
    axis.add(Span { position: rng.below(scale), length: 1 + rng.below(scale) })
  }

  for control in 0..count {
    for side in Side.all {
      if rng.chance(0.3) { continue }
      gap = rng.between(-1, scale / 4)
      pin = if rng.chance(0.5) {
        to_window(if side is :start { :start } else { :end }, gap)
      } else {
        other: Size? = if rng.chance(0.3) { none } else { rng.below(count) }
        Pin { target: Target { control: other, line: Line.all[rng.below(3)] }, gap }
      }

      axis.pin(Edge { control, side }, pin) catch _ {}  // A loop leaves the edge free.
    }
  }

  axis
}

// ## Long labels
// Characters as a person sees them, each with its columns.
const characters: List<(Text, Int)> = [("a", 1), ("e\u{301}", 1), ("日", 2), ("👩\u{200d}🚀", 2)]

// Returns a label that's mostly too long, and what a message should call it.
pub fn long_label(seed: u64) -> (Label, Text) {
  var rng = random.new(seed), label = "", fitting = "", width = 0
  wanted = rng.between(23, 32)
  while width < wanted {
    (character, columns) = characters[rng.below(characters.size)]
    label += character
    width += columns
    if width <= 23 { fitting += character }
  }

  (label, if width > 24 { "{fitting}…" } else { label })
}

// ## What's seen
pub data Seen {
  name: Text,
  control: Control,
  area: Rect,
  bounds: Rect,
  depth: Size,
  is_hidden: Bool,
}

pub fn seen(design: Design, page: Size, window: Extent) -> List<Seen> {
  seen_in(design, design.pages[page], Rect.at(0, 0, window.width, window.height), "", 0)
}

// Which of its layouts a page has in this area, counted from 0.
pub fn layout_number(page: Page, area: Rect) -> Size {
  if area.width() <= 0 or area.height() <= 0 { return 0 }
  page.sheet.splits.count(last => last < area.width())
}

fn shown(design: Design, page: Size, window: Extent) -> List<Seen> {
  seen(design, page, window).filter(each => not each.is_hidden)
}

fn seen_in(design: Design, page: Page, bounds: Rect, suffix: Str, depth: Size) -> List<Seen> {
  layout = page.sheet.layouts[layout_number(page, bounds)]
  var found = List<Seen>()
  for index, control in page.sheet.controls {
    name = "#{index + 1} “{control.label}”{suffix}"
    area = Rect {
      across: place(layout.across.spans, index, bounds.across),
      down: place(layout.down.spans, index, bounds.down),
    }

    is_hidden = layout.is_hidden[index]
    found.push(Seen { name, control, area, bounds, depth, is_hidden })
    for piece in design.pages {
      if control.kind is :piece and piece.name == control.label {
        for inner in seen_in(design, piece, area, " in {name}", depth + 1) {
          found.push(Seen { ..inner, is_hidden: is_hidden or inner.is_hidden })
        }
      }
    }
  }

  found
}

fn place(spans: [Span], index: Size, window: Interval) -> Interval {
  Interval { start: start_at(spans, index, window), end: end_at(spans, index, window) }
}

fn start_at(spans: [Span], index: Size, window: Interval) -> Int {
  span = spans[index]
  if span.start is some(pin) { return target_at(spans, pin.target, window) + pin.gap }
  if span.end is none { return window.start + span.position }
  end_at(spans, index, window) - span.length
}

fn end_at(spans: [Span], index: Size, window: Interval) -> Int {
  pin = spans[index].end else return start_at(spans, index, window) + spans[index].length
  target_at(spans, pin.target, window) - pin.gap
}

fn target_at(spans: [Span], target: Target, window: Interval) -> Int {
  match (target.line, target.control) {
    (:start, none) => window.start
    (:end, none) => window.end
    (:start, some(index)) => start_at(spans, index, window)
    (:end, some(index)) => end_at(spans, index, window)
    (:middle, _) => {
      start = target_at(spans, Target { ..target, line: :start }, window)
      start + (target_at(spans, Target { ..target, line: :end }, window) - start).floor_div(2)
    }
  }
}

// Whether working out some edge would take more steps than there are edges.
pub fn has_loop(spans: [Span]) -> Bool {
  any index in 0..spans.size {
    Side.all.any(side => goes_on(spans, index, side, 2 * spans.size))
  }
}

fn goes_on(spans: [Span], index: Size, side: Side, steps: Int) -> Bool {
  if steps == 0 { return true }
  span = spans[index]
  pin = (if side is :start { span.start } else { span.end }) else {
    if side is :end { return goes_on(spans, index, :start, steps - 1) }
    return span.end is not none and goes_on(spans, index, :end, steps - 1)
  }

  target = pin.target.control else return false
  pin.target.line is not :end and goes_on(spans, target, :start, steps - 1)
    or pin.target.line is not :start and goes_on(spans, target, :end, steps - 1)
}

// Returns the rows of the window, between its left and right borders.
pub fn picture(design: Design, page: Size, window: Extent) -> List<Text> {
  var frame = Frame.new((window.width, window.height))
  for each in shown(design, page, window) {
    if each.control.kind is :piece or cells(each.area).is_empty() { continue }
    for row in 0..each.area.height() {
      text = each.control.picture_row(each.area.width(), each.area.height(), row)
      frame.put(each.area.across.start, each.area.down.start + row, text, Style {})
    }
  }

  frame.runs().map(runs => {
    row = runs.map(run => copy run.text).join("")
    "│{row}{" ".repeat(window.width - tui.display_width(row))}│"
  })
}

// Returns the buttons that are on top in some cell of the window, as positions in `seen`.
pub fn visible_buttons(design: Design, page: Size, window: Extent) -> Set<Size> {
  all = seen(design, page, window)
  on_top = cells(Rect.at(0, 0, window.width, window.height)).filter_map(cell => {
    all.find_last_where(
      each => each.control.kind is not :piece and not each.is_hidden and is_in(cell, each.area)
    )
  })

  Set.of(on_top.filter(at => all[at].control.kind is :button).map(at => Size(at)))
}

// Returns an export's links, as someone would list them who went along each row in turn.
pub fn links(design: Design, page: Size, window: Extent) -> List<Text> {
  all = shown(design, page, window)
  var said = List<Text>()
  for row in Set.of(all.map(each => each.area.down.start)).keys().sorted() {
    for column in Set.of(all.map(each => each.area.across.start)).keys().sorted() {
      for each in all {
        screen = each.control.goes_to else continue
        if each.area.across.start == column and each.area.down.start == row {
          said.push("“{each.control.label}” at column {column}, row {row} leads to “{screen}”.")
        }
      }
    }
  }

  said
}

// Returns the widths in the range at which the screen, or a piece that's shown in it, has another
// layout than it has one column narrower.
pub fn changes(design: Design, page: Size) -> List<Int> {
  Range { narrowest, widest, height } = design.range
  var found = List<Int>()
  for width in narrowest + 1..=widest {
    before = seen(design, page, Extent { width: width - 1, height })
    var has_changed = design.pages[page].sheet.splits.has(width - 1)
    for at, use in seen(design, page, Extent { width, height }) {
      if use.control.kind is not :piece or use.is_hidden or before[at].is_hidden { continue }
      piece = design.pages[design.index_of(use.control.label)]
      if layout_number(piece, use.area) != layout_number(piece, before[at].area) {
        has_changed = true
      }
    }

    if has_changed { found.push(width) }
  }

  found
}

// ## What breaks
pub fn cells(area: Rect) -> List<(Int, Int)> {
  var found = List<(Int, Int)>()
  for x in area.across.start..area.across.end {
    for y in area.down.start..area.down.end { found.push((x, y)) }
  }

  found
}

pub fn is_in(cell: (Int, Int), area: Rect) -> Bool {
  area.across.has(cell.0) and area.down.has(cell.1)
}

// Returns what someone would say who looked at each cell.
pub fn breaks_at(design: Design, page: Size, window: Extent) -> List<Text> {
  all = shown(design, page, window)
  var said = List<Text>()
  for at, each in all {
    own = cells(each.area)
    if own.is_empty() { said.push("{each.name} is squeezed to nothing") }
    if not own.all(cell => is_in(cell, each.bounds)) {
      said.push(
        "{each.name} sticks out of {if each.depth == 0 { "the window" } else { "its piece" }}"
      )
    }

    if each.control.kind is :piece { continue }
    if not each.control.picture_row(max(each.area.width(), 0), 1, 0).contains(each.control.label) {
      said.push("{each.name} has its label clipped")
    }

    for other in all[at + 1..] {
      if other.control.kind is not :piece and own.any(cell => is_in(cell, other.area)) {
        said.push("{each.name} collides with {other.name}")
      }
    }
  }

  said
}

// Each break in words, with its widths from the narrowest.
pub type Breaks = Map<Text, List<Int>>

pub fn breaks(design: Design, page: Size) -> Breaks {
  var found = Breaks()
  for width in design.range.narrowest..=design.range.widest {
    for said in breaks_at(design, page, Extent { width, height: design.range.height }) {
      found.get_or_insert(said, []).push(width)
    }
  }

  found
}

// Reads lines such as "at 30–41, 50, #1 “OK” has its label clipped", as the designer would.
pub fn read_breaks(lines: [Text]) -> Breaks {
  var found = Breaks()
  for line in lines {
    (numbers, some(said)) =
      line.trim_prefix("at ").cut_text(", #") else panic("no control in {line}")
    found.get_or_insert("#{said}", []).append(read_widths(numbers))
  }

  found
}

pub fn read_widths(text: Str) -> List<Int> {
  var widths = List<Int>()
  for run in text.split_text(", ") {
    (first, last) = run.cut_text("–")
    (some(low), some(high)) =
      (first.to_int(), (last else first).to_int()) else panic("can't read {run}")
    expect last is none or low < high
    for width in low..=high { widths.push(width) }
  }

  widths
}

test "the random designs have what the tests that use them are for" {
  var deep = 0, sound = 0, broken = 0, split = 0, linked = 0, hidden = 0, by_piece = 0
  for seed in 0..100 {
    design = design_from(u64(seed))
    for page in design.indexes_of(:screen) {
      window = Extent { width: design.range.widest, height: design.range.height }
      all = shown(design, page, window)
      if seen(design, page, window).any(each => each.is_hidden and each.depth > 0) { hidden += 1 }
      if all.any(each => each.depth >= 2) { deep += 1 }
      if all.count(each => each.depth > 0 and each.control.goes_to is not none) >= 2 { linked += 1 }
      own = design.pages[page].sheet.splits
      if changes(design, page).any(width => not own.has(width - 1)) { by_piece += 1 }
      found = breaks(design, page)
      if found.is_empty() and not all.is_empty() { sound += 1 }
      if found.any((said, _) => said.contains("collides") and said.contains(" in #")) {
        broken += 1
      }

      if found.any((_, widths) => widths[widths.size - 1] - widths[0] >= widths.size) { split += 1 }
    }
  }

  expect deep >= 20 and broken >= 20 and sound > 0 and split >= 20 and linked >= 10
  expect hidden >= 20 and by_piece >= 20
}
