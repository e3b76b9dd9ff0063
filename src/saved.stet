// A design as JSON. A file may have been edited by hand, so what's read has to pass the same checks
// as a change that's made in the editor.
import json { Json }
import ./axis { Axis, Line, Pin, Span, Target }
import ./control { Control, Kind, Label }
import ./design { Design, Page, Range, Role }
import ./geometry { Length, Offset }
import ./layout { Layout }
import ./sheet { Sheet, Split, is_rising }

data SavedDesign { range: Range, pages: List<SavedPage> }

// The controls have their places in the narrowest layout, so a page with no other is saved as it
// was before there were layouts.
data SavedPage {
  name: Label,
  role: Role,
  controls: List<SavedControl>,
  wider_layouts: List<SavedLayout> = [],
}

data SavedControl {
  kind: Kind,
  label: Label,
  goes_to: Label? = none,
  across: SavedSpan,
  down: SavedSpan,
  hidden: Bool = false,
}

// A layout for the widths above `above`, up to the next one's. It has a place for each control.
data SavedLayout { above: Split, places: List<SavedPlace> }
data SavedPlace { across: SavedSpan, down: SavedSpan, hidden: Bool = false }
data SavedSpan { position: Offset, length: Length, start: SavedPin? = none, end: SavedPin? = none }

// A file has a pin's target beside its gap, and not in an object of its own.
data SavedPin { control: Size? = none, line: Line, gap: Offset }

SavedDesign is Json { is_saved = true }
SavedPage is Json { omits_defaults = true }
SavedControl is Json { omits_defaults = true }
SavedPlace is Json { omits_defaults = true }

pub data Invalid { reason: Text }

pub fn encode(design: Design) -> Text {
  json.pretty(json.encode(SavedDesign { range: design.range, pages: design.pages.map(saved_page) }))
    + "\n"
}

fn saved_page(page: Page) -> SavedPage {
  sheet = page.sheet
  controls = List.filled_by(sheet.controls.size, index => {
    Control { kind, label, goes_to } = sheet.controls[index]
    SavedPlace { across, down, hidden } = saved_place(sheet.layouts[0], index)
    SavedControl { kind, label, goes_to, across, down, hidden }
  })

  wider_layouts = List.filled_by(sheet.splits.size, at => SavedLayout {
    above: sheet.splits[at],
    places: List.filled_by(controls.size, index => saved_place(sheet.layouts[at + 1], index)),
  })

  SavedPage { name: page.name, role: page.role, controls, wider_layouts }
}

fn saved_place(layout: Layout, index: Size) -> SavedPlace {
  SavedPlace {
    across: saved_span(layout.across.spans[index]),
    down: saved_span(layout.down.spans[index]),
    hidden: layout.is_hidden[index],
  }
}

fn saved_span(span: Span) -> SavedSpan {
  Span { position, length, start, end } = span
  SavedSpan { position, length, start: start.map(saved_pin), end: end.map(saved_pin) }
}

fn saved_pin(pin: Pin) -> SavedPin {
  SavedPin { control: pin.target.control, line: pin.target.line, gap: pin.gap }
}

pub fn decode(bytes: [u8]) -> Design {
  saved = json.decode_saved<SavedDesign>(bytes) catch e { fail Invalid { reason: "{e}" } }
  pages = saved.pages.map(page => read_page(page))
  Design.of(pages, saved.range) catch flaw { fail Invalid { reason: "{flaw}" } }
}

fn read_page(page: SavedPage) -> Page {
  splits = page.wider_layouts.map(wider => wider.above)
  if not is_rising(splits) {
    fail Invalid { reason: "“{page.name}” has layouts that don't go from narrow to wide." }
  }

  narrowest = page.controls.map(each => SavedPlace {
    across: each.across,
    down: each.down,
    hidden: each.hidden,
  })

  layouts = [read_layout(page, narrowest)]
    + page.wider_layouts.map(wider => read_layout(page, wider.places))
  controls =
    page.controls.map(each => Control { kind: each.kind, label: each.label, goes_to: each.goes_to })
  Page { name: page.name, role: page.role, sheet: Frozen.of(Sheet.of(controls, layouts, splits)) }
}

fn read_layout(page: SavedPage, places: [SavedPlace]) -> Layout {
  if places.size != page.controls.size {
    fail Invalid { reason: "“{page.name}” has a layout without one place for each control." }
  }

  Layout.of(
    read_axis(page.name, places.map(each => read_span(each.across))),
    read_axis(page.name, places.map(each => read_span(each.down))),
    places.map(each => each.hidden),
  )
}

fn read_span(span: SavedSpan) -> Span {
  SavedSpan { position, length, start, end } = span
  Span { position, length, start: start.map(read_pin), end: end.map(read_pin) }
}

fn read_pin(pin: SavedPin) -> Pin {
  Pin { target: Target { control: pin.control, line: pin.line }, gap: pin.gap }
}

fn read_axis(page: Str, spans: [Span]) -> Axis {
  if not axis.has_targets(spans) {
    fail Invalid { reason: "“{page}” has a pin to a control that isn't there." }
  }

  Axis.of(spans) catch found {
    controls = (found.edges + found.edges[..1]).map(edge => "#{edge.control + 1}").join(" → ")
    fail Invalid { reason: "“{page}” has a loop of pins: {controls}." }
  }
}
