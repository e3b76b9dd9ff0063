// A design as JSON. A file may have been edited by hand, so what's read has to pass the same checks
// as a change that's made in the editor.
import json { Json }
import ./axis { Axis, Span }
import ./control { Control, Kind, Label }
import ./design { Design, Page, Range, Role }
import ./layout { Layout }
import ./sheet { Sheet }

data SavedDesign { range: Range, pages: List<SavedPage> }
data SavedPage { name: Label, role: Role, controls: List<SavedControl> }
data SavedControl { kind: Kind, label: Label, goes_to: Label? = none, across: Span, down: Span }

SavedDesign is Json { is_saved = true }

pub data Invalid { reason: Text }

pub fn encode(design: Design) -> Text {
  json.pretty(json.encode(SavedDesign { range: design.range, pages: design.pages.map(saved_page) }))
    + "\n"
}

fn saved_page(page: Page) -> SavedPage {
  controls = List.filled_by(page.sheet.controls.size, index => {
    control = page.sheet.controls[index]
    SavedControl {
      kind: control.kind,
      label: control.label,
      goes_to: control.goes_to,
      across: page.sheet.layout.across.spans[index],
      down: page.sheet.layout.down.spans[index],
    }
  })

  SavedPage { name: page.name, role: page.role, controls }
}

pub fn decode(bytes: [u8]) -> Design {
  saved = json.decode_saved<SavedDesign>(bytes) catch e { fail Invalid { reason: "{e}" } }
  pages = saved.pages.map(page => read_page(page))
  Design.of(pages, saved.range) catch flaw { fail Invalid { reason: "{flaw}" } }
}

fn read_page(page: SavedPage) -> Page {
  sheet = Sheet.of(
    page.controls.map(each => Control {
      kind: each.kind,
      label: each.label,
      goes_to: each.goes_to,
    }),
    Layout.of(
      read_axis(page.name, page.controls.map(each => each.across)),
      read_axis(page.name, page.controls.map(each => each.down)),
    ),
  )
  Page { name: page.name, role: page.role, sheet: Frozen.of(sheet) }
}

fn read_axis(page: Str, spans: [Span]) -> Axis {
  if not axis.has_targets(spans) {
    fail Invalid { reason: "“{page}” has a pin to a control that isn't there." }
  }

  Axis.of(spans) catch found {
    controls = (found.edges + found.edges[..1]).map(edge => "#{edge.control + 1}").join(" → ")
    fail Invalid { reason: "“{page}” has a loop of pins: {controls}." }
  }
}
