// What a control is and how it looks, apart from where it lies.
import extra/tui

pub type Label = Text where is_label(it), "must be one line of text that isn't blank"

pub fn is_label(text: Str) -> Bool {
  not text.is_blank() and not text.chars.any(char => char.is_unsafe_to_print())
}

// `trim` is how many columns the control needs beside its label. A new control has `spare` more.
pub table Kind | trim: Size | spare: Size | rows: Size {
  text         | 0          | 0           | 1
  button       | 2          | 2           | 1
  field        | 3          | 12          | 1
  list         | 4          | 12          | 5
  piece        | 0          | 0           | 1
}

// A `piece` is a use of a shared piece, and its label is that piece's name. `goes_to` is the
// name of the screen that a button leads to.
pub data Control { kind: Kind, label: Label, goes_to: Label? = none }

// The least width at which the whole label shows.
pub fn Control.needed_width(self) -> Int {
  if @kind is :piece { 0 } else { tui.display_width(@label) + @kind.trim }
}

// Returns one row of the control's picture, `width` columns wide.
pub fn Control.picture_row(self, width: Size, height: Size, row: Size) -> Text {
  require row < height

  if width < @kind.trim { return "░".repeat(width) }
  room = width - @kind.trim
  label = tui.truncate(@label, room)
  match @kind {
    :text => padded(if row == 0 { label } else { "" }, width, ' ')
    :button => button_row(label, room, height, row)
    :field => padded(if row == 0 { "{label}: " } else { "" }, width, '_')
    :list => list_row(label, room, height, row)
    :piece => " ".repeat(width)
  }
}

fn button_row(label: Str, room: Size, height: Size, row: Size) -> Text {
  indent = " ".repeat((room - tui.display_width(label)) / 2)
  inside = padded(if row == (height - 1) / 2 { "{indent}{label}" } else { "" }, room, ' ')
  if height < 3 { return "[{inside}]" }
  if row == 0 { return "╭{"─".repeat(room)}╮" }
  if row == height - 1 { return "╰{"─".repeat(room)}╯" }
  "│{inside}│"
}

// The rows of a list are scribbles of uneven length, as in a sketch.
fn list_row(label: Str, room: Size, height: Size, row: Size) -> Text {
  if row == 0 { return "┌{padded(" {label} ", room + 2, '─')}┐" }
  if row == height - 1 { return "└{"─".repeat(room + 2)}┘" }
  tenths = [6, 8, 5, 7][row % 4]
  "│ {padded("~".repeat(room * tenths / 10), room, ' ')} │"
}

pub fn padded(text: Str, width: Size, fill: Char) -> Text {
  "{text}{"{fill}".repeat(width - tui.display_width(text))}"
}
