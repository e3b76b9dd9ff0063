// What's known of the selected control, in three rows below the preview.
part of view

fn inspector(app: App) {
  ui.column(height: :fixed(3), () => {
    index = app.selected else return ui.label("Nothing is selected.", style: muted)
    ui.label(wording.control_summary(app.sheet(), index, app.preview), style: Style { bold: true })
    for borders in [[Border.left, Border.right], [Border.top, Border.bottom]] {
      ui.row(gap: 1, () => {
        for border in borders {
          style = if app.layout().pin_of(index, border) is none { muted } else { pin_style }
          summary = wording.pin_summary(app.sheet(), app.layout(), index, border)
          ui.label(summary, style: style, width: :fill)
        }
      })
    }
  })
}
