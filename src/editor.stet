// Runs the view on the terminal, and hands each design to the keeper before it's shown.
import io
import screen_io { ScreenIo }
import serving
import tasks
import extra/term_ui as ui
import ./desk { Desk }
import ./export
import ./patient_screen { PatientScreen }
import ./view { State }

const options = ui.Options { uses_mouse: false, uses_alt: false, redraw_on: desk.on_alarm_change }

// Returns at q, at Ctrl-C, when the terminal closes or when the desk does.
pub fn run(export_path: Path, take state: State) -> ui.Ending {
  with ScreenIo = PatientScreen {} {
    tasks.cancel_when(
      () => ui.run(edit state, options, (edit draft, edit provider) => {
        run_pass(export_path, edit draft, edit provider)
      }),
      desk.wait_until_closed,
    )
  }
}

// One pass of the view, whose frame is drawn only after this has returned.
fn run_pass(export_path: Path, edit state: State, edit provider: ui.ViewProvider) {
  state.alarm = Desk.alarm()

  // This can take any time, so it's dropped if the run ends meanwhile.
  request =
    serving.yielding_cancelable(() => with ui.View = edit provider { view.show(edit state) })
  Desk.hand_over(state.app.design, state.app.has_changed())
  match request {
    some(:overwrite) => Desk.overwrite()
    some(:export) => export_screens(export_path, edit state)
    none => {}
  }
}

fn export_screens(path: Path, edit state: State) {
  state.notice = "Exported the screens to {path.display()}."
  export.save(path, state.app.design.value, state.app.preview) catch e {
    state.notice = match e {
      // The advice comes first, since a long path would push it off the line.
      export.NotAnExport(_) =>
        "Not exported: move or delete {path.display()}, which was edited or isn't an export."
      io.Error(reason) => "Not exported to {path.display()}: {reason}"
    }
  }
}
