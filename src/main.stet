// mockups FILE [--export TEXT_FILE]
//
// An editor for mock-ups of screens that stretch. The design is saved in FILE as it changes.
import cli
import io
import screen_io { ScreenIo }
import system
import terminal
import extra/term_ui as ui
import ./app { App }
import ./design_file { ChangedElsewhere, DesignFile }
import ./export
import ./saved
import ./view { State }

// Sketches screens, and finds the widths at which they break. The design is kept in FILE.
data Options {
  file: cli.File,
  export: cli.File?,  // where the key x writes the screens as text, in place of mockups.txt
}

Options is cli.Cli { file as "FILE", export as "--export TEXT_FILE" }

// How long the program has to finish after a signal such as SIGTERM.
const time_to_stop = 5s
const save_interval = 250ms
const screen_options = ui.Options { uses_mouse: false, uses_alt: false }

type Session { state: State, file: DesignFile }

// The work goes on after a save has failed, and the save is tried again.
fn autosave(path: Path, edit session: Session) {
  if not session.state.app.has_changed() or session.file.holds(session.state.app.design) { return }
  overwrites = not session.state.alarm.is_empty() and ui.is_pressed(:char('S'))
  if not overwrites and not ui.every("save", save_interval) { return }

  session.state.alarm.clear()
  session.file.save(path, session.state.app.design, overwrites) catch e {
    session.state.alarm = match e {
      ChangedElsewhere(reason) => "Not saved: {reason}. S overwrites it."
      io.Error(reason) => "Not saved: {reason}"
    }
  }
}

fn export_screens(path: Path, edit state: State) {
  state.notice = "Exported the screens to {path.display()}."
  export.save(path, state.app.design.value, state.app.preview) catch e {
    state.notice = match e {
      // The advice comes first, since a long path would push it off the line.
      export.NotAnExport(_) =>
        "Not exported: move or delete {path.display()}, which was edited or isn't an export."
      io.Error(reason) => "Not exported to {path.display()}: {reason}"
    }
  }
}

// Takes over the terminal, runs the view until it ends, and then puts the terminal back. Returns
// the exit code.
fn run_on_screen(path: Path, export_path: Path, edit session: Session) -> u8 {
  (ending, received) = terminal.full_screen(time_to_stop, screen => with ScreenIo = screen.io() {
    ui.run(
      edit session,
      screen_options,
      (edit draft, edit provider) => with ui.View = edit provider {
        view.show(edit draft.state)
        autosave(path, edit draft)
        if ui.is_pressed(:char('x')) { export_screens(export_path, edit draft.state) }
      },
    )
  })

  // If a signal stopped the program, it exits by that signal once main has returned.
  if received is some(signal) { Signals.exit_with_signal(signal) }
  match ending {
    :quit => 0
    :interrupted => 130  // as a shell reports Ctrl-C
  }
}

// Returns what to tell the designer.
fn rescue(path: Path, contents: [u8]) -> LogLine {
  name = design_file.rescue(path, contents) catch e {
    return "A rescue file couldn't be written: {e}"
  }

  "It's also in {system.unquoted_line(name)}"
}

fn main() -> u8 {
  // The limits in package.stet say which files it may reach, and these are the only ways to one.
  claim never uses files except [
    design_file.load,
    DesignFile.save,
    DesignFile.ensure_saved,
    design_file.rescue,
    export.save,
  ]

  options = cli.read<Options>("mockups") catch e { return cli.report(e) }
  path = options.file.path()
  export_path: Path = if options.export is some(named) { named.path() } else { "mockups.txt" }
  (file, design) = design_file.load(path) catch e {
    return match e {
      io.Error(reason) => io.report(1, "mockups: can't read the design: {reason}")
      saved.Invalid(invalid) => io.report(
        1,
        "mockups: that file isn't a valid design: {system.unquoted_line(invalid.reason)}",
      )
    }
  }

  var session = Session { state: State.new(App.new(design)), file }
  exit_code = run_on_screen(path, export_path, edit session) catch e {
    io.report(1, "mockups: can't use the terminal: {e}")
  }

  if session.state.app.has_changed() {
    session.file.ensure_saved(path, session.state.app.design) catch e {
      // The file comes first, since printing to a terminal that has been closed may end the
      // program.
      text = saved.encode(session.state.app.design.value)
      outcome = rescue(path, text)
      Console.print(text)
      return io.report(1, "mockups: can't save the design, so it's printed above: {e}. {outcome}")
    }
  }

  exit_code
}
