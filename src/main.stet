// mockups FILE [--export TEXT_FILE]
//
// An editor for mock-ups of screens that stretch. The design is saved in FILE as it changes.
import cli
import cores
import io
import screen_io { ScreenIo }
import serving
import sockets { SignalQueue }
import system
import tasks
import terminal
import unix
import extra/term_ui as ui
import ./app { App }
import ./design_file { DesignFile }
import ./desk { Desk, DeskState }
import ./export
import ./keeper { Unsaved }
import ./patient_screen { PatientScreen }
import ./saved
import ./view { State }

// Sketches screens, and finds the widths at which they break. The design is kept in FILE.
data Options {
  file: cli.File,
  export: cli.File?,  // where the key x writes the screens as text, in place of mockups.txt
}

Options is cli.Cli { file as "FILE", export as "--export TEXT_FILE" }

// After a signal such as SIGTERM, the editor or the terminal is waited for only this long.
const time_to_stop = 5s

// The design matters more than a prompt end, so a slow disk gets this long from the signal.
const time_to_keep = 60s
const stop_signals: List<unix.SignalKind> = [:term, :int, :hup, :quit]

const screen_options = ui.Options {
  uses_mouse: false,
  uses_alt: false,
  redraw_on: desk.on_alarm_change,
}

fn export_screens(path: Path, edit state: State) {
  state.notice = "Exported the screens to {path.display()}."
  export.save(path, state.app.design.value, state.app.preview) catch e {
    state.notice = match e {
      // The advice comes first, since a long path would push it off the line.
      export.NotAnExport(_) =>
        "Not exported: move or delete {path.display()}, which was edited or isn't an export."
      io.Error(reason) => "Not exported to {path.display()}: {reason}"
    }
  }
}

// One pass of the view, whose frame is drawn only after this has returned.
fn run_view(export_path: Path, edit state: State, edit provider: ui.ViewProvider) {
  state.alarm = Desk.alarm()

  // This can take any time, so it's dropped if the run ends meanwhile.
  serving.yielding_cancelable(() => with ui.View = edit provider { view.show(edit state) })
  Desk.hand_over(state.app.design, state.app.has_changed())
  with ui.View = edit provider {
    if ui.is_pressed(:char('S')) { Desk.overwrite() }
    if ui.is_pressed(:char('x')) { export_screens(export_path, edit state) }
  }
}

fn run_editor(screen: terminal.Screen, export_path: Path, take state: State) {
  with ScreenIo = screen.io() {
    ending = with ScreenIo = PatientScreen {} {
      tasks.cancel_when(
        () => ui.run(edit state, screen_options, (edit draft, edit provider) => {
          run_view(export_path, edit draft, edit provider)
        }),
        desk.wait_until_closed,
      )
    }

    Desk.close()  // The last save doesn't wait for the terminal.
    _ = tasks.uncanceled(forever, patient_screen.wait_for_terminal)
    Desk.set_ending(ending)
  }
}

fn run_keeper(path: Path, take file: DesignFile, signals: SignalQueue) -> Unsaved? {
  (_, received) = tasks.race(() => keeper.autosave(path, edit file), () => signals.next())
  unsaved = keeper.finish(path, edit file)
  tasks.uncanceled(forever, () => see_editor_out(received, signals))
  unsaved
}

// Waits for the editor to end. After a signal, the program ends without it if it's stuck, as it is
// on a terminal that takes no output.
fn see_editor_out(received: unix.SignalKind?, signals: SignalQueue) {
  signal = received
    else tasks.race(() => signals.next(), () => desk.wait_for_editor(forever)).0
    else return
  has_ended = desk.wait_for_editor(time_to_stop)
  Signals.exit_with_signal(signal)
  if not has_ended { tasks.quit(1) }
}

// Runs the editor on another core and the keeper on this one, until both have ended.
fn run_both(
  screen: terminal.Screen,
  path: Path,
  export_path: Path,
  file: DesignFile,
  state: State,
) -> Unsaved? {
  // SIGINT is hidden from the screen, which would end the program at once if a second one came.
  sockets.ignore_signals([:int], () => sockets.receive_signals(stop_signals, signals => {
    (_, unsaved) = tasks.all(
      () => cores.each(2, core => if core == 1 { run_editor(screen, export_path, state) }),
      () => run_keeper(path, file, signals),
    )

    unsaved
  }))
}

// Takes over the terminal for the run, and then puts it back. The design is kept before that, while
// Ctrl-C is still just a key. Returns the exit code.
fn run_on_screen(path: Path, export_path: Path, file: DesignFile, state: State) -> u8 {
  var unsaved: Unsaved? = none, time_to_print = forever
  exit_code: u8 = {
    (_, received) = terminal.full_screen(time_to_keep, screen => {
      unsaved = run_both(screen, path, export_path, file, state)
    })

    // If a signal stopped the program, it exits by that signal once main has returned.
    if received is some(signal) {
      Signals.exit_with_signal(signal)
      time_to_print = time_to_stop
    }

    if Desk.ending() is some(:quit) { 0 } else { 130 }  // as a shell reports Ctrl-C
  } catch e {
    io.report(1, "mockups: can't use the terminal: {e}")
  }

  Unsaved { text, reason } = unsaved else return exit_code

  // If this fails, the terminal is gone or stuck, so there's nobody to tell.
  tasks.limit_waits(time_to_print, () => io.write_stdout("{text.value}\n")) catch _ { return 1 }
  io.report(1, "mockups: can't save the design, so it's printed above: {reason}")
}

fn main() -> u8 {
  // The limits in package.stet say which files it may reach, and these are the only ways to one.
  claim never uses files except [
    design_file.load,
    DesignFile.save,
    DesignFile.ensure_saved,
    design_file.rescue,
    export.save,
  ]

  options = cli.read<Options>("mockups") catch e { return cli.report(e) }
  path = options.file.path()
  export_path: Path = if options.export is some(named) { named.path() } else { "mockups.txt" }
  (file, design) = design_file.load(path) catch e {
    return match e {
      io.Error(reason) => io.report(1, "mockups: can't read the design: {reason}")
      saved.Invalid(invalid) => io.report(
        1,
        "mockups: that file isn't a valid design: {system.unquoted_line(invalid.reason)}",
      )
    }
  }

  state = State.new(App.new(design))

  // A Ctrl-C that's still held mustn't cut off the message that says where the design is.
  sockets.ignore_signals([:int], () => with Desk = DeskState.new() {
    run_on_screen(path, export_path, file, state)
  })
}
