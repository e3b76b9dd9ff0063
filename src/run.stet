// A run on the terminal, with the editor on one core and the keeper on another. It ends in these
// steps, which are marked in the code.
//
// 1. The end is asked for. The editor sees q, Ctrl-C or a closed terminal, and the keeper sees a
//    signal, since the editor may be too busy to.
// 2. Whichever of them sees it closes the desk. That stops the other, and no more is drawn, so
//    every change that has been shown is in the design on the desk.
// 3. The keeper puts that design in its file, or else in a rescue file. This comes first, and
//    nothing cancels it, since the later steps depend on a terminal that may be stuck or gone.
// 4. Meanwhile the editor waits until the terminal takes output, because step 6 would block on one
//    that doesn't, and then it ends.
// 5. The keeper waits for the editor. A signal sets a limit on that wait, and the program will end
//    by that signal, as shells expect: at once if the editor is stuck, and otherwise after step 7.
// 6. The terminal is put back. The screen may have a signal that step 5 didn't see, as it counts a
//    closed terminal as SIGHUP, and the program will then end by that one.
// 7. A design that isn't in its file is printed, now that the screen can't cover it.
import cores
import io
import screen_io { ScreenIo }
import sockets { SignalQueue }
import tasks
import terminal
import unix
import ./design_file { DesignFile }
import ./desk { Desk, DeskState }
import ./editor
import ./keeper { Unsaved }
import ./patient_screen
import ./view { State }

const stop_signals: List<unix.SignalKind> = [:term, :int, :hup, :quit]

// After a signal, the editor in step 5 or the terminal in step 7 is waited for only this long.
const time_to_stop = 5s

// The design matters more than a prompt end, so a slow disk gets this long from the signal.
const time_to_keep = 60s

// Returns the exit code.
pub fn on_terminal(path: Path, export_path: Path, file: DesignFile, state: State) -> u8 {
  // SIGINT must only ever reach `signals`, or a second one would cut a step short. The outer call
  // covers step 7, when a Ctrl-C that's still held is no longer just a key. The screen catches
  // SIGINT for itself in spite of that, so the inner call hides it from the screen.
  sockets.ignore_signals([:int], () => with Desk = DeskState.new() {
    var unsaved: Unsaved? = none
    (_, received) = terminal.full_screen(time_to_keep, screen => {
      sockets.ignore_signals([:int], () => sockets.receive_signals(stop_signals, signals => {
        unsaved = tasks.all(
          () => cores.each(2, core => if core == 1 { editor_side(screen, export_path, state) }),
          () => keeper_side(path, file, signals),
        ).1
      }))
    }) catch e {
      return print_unsaved(unsaved, forever, io.report(1, "mockups: can't use the terminal: {e}"))
    }

    if received is some(signal) { Signals.exit_with_signal(signal) }    // Step 6
    exit_code: u8 = if Desk.ending() is some(:quit) { 0 } else { 130 }  // as a shell reports Ctrl-C
    print_unsaved(unsaved, if received is none { forever } else { time_to_stop }, exit_code)
  })
}

fn editor_side(screen: terminal.Screen, export_path: Path, take state: State) {
  with ScreenIo = screen.io() {
    ending = editor.run(export_path, state)                          // Step 1
    Desk.close()                                                     // Step 2
    _ = tasks.uncanceled(forever, patient_screen.wait_for_terminal)  // Step 4
    Desk.set_ending(ending)
  }
}

fn keeper_side(path: Path, take file: DesignFile, signals: SignalQueue) -> Unsaved? {
  (_, first) = tasks.race(() => keeper.autosave(path, edit file), () => signals.next())  // Step 1
  Desk.close()                                                                           // Step 2
  tasks.uncanceled(forever, () => {
    unsaved = keeper.save_or_rescue(path, edit file)  // Step 3

    // Step 5
    signal = first
      else tasks.race(() => signals.next(), () => desk.wait_for_editor(forever)).0
      else return unsaved
    has_ended = desk.wait_for_editor(time_to_stop)
    Signals.exit_with_signal(signal)
    if not has_ended { tasks.quit(1) }
    unsaved
  })
}

// Step 7. Returns `exit_code` if there's nothing to print, and otherwise 1.
fn print_unsaved(unsaved: Unsaved?, time: Duration, exit_code: u8) -> u8 {
  Unsaved { text, reason } = unsaved else return exit_code

  // If this fails, the terminal is gone or stuck, so there's nobody to tell.
  tasks.limit_waits(time, () => io.write_stdout("{text.value}\n")) catch _ { return 1 }
  io.report(1, "mockups: can't save the design, so it's printed above: {reason}")
}
