// The helpers of this folder's tests, which run the real main on a simulated machine. Time is
// simulated too, so waiting takes no time.
import extra/tui
import server/scenarios { HostProcess, becomes_true, read_file, start_command, write_file }
import ../design { Design }
import ../main
import ../saved

// Runs `scene` on a machine that has the program, but hasn't started it.
pub fn on_machine(scene: fn()) { scenarios.run(main.main, autostart: false, scene) }

// ## Driving a run
pub fn screen(app: HostProcess) -> Text {
  var pane = tui.Pane.new(80, 24, 0)
  _ = pane.push(app.terminal_output().bytes)
  pane.frame(0).text()
}

// Types the keys, and waits for the screen to show the text.
pub fn press(app: HostProcess, keys: Str, expected: Str) {
  app.type_text(keys)
  expect becomes_true(2s, () => screen(app).contains(expected))
}

pub fn open_design() -> HostProcess {
  app = start_command("design.json", has_terminal: true)
  press(app, "", "60×14")
  app
}

// Returns a run that has added a button and saved it.
pub fn run_with_saved_button() -> HostProcess {
  app = open_design()
  press(app, "bOK\r", "[ OK ]")
  expect becomes_true(1s, () => file_has("OK"))
  app
}

pub table Ending | code: Int {
  quit           | 0
  ctrl_c         | 130
  hangup         | 129
  sigint         | 130
  sigquit        | 131
  sigterm        | 143
}

pub fn ask_to_end(app: HostProcess, ending: Ending) {
  match ending {
    :quit => app.type_text("q")
    :ctrl_c => app.type_text("\x03")
    :hangup => app.signal(:hup)
    :sigint => app.signal(:int)
    :sigquit => app.signal(:quit)
    :sigterm => app.signal(:term)
  }
}

// Returns the exit code.
pub fn end_run(app: HostProcess, ending: Ending) -> Int? {
  ask_to_end(app, ending)
  app.wait_for_exit(6s)
}

// Returns what was written after the program left the full screen.
pub fn printed(app: HostProcess) -> Text {
  Text(app.terminal_output().cut_text("\x1b[?1049l").1 else panic("it's still on the screen"))
}

// ## Looking at its files
pub fn write_blank_design() { write_file("design.json", saved.encode(Design.new())) }

pub fn file_has(text: Str) -> Bool {
  read_file("design.json") is some(saved) and saved.contains(text)
}

pub fn design_in_file() -> Design {
  saved.decode(read_file("design.json") else panic("the file is gone"))
}

pub fn labels_in_file() -> List<Text> {
  design_in_file().pages[0].sheet.controls.map(control => Text(control.label))
}

pub fn file_names() -> List<Text> {
  scenarios.main_host().edit_disk(disk => disk.files.keys()).sorted()
}
