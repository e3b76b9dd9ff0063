// Keeps the designer's work, whatever the editor is doing. The editor has a core of its own, where
// a long check or a terminal that takes no output can hold it up for any time. So it hands each
// design over before it shows it, and no save waits for it.
import io
import system
import tasks
import extra/term_ui as ui
import ./design { Design }
import ./design_file { ChangedElsewhere, DesignFile }
import ./saved

const save_interval = 250ms

// The first is woken at every key, so the waits that don't depend on the design use the second.
const has_design = tasks.Notify.new()
const has_work = tasks.Notify.new()

// This is woken when the editor has another alarm to show.
pub const has_news = tasks.Notify.new()

// All that the editor and the keeper share.
pub locked port Desk = DeskState {
  hand_over,
  design,
  overwrite,
  is_to_overwrite,
  set_alarm,
  alarm,
  close,
  is_closed,
  set_ending,
  ending,
}

pub type DeskState {
  // It's none for as long as the run hasn't changed the design.
  design: Frozen<Design>? = none,
  // A warning that stays for as long as the design can't be saved.
  alarm: Text = "",
  is_to_overwrite: Bool = false,
  // Once the run has begun to end, nothing more is shown.
  is_closed: Bool = false,
  // It's none until the editor has ended.
  ending: ui.Ending? = none,
}

pub fn DeskState.new() -> DeskState { DeskState {} }

fn DeskState.hand_over(edit self, design: Frozen<Design>, has_changed: Bool) {
  // A panic in the editor takes back a change that may have been handed over already.
  if has_changed or @design is not none { @design = design }
  has_design.wake_all()
}

fn DeskState.design(self) -> Frozen<Design>? { @design }

// Has the next save replace whatever is in the file, if the last one failed.
fn DeskState.overwrite(edit self) {
  @is_to_overwrite = not @alarm.is_empty()
  has_work.wake_all()
}

fn DeskState.is_to_overwrite(self) -> Bool { @is_to_overwrite }

// Records how a save went. `overwrote` is whether it was allowed to.
fn DeskState.set_alarm(edit self, take alarm: Text, overwrote: Bool) {
  if overwrote or alarm.is_empty() { @is_to_overwrite = false }
  if alarm != @alarm { has_news.wake_all() }
  @alarm = alarm
}

fn DeskState.alarm(self) -> Text { @alarm }

fn DeskState.close(edit self) {
  @is_closed = true
  has_design.wake_all()
  has_work.wake_all()
}

fn DeskState.is_closed(self) -> Bool { @is_closed }

fn DeskState.set_ending(edit self, ending: ui.Ending) {
  @ending = ending
  has_work.wake_all()
}

fn DeskState.ending(self) -> ui.Ending? { @ending }

pub fn wait_until_closed() { _ = has_work.wait_until(() => Desk.is_closed()) }

// Returns false if the editor hasn't ended in this time.
pub fn wait_for_editor(time: Duration) -> Bool {
  has_work.wait_until(time, () => Desk.ending() is not none)
}

fn unsaved_design(file: DesignFile) -> Frozen<Design>? {
  design = try Desk.design()
  if file.holds(design) { none } else { design }
}

// Saves the design as it changes, until the desk is closed or this is canceled. The work goes on
// after a save has failed, and the save is tried again.
pub fn autosave(path: Path, edit file: DesignFile) {
  loop {
    _ = has_design.wait_until(() => Desk.is_closed() or unsaved_design(file) is not none)
    _ = has_work.wait_until(save_interval, () => Desk.is_closed() or Desk.is_to_overwrite())
    if Desk.is_closed() or tasks.is_canceled() { return }

    overwrites = Desk.is_to_overwrite()
    design = unsaved_design(file) else continue
    var alarm = ""

    // A save that's canceled can leave its temporary file behind.
    tasks.uncanceled(forever, () => file.save(path, design, overwrites)) catch e {
      alarm = match e {
        ChangedElsewhere(reason) => "Not saved: {reason}. S overwrites it."
        io.Error(reason) => "Not saved: {reason}"
      }
    }

    Desk.set_alarm(alarm, overwrites)
  }
}

// A design that isn't in its file at the end. `reason` also says what became of its rescue.
pub data Unsaved { text: Frozen<Text>, reason: LogLine }

// Closes the desk, and puts the design in its file, or else in a rescue file.
pub fn finish(path: Path, edit file: DesignFile) -> Unsaved? {
  Desk.close()
  design = try Desk.design()
  tasks.uncanceled(forever, () => {
    file.ensure_saved(path, design, Desk.is_to_overwrite()) catch e {
      text = Frozen.of(saved.encode(design.value))
      return Unsaved { text, reason: "{e}. {rescue(path, text.value)}" }
    }

    none
  })
}

// Returns what to tell the designer.
fn rescue(path: Path, contents: [u8]) -> LogLine {
  name = design_file.rescue(path, contents) catch e {
    return "A rescue file couldn't be written: {e}"
  }

  "It's also in {system.unquoted_line(name)}"
}
