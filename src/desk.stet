// All that the editor and the keeper share, and the ways to wait for it to change.
import tasks
import extra/term_ui as ui
import ./design { Design }

// Each of these is woken by one event. Closing the desk also wakes the first two, since it ends the
// keeper's waits.
const on_hand_over = tasks.Notify.new()
const on_overwrite = tasks.Notify.new()
const on_close = tasks.Notify.new()
const on_editor_end = tasks.Notify.new()
pub const on_alarm_change = tasks.Notify.new()

pub locked port Desk = DeskState {
  hand_over,
  design,
  overwrite,
  is_to_overwrite,
  record_save,
  alarm,
  close,
  is_closed,
  set_ending,
  ending,
}

pub type DeskState {
  // It's none for as long as the run hasn't changed the design.
  design: Frozen<Design>? = none,
  // A warning that stays for as long as the design can't be saved.
  alarm: Text = "",
  is_to_overwrite: Bool = false,
  // Once the run has begun to end, nothing more is shown.
  is_closed: Bool = false,
  // It's none until the editor has ended.
  ending: ui.Ending? = none,
}

pub fn DeskState.new() -> DeskState { DeskState {} }

fn DeskState.hand_over(edit self, design: Frozen<Design>, has_changed: Bool) {
  // A panic in the editor takes back a change that may have been handed over already.
  if has_changed or @design is not none { @design = design }
  on_hand_over.wake_all()
}

fn DeskState.design(self) -> Frozen<Design>? { @design }

// Has the next save replace whatever is in the file, if the last one failed.
fn DeskState.overwrite(edit self) {
  @is_to_overwrite = not @alarm.is_empty()
  on_overwrite.wake_all()
}

fn DeskState.is_to_overwrite(self) -> Bool { @is_to_overwrite }

// Records how a save went, and `alarm` is empty if it worked. A request to overwrite is over once a
// save has used it, or has worked without it.
fn DeskState.record_save(edit self, take alarm: Text, could_overwrite: Bool) {
  if could_overwrite or alarm.is_empty() { @is_to_overwrite = false }
  if alarm != @alarm { on_alarm_change.wake_all() }
  @alarm = alarm
}

fn DeskState.alarm(self) -> Text { @alarm }

fn DeskState.close(edit self) {
  @is_closed = true
  on_close.wake_all()
  on_hand_over.wake_all()
  on_overwrite.wake_all()
}

fn DeskState.is_closed(self) -> Bool { @is_closed }

fn DeskState.set_ending(edit self, ending: ui.Ending) {
  @ending = ending
  on_editor_end.wake_all()
}

fn DeskState.ending(self) -> ui.Ending? { @ending }

// Waits for a design that `is_wanted`, or for the desk to close.
pub fn wait_for_design(is_wanted: nonblocking fn(Frozen<Design>) -> Bool) {
  _ = on_hand_over.wait_until(
    () => Desk.is_closed() or Desk.design() is some(design) and is_wanted(design)
  )
}

// Waits at most this long for a request to overwrite, or for the desk to close.
pub fn wait_for_overwrite(time: Duration) {
  _ = on_overwrite.wait_until(time, () => Desk.is_closed() or Desk.is_to_overwrite())
}

pub fn wait_until_closed() { _ = on_close.wait_until(() => Desk.is_closed()) }

// Returns false if the editor hasn't ended in this time.
pub fn wait_for_editor(time: Duration) -> Bool {
  on_editor_end.wait_until(time, () => Desk.ending() is not none)
}
