// Keeps the designer's work, whatever the editor is doing. The editor has a core of its own, where
// a long check or a terminal that takes no output can hold it up for any time. So it hands each
// design over before it shows it, and no save waits for it.
import io
import system
import tasks
import ./design_file { ChangedElsewhere, DesignFile }
import ./desk { Desk }
import ./saved

const save_interval = 250ms

// Saves the design as it changes, until the desk is closed or this is canceled. The work goes on
// after a save has failed, and the save is tried again.
pub fn autosave(path: Path, edit file: DesignFile) {
  loop {
    desk.wait_for_design(design => not file.holds(design))
    desk.wait_for_overwrite(save_interval)
    if Desk.is_closed() or tasks.is_canceled() { return }

    overwrites = Desk.is_to_overwrite()
    design = Desk.design() else continue
    if file.holds(design) { continue }
    var alarm = ""

    // A save that's canceled can leave its temporary file behind.
    tasks.uncanceled(forever, () => file.save(path, design, overwrites)) catch e {
      alarm = match e {
        ChangedElsewhere(reason) => "Not saved: {reason}. S overwrites it."
        io.Error(reason) => "Not saved: {reason}"
      }
    }

    Desk.record_save(alarm, overwrites)
  }
}

// A design that isn't in its file at the end. `reason` also says what became of its rescue.
pub data Unsaved { text: Frozen<Text>, reason: LogLine }

// Puts the last design in its file, or else in a rescue file.
pub fn save_or_rescue(path: Path, edit file: DesignFile) -> Unsaved? {
  design = try Desk.design()
  file.ensure_saved(path, design, Desk.is_to_overwrite()) catch e {
    text = Frozen.of(saved.encode(design.value))
    return Unsaved { text, reason: "{e}. {rescue(path, text.value)}" }
  }

  none
}

// Returns what to tell the designer.
fn rescue(path: Path, contents: [u8]) -> LogLine {
  name = design_file.rescue(path, contents) catch e {
    return "A rescue file couldn't be written: {e}"
  }

  "It's also in {system.unquoted_line(name)}"
}
