// What becomes of the design when a run ends.
import tasks
import server/scenarios { read_file, remove_file, set_disk_fault, write_file }
import ../app { App }
import ../samples { example }
import ../saved
import ./machine {
  Ending, ask_to_end, end_run, file_names, on_machine, open_design, press, printed,
  run_with_saved_button, write_blank_design,
}

with scenarios

// Something that the designer does, or that something else does to the file.
type Event = add_button | undo | stretch | pause | replace_file(Replacement)
type Events = List<Event> where it.size <= 8
type Replacement = nothing | empty | notes | another_design

// Returns what the file now holds.
fn replace_file(replacement: Replacement) -> Text? {
  match replacement {
    :nothing => remove_file("design.json")
    :empty => write_file("design.json", "")
    :notes => write_file("design.json", "other")
    :another_design => write_file("design.json", example)
  }

  read_file("design.json")
}

test "quitting writes the design again if its file was removed or emptied" {
  is_removed = each(true, false)
  on_machine(() => {
    app = run_with_saved_button()
    if is_removed { remove_file("design.json") } else { write_file("design.json", "") }
    app.type_text("q")
    expect app.wait_for_exit(2s) == 0
    press(open_design(), "", "[ OK ]")
  })
}

test "quitting prints the design if something else has changed its file" {
  on_machine(() => {
    app = run_with_saved_button()
    write_file("design.json", "other")
    app.type_text("q")
    expect app.wait_for_exit(2s) == 1 and read_file("design.json") == "other"
    expect app.terminal_output().contains(`"label": "OK"`)
    expect app.terminal_output().contains("something else has changed the file")
  })
}

test "a full disk at the end matters only if the design has to be written again" {
  is_removed = each(true, false)
  on_machine(() => {
    app = run_with_saved_button()
    if is_removed { remove_file("design.json") }
    set_disk_fault(:full, optional: not is_removed)
    expect end_run(app, :quit) == if is_removed { 1 } else { 0 }
    expect printed(app).contains(`"label": "OK"`) == is_removed
    expect printed(app).contains("A rescue file couldn't be written") == is_removed
    expect read_file("design.json.rescued") is none
  })
}

test "a run that only looked doesn't bring back a file that was removed" {
  on_machine(() => {
    write_file("design.json", example)
    app = open_design()
    press(app, "]", "61×14")
    remove_file("design.json")
    app.type_text("q")
    expect app.wait_for_exit(2s) == 0 and read_file("design.json") is none
    expect not app.terminal_output().contains(`"pages"`)
  })
}

test "however a run ends, a changed design is in its file or printed, and no other is" (
  is_new: Bool,
  events: Events,
  ending: Ending,
) {
  on_machine(() => {
    if not is_new { write_blank_design() }
    opened = read_file("design.json")
    var left_by_others = copy opened, drawn = App.new(), has_changed = false
    app = open_design()
    for event in events {
      match event {
        :add_button => {
          app.type_text("bOK\r")
          drawn.add_control(:button, "OK")
          has_changed = true
        }
        :undo => {
          app.type_text("u")
          _ = drawn.undo()
        }
        :stretch => app.type_text("]")
        :pause => _ = tasks.sleep(1s)
        :replace_file(replacement) => left_by_others = replace_file(replacement)
      }

      _ = tasks.sleep(10ms)  // A signal would overtake keys that hadn't been read.
    }

    code = end_run(app, ending)
    text = saved.encode(drawn.design.value)
    if has_changed
        and left_by_others is some(theirs)
        and not theirs.is_empty()
        and opened != theirs {
      expect read_file("design.json") == theirs and printed(app).replace("\r", "").starts_with(text)
      expect printed(app).contains("something else has changed the file")
      expect code == if ending is :quit | :ctrl_c { 1 } else { ending.code }
      expect read_file("design.json.rescued") == text
      expect printed(app).contains("It's also in design.json.rescued")
    } else {
      expect read_file("design.json") == if has_changed { some(text) } else { left_by_others }
      expect printed(app) == "" and code == ending.code
      expect read_file("design.json.rescued") is none
    }
  })
}

// Each sync takes so long that the later requests come in the middle of the last save or the
// rescue.
test "once a run has begun to end, asking again doesn't stop it from keeping the design" (
  first: Ending,
  later: List<Ending>,
  is_spoiled: Bool,
) {
  on_machine(() => {
    app = run_with_saved_button()
    if is_spoiled { write_file("design.json", "other") }
    set_disk_fault(:slow(1s))
    press(app, "bMore\r", "[ More ]")
    for ending in [first] + later.first_items(6) {
      if app.exit_code() is none { ask_to_end(app, ending) }
      _ = tasks.sleep(300ms)
    }

    expect app.wait_for_exit(8s) is not none
    names: List<Text> = if is_spoiled {
      ["design.json", "design.json.rescued"]
    } else {
      ["design.json"]
    }

    expect file_names() == names
    expect read_file(names[names.size - 1]) is some(text) and text.contains("More")
  })
}

test "after a signal, a slow disk gets the time that it needs" {
  ending = each(Ending.hangup, Ending.sigint, Ending.sigterm)
  on_machine(() => {
    app = run_with_saved_button()
    write_file("design.json", "other")
    set_disk_fault(:slow(12s))
    ask_to_end(app, ending)
    expect app.wait_for_exit(1m) == ending.code
    expect read_file("design.json.rescued") is some(text) and text.contains("OK")
    expect printed(app).contains("It's also in design.json.rescued")
  })
}
