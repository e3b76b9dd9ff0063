// These tests run the real main on a simulated machine. Time is simulated too, so waiting takes no
// time.
import system { FakeDisk }
import tasks
import extra/tui
import server/scenarios {
  HostProcess, becomes_true, power_loss, read_file, remove_file, run_command, set_disk_fault,
  start_command, write_file,
}
import ./app { App }
import ./main
import ./samples { example }

fn screen(app: HostProcess) -> Text {
  var pane = tui.Pane.new(80, 24, 0)
  _ = pane.push(app.terminal_output().bytes)
  pane.frame(0).text()
}

// Types the keys, and waits for the screen to show the text.
fn press(app: HostProcess, keys: Str, expected: Str) {
  app.type_text(keys)
  expect becomes_true(2s, () => screen(app).contains(expected))
}

fn open_design() -> HostProcess {
  app = start_command("design.json", has_terminal: true)
  press(app, "", "60×14")
  app
}

fn write_blank_design() { write_file("design.json", saved.encode(Design.new())) }

fn file_has(text: Str) -> Bool {
  read_file("design.json") is some(saved) and saved.contains(text)
}

test "the design is there the next time, however the program ended" with scenarios {
  ending = each("q", "Ctrl-C", "SIGTERM", "SIGHUP", "SIGKILL")
  scenarios.run(main.main, autostart: false, () => {
    first = open_design()
    press(first, "bSave\r", "[ Save ]")
    match ending {
      "q" => first.type_text("q")
      "Ctrl-C" => first.type_text("\x03")
      "SIGTERM" => first.signal(:term)
      "SIGHUP" => first.signal(:hup)
      else => {
        _ = tasks.sleep(1s)
        first.signal(:kill)
      }
    }

    expect (first.wait_for_exit(6s) == 0) == (ending == "q")
    press(open_design(), "", "[ Save ]")
  })
}

test "the range is saved, and the next run's preview starts inside it" with scenarios {
  scenarios.run(main.main, autostart: false, () => {
    first = open_design()
    press(first, "r\x15100 80 10\r", " 60×10 ")
    expect screen(first).contains("\n80 {"─".repeat(21)} 100 wide, 10 high")
    expect end_run(first, :quit) == 0
    press(start_command("design.json", has_terminal: true), "", " 80×10 ")
  })
}

fn labels_in_file() -> List<Text> {
  design = saved.decode(read_file("design.json") else panic("the file is gone"))
  design.pages[0].sheet.controls.map(control => Text(control.label))
}

test "whatever fails in a save, the file is a whole design, with all that was saved"
    with scenarios {
  scenarios.run(main.main, autostart: false, () => {
    first = open_design()
    press(first, "bOne\r", "[ One ]")
    expect becomes_true(1s, () => file_has("One"))

    var exit_code: Int? = none
    simulate(() => {
      first.type_text("bTwo\r")
      _ = tasks.sleep(300ms)
      first.type_text("bThree\rq")
      exit_code = first.wait_for_exit(1m)
    })

    power_loss()
    kept = labels_in_file()
    expect kept == ["One", "Two", "Three"]
      or exit_code != 0 and (kept == ["One"] or kept == ["One", "Two"])

    // Nothing that's left behind, such as a lock, stops the next run from saving.
    second = open_design()
    press(second, "bFour\r", "[ Four ]")
    expect becomes_true(2s, () => labels_in_file() == kept + ["Four"])
  })
}

test "a save that failed is tried again, even while a dialog is open" with scenarios {
  fault = each(scenarios.DiskFault.full, scenarios.DiskFault.error)
  scenarios.run(main.main, autostart: false, () => {
    write_blank_design()
    app = open_design()
    set_disk_fault(fault)
    press(app, "bOne\r", "Not saved")
    press(app, "bTwo\rb", "Label of the new button")
    set_disk_fault(:ok)
    _ = tasks.sleep(500ms)
    power_loss()
    expect labels_in_file() == ["One", "Two"]
  })
}

// A save can fail after it has replaced the file, as when the folder can't be synced.
test "a save that failed isn't trusted, or taken for someone else's change"
    with Fs, Disk, FileInfo, FileControl = FakeDisk.new() {
  var file = load("design.json").0
  versions = ["One", "Two", "Three"].map(name => Frozen.of(Design.new().with_name(0, name)))
  file.save("design.json", versions[0])
  simulate(() => {
    file.save("design.json", versions[1]) catch io.Error(_) {}
  })

  for version in versions {
    expect not file.holds(version) or load("design.json").1 == version.value
  }

  file.save("design.json", versions[2])
  expect load("design.json").1 == versions[2].value
}

test "a file that can't be read isn't taken for a new design" with scenarios {
  scenarios.run(main.main, autostart: false, () => {
    write_file("design.json/notes", "my notes")
    result = run_command("design.json")
    expect result.exit_code == 1 and result.stderr.contains("can't read the design")
  })
}

test "two runs don't overwrite each other unless they're told to" with scenarios {
  scenarios.run(main.main, autostart: false, () => {
    write_blank_design()
    first = open_design()
    second = open_design()
    press(first, "bOne\r", "[ One ]")
    press(second, "bTwo\r", "[ Two ]")
    _ = tasks.sleep(1s)

    expect file_has("One") != file_has("Two")
    (loser, lost) = if file_has("One") { (second, "Two") } else { (first, "One") }
    (winner, won) = if file_has("One") { (first, "One") } else { (second, "Two") }
    press(loser, "", "something else has changed the file")
    loser.type_text("S")
    expect becomes_true(1s, () => file_has(lost) and not screen(loser).contains("Not saved"))

    // The run whose work was overwritten prints it.
    expect end_run(winner, :quit) == 1 and printed(winner).contains(won)
    expect end_run(loser, :quit) == 0 and labels_in_file() == [Text(lost)]
  })
}

test "S overwrites the file once, however often it's pressed, and even just before q"
    with scenarios {
  quits_at_once = each(true, false)
  scenarios.run(main.main, autostart: false, () => {
    app = open_design()
    write_file("design.json", "other")
    press(app, "bOne\r", "Not saved")
    set_disk_fault(:slow(100ms))
    if quits_at_once {
      app.type_text("Sq")
      expect app.wait_for_exit(6s) == 0 and labels_in_file() == ["One"]
      return
    }

    for _ in 0..20 {
      app.type_text("S")
      _ = tasks.sleep(40ms)
    }

    expect labels_in_file() == ["One"]
    write_file("design.json", "other")
    press(app, "bTwo\r", "Not saved")
    expect end_run(app, :quit) == 1 and read_file("design.json") == "other"
  })
}

test "S does nothing until a save has been refused" with scenarios {
  scenarios.run(main.main, autostart: false, () => {
    write_file("design.json", example)
    app = open_design()
    write_file("design.json", "other")
    press(app, "SbOK\r", "Not saved")
    expect read_file("design.json") == "other"

    app.type_text("S")
    expect becomes_true(1s, () => file_has(`"OK"`) and not screen(app).contains("Not saved"))
    expect end_run(app, :quit) == 0 and file_names() == ["design.json"]
  })
}

test "a file that isn't a design is left alone" with scenarios {
  scenarios.run(main.main, autostart: false, () => {
    write_file("design.json", "my notes")
    result = run_command("design.json")
    expect result.exit_code == 1 and result.stderr.contains("isn't a valid design")
    expect read_file("design.json") == "my notes"
  })
}

test "x exports the screens, and replaces only an earlier export" with scenarios {
  scenarios.run(main.main, autostart: false, () => {
    app = open_design()
    press(app, "bSave\rx", "Exported the screens to mockups.txt.")
    press(app, "]", "61×14")
    press(app, "x", "Exported")
    expect read_file("mockups.txt") is some(text)
      and text.contains("61 wide")
      and text.contains("│ [ Save ]")

    write_file("mockups.txt", "my notes")
    press(app, "x", "isn't an export")
    expect read_file("mockups.txt") == "my notes"
  })
}

test "x exports to the file that --export names, even in a walk" with scenarios {
  scenarios.run(main.main, autostart: false, () => {
    write_file("design.json", example)
    app = start_command("design.json --export out.txt", has_terminal: true)
    press(app, "\r", "Walking")
    press(app, "x", "Exported the screens to out.txt.")
    expect file_names() == ["design.json", "out.txt"]
  })
}

test "an export to a folder that isn't there says so, and creates nothing" with scenarios {
  scenarios.run(main.main, autostart: false, () => {
    write_file("design.json", example)
    app = start_command("design.json --export no/out.txt", has_terminal: true)
    press(app, "\rx", "\nNot exported to no/out.txt:")
    expect file_names() == ["design.json"]
      and not scenarios.main_host().edit_disk(disk => disk.folders.has("no"))
  })
}

test "an export can't replace the design" with scenarios {
  scenarios.run(main.main, autostart: false, () => {
    write_blank_design()
    app = start_command("design.json --export design.json", has_terminal: true)
    press(app, "x", "Not exported")
    expect file_has("pages")
  })
}

// ## The end of a run
// Returns a run that has added a button and saved it.
fn run_with_saved_button() -> HostProcess {
  app = open_design()
  press(app, "bOK\r", "[ OK ]")
  expect becomes_true(1s, () => file_has("OK"))
  app
}

test "quitting writes the design again if its file was removed or emptied" with scenarios {
  is_removed = each(true, false)
  scenarios.run(main.main, autostart: false, () => {
    app = run_with_saved_button()
    if is_removed { remove_file("design.json") } else { write_file("design.json", "") }
    app.type_text("q")
    expect app.wait_for_exit(2s) == 0
    press(open_design(), "", "[ OK ]")
  })
}

test "quitting prints the design if something else has changed its file" with scenarios {
  scenarios.run(main.main, autostart: false, () => {
    app = run_with_saved_button()
    write_file("design.json", "other")
    app.type_text("q")
    expect app.wait_for_exit(2s) == 1 and read_file("design.json") == "other"
    expect app.terminal_output().contains(`"label": "OK"`)
    expect app.terminal_output().contains("something else has changed the file")
  })
}

test "a full disk at the end matters only if the design has to be written again" with scenarios {
  is_removed = each(true, false)
  scenarios.run(main.main, autostart: false, () => {
    app = run_with_saved_button()
    if is_removed { remove_file("design.json") }
    set_disk_fault(:full, optional: not is_removed)
    expect end_run(app, :quit) == if is_removed { 1 } else { 0 }
    expect printed(app).contains(`"label": "OK"`) == is_removed
    expect printed(app).contains("A rescue file couldn't be written") == is_removed
    expect read_file("design.json.rescued") is none
  })
}

test "a run that only looked doesn't bring back a file that was removed" with scenarios {
  scenarios.run(main.main, autostart: false, () => {
    write_file("design.json", example)
    app = open_design()
    press(app, "]", "61×14")
    remove_file("design.json")
    app.type_text("q")
    expect app.wait_for_exit(2s) == 0 and read_file("design.json") is none
    expect not app.terminal_output().contains(`"pages"`)
  })
}

// Something that the designer does, or that something else does to the file.
type Event = add_button | undo | stretch | pause | replace_file(Replacement)
type Events = List<Event> where it.size <= 8
type Replacement = nothing | empty | notes | another_design

table Ending | code: Int {
  quit       | 0
  ctrl_c     | 130
  hangup     | 129
  sigint     | 130
  sigquit    | 131
  sigterm    | 143
}

// Returns what the file now holds.
fn replace_file(replacement: Replacement) -> Text? {
  match replacement {
    :nothing => remove_file("design.json")
    :empty => write_file("design.json", "")
    :notes => write_file("design.json", "other")
    :another_design => write_file("design.json", example)
  }

  read_file("design.json")
}

fn ask_to_end(app: HostProcess, ending: Ending) {
  match ending {
    :quit => app.type_text("q")
    :ctrl_c => app.type_text("\x03")
    :hangup => app.signal(:hup)
    :sigint => app.signal(:int)
    :sigquit => app.signal(:quit)
    :sigterm => app.signal(:term)
  }
}

// Returns the exit code.
fn end_run(app: HostProcess, ending: Ending) -> Int? {
  ask_to_end(app, ending)
  app.wait_for_exit(6s)
}

fn file_names() -> List<Text> {
  scenarios.main_host().edit_disk(disk => disk.files.keys()).sorted()
}

// Returns what was written after the program left the full screen.
fn printed(app: HostProcess) -> Text {
  Text(app.terminal_output().cut_text("\x1b[?1049l").1 else panic("it's still on the screen"))
}

test "however a run ends, a changed design is in its file or printed, and no other is" (
  is_new: Bool,
  events: Events,
  ending: Ending,
) with scenarios {
  scenarios.run(main.main, autostart: false, () => {
    if not is_new { write_blank_design() }
    opened = read_file("design.json")
    var left_by_others = copy opened, drawn = App.new(), has_changed = false
    app = open_design()
    for event in events {
      match event {
        :add_button => {
          app.type_text("bOK\r")
          drawn.add_control(:button, "OK")
          has_changed = true
        }
        :undo => {
          app.type_text("u")
          _ = drawn.undo()
        }
        :stretch => app.type_text("]")
        :pause => _ = tasks.sleep(1s)
        :replace_file(replacement) => left_by_others = replace_file(replacement)
      }

      _ = tasks.sleep(10ms)  // A signal would overtake keys that hadn't been read.
    }

    code = end_run(app, ending)
    text = saved.encode(drawn.design.value)
    if has_changed
        and left_by_others is some(theirs)
        and not theirs.is_empty()
        and opened != theirs {
      expect read_file("design.json") == theirs and printed(app).replace("\r", "").starts_with(text)
      expect printed(app).contains("something else has changed the file")
      expect code == if ending is :quit | :ctrl_c { 1 } else { ending.code }
      expect read_file("design.json.rescued") == text
      expect printed(app).contains("It's also in design.json.rescued")
    } else {
      expect read_file("design.json") == if has_changed { some(text) } else { left_by_others }
      expect printed(app) == "" and code == ending.code
      expect read_file("design.json.rescued") is none
    }
  })
}

// Each sync takes so long that the later requests come in the middle of the last save or the
// rescue.
test "once a run has begun to end, asking again doesn't stop it from keeping the design" (
  first: Ending,
  later: List<Ending>,
  is_spoiled: Bool,
) with scenarios {
  scenarios.run(main.main, autostart: false, () => {
    app = run_with_saved_button()
    if is_spoiled { write_file("design.json", "other") }
    set_disk_fault(:slow(1s))
    press(app, "bMore\r", "[ More ]")
    for ending in [first] + later.first_items(6) {
      if app.exit_code() is none { ask_to_end(app, ending) }
      _ = tasks.sleep(300ms)
    }

    expect app.wait_for_exit(8s) is not none
    names: List<Text> = if is_spoiled {
      ["design.json", "design.json.rescued"]
    } else {
      ["design.json"]
    }

    expect file_names() == names
    expect read_file(names[names.size - 1]) is some(text) and text.contains("More")
  })
}

test "after a signal, a slow disk gets the time that it needs" with scenarios {
  ending = each(Ending.hangup, Ending.sigint, Ending.sigterm)
  scenarios.run(main.main, autostart: false, () => {
    app = run_with_saved_button()
    write_file("design.json", "other")
    set_disk_fault(:slow(12s))
    ask_to_end(app, ending)
    expect app.wait_for_exit(1m) == ending.code
    expect read_file("design.json.rescued") is some(text) and text.contains("OK")
    expect printed(app).contains("It's also in design.json.rescued")
  })
}

// ## Rescue files
test "a design that can't be saved is rescued, to a new file each time" with scenarios {
  scenarios.run(main.main, autostart: false, () => {
    first = run_with_saved_button()
    write_file("design.json", "other")
    _ = end_run(first, :hangup)
    rescued = read_file("design.json.rescued")
    expect read_file("design.json") == "other"
    reopened = start_command("design.json.rescued", has_terminal: true)
    press(reopened, "", "[ OK ]")
    expect end_run(reopened, :quit) == 0

    remove_file("design.json")
    second = run_with_saved_button()
    press(second, "bMore\r", "[ More ]")
    write_file("design.json", "other")
    expect end_run(second, :quit) == 1 and printed(second).contains(`"label": "OK"`)
    expect printed(second).contains("It's also in design.json.rescued2")
    expect read_file("design.json.rescued2") is some(text) and text.contains("More")
    expect read_file("design.json.rescued") == rescued
  })
}

test "a rescue file goes in the working folder, wherever the design is" with scenarios {
  scenarios.run(main.main, autostart: false, () => {
    write_file("sub/d.json", "")  // This makes the folder.
    remove_file("sub/d.json")
    app = start_command("sub/d.json", has_terminal: true)
    press(app, "bOK\r", "[ OK ]")
    expect becomes_true(1s, () => read_file("sub/d.json") is not none)
    write_file("sub/d.json", "other")
    expect end_run(app, :quit) == 1 and printed(app).contains(`"label": "OK"`)
    expect printed(app).trim().ends_with("It's also in d.json.rescued")
    expect read_file("sub/d.json") == "other" and read_file("sub/d.json.rescued") is none
    press(start_command("d.json.rescued", has_terminal: true), "", "[ OK ]")
  })
}

test "designs of one name in different folders don't share a rescue file"
    with Fs, Disk, FileInfo, FileControl = FakeDisk.new() {
  expect rescue("one/d.json", "first") == "d.json.rescued"
  expect rescue("../two/d.json", "second") == "d.json.rescued2"
  expect io.read_text("d.json.rescued") == "first" and io.read_text("d.json.rescued2") == "second"
}

test "runs that end together each get a rescue file of their own" with scenarios {
  scenarios.run(main.main, autostart: false, () => {
    write_file("design.json.rescued/notes", "my notes")
    labels = ["One", "Two", "Three"]
    runs = labels.map(_ => open_design())
    write_file("design.json", "other")
    for at, run in runs { press(run, "b{labels[at]}\r", "Not saved") }
    for run in runs { run.type_text("q") }
    for at, run in runs {
      expect run.wait_for_exit(6s) == 1
      name = printed(run).cut_text("It's also in ").1 else panic("no file is named")
      expect read_file(name.trim()) is some(text) and text.contains(labels[at])
    }

    expect read_file("design.json.rescued/notes") == "my notes"
  })
}

test "whatever fails in a rescue, a file that's named is whole, and an earlier one is kept"
    with Fs, Disk, FileInfo, FileControl = FakeDisk.new() {
  expect rescue("design.json", "first") == "design.json.rescued"
  var name: Text? = none
  simulate(() => {
    name = rescue("design.json", "second") catch _ { none }
  })

  Disk.restart(0)
  expect io.read_text("design.json.rescued") == "first"
  if name is some(named) { expect io.read_text("./{named}") == "second" }
}

// ## Remarks in an export
test "an earlier run's export is replaced, until it's edited" with scenarios {
  is_remark = each(true, false)
  scenarios.run(main.main, autostart: false, () => {
    write_file("design.json", example)
    first = open_design()
    press(first, "x", "Exported")
    expect end_run(first, :quit) == 0
    earlier = read_file("mockups.txt")

    second = open_design()
    press(second, "\t\x1b[Bx", "Exported")
    later = read_file("mockups.txt") else panic("the export is gone")
    expect earlier != later

    edited = if is_remark { "{later}Make Send bigger\n" } else { later.replace(" Send ", " Sand ") }
    write_file("mockups.txt", edited)
    press(second, "x", "move or delete mockups.txt")
    expect read_file("mockups.txt") == edited

    remove_file("mockups.txt")
    press(second, "x", "Exported")
    expect read_file("mockups.txt") == later
  })
}

// ## Stray keys
test "a ← that arrives in parts deletes no page" with scenarios {
  (early, late) = each(("\x1b", "[D"), ("\x1b[", "D"))
  scenarios.run(main.main, autostart: false, () => {
    write_file("design.json", example)
    app = open_design()
    app.type_text("\t\t{early}")
    _ = tasks.sleep(100ms)
    app.type_text("{late}\x1b[D")
    expect end_run(app, :quit) == 0

    design = saved.decode(read_file("design.json") else panic("the file is gone"))
    expect design.pages.map(page => Text(page.name)) == ["Inbox", "Compose", "Settings", "Header"]
  })
}

test "the question about a page takes the keys that reach files or suspend, but not Ctrl-C"
    with scenarios {
  scenarios.run(main.main, autostart: false, () => {
    write_file("design.json", example)
    app = open_design()
    write_file("design.json", "other")
    press(app, "bOK\r", "Not saved")
    press(app, "DxDSD\x1aD", "Delete “Inbox”?")
    expect end_run(app, :ctrl_c) == 1 and printed(app).contains(`"name": "Inbox"`)
    expect read_file("design.json") == "other" and read_file("mockups.txt") is none
  })
}
