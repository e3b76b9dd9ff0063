// Where a design goes when it can't be saved at the end.
import server/scenarios { becomes_true, read_file, remove_file, start_command, write_file }
import ./machine { end_run, on_machine, open_design, press, printed, run_with_saved_button }

with scenarios

test "a design that can't be saved is rescued, to a new file each time" {
  on_machine(() => {
    first = run_with_saved_button()
    write_file("design.json", "other")
    _ = end_run(first, :hangup)
    rescued = read_file("design.json.rescued")
    expect read_file("design.json") == "other"
    reopened = start_command("design.json.rescued", has_terminal: true)
    press(reopened, "", "[ OK ]")
    expect end_run(reopened, :quit) == 0

    remove_file("design.json")
    second = run_with_saved_button()
    press(second, "bMore\r", "[ More ]")
    write_file("design.json", "other")
    expect end_run(second, :quit) == 1 and printed(second).contains(`"label": "OK"`)
    expect printed(second).contains("It's also in design.json.rescued2")
    expect read_file("design.json.rescued2") is some(text) and text.contains("More")
    expect read_file("design.json.rescued") == rescued
  })
}

test "a rescue file goes in the working folder, wherever the design is" {
  on_machine(() => {
    write_file("sub/d.json", "")  // This makes the folder.
    remove_file("sub/d.json")
    app = start_command("sub/d.json", has_terminal: true)
    press(app, "bOK\r", "[ OK ]")
    expect becomes_true(1s, () => read_file("sub/d.json") is not none)
    write_file("sub/d.json", "other")
    expect end_run(app, :quit) == 1 and printed(app).contains(`"label": "OK"`)
    expect printed(app).trim().ends_with("It's also in d.json.rescued")
    expect read_file("sub/d.json") == "other" and read_file("sub/d.json.rescued") is none
    press(start_command("d.json.rescued", has_terminal: true), "", "[ OK ]")
  })
}

test "runs that end together each get a rescue file of their own" {
  on_machine(() => {
    write_file("design.json.rescued/notes", "my notes")
    labels = ["One", "Two", "Three"]
    runs = labels.map(_ => open_design())
    write_file("design.json", "other")
    for at, run in runs { press(run, "b{labels[at]}\r", "Not saved") }
    for run in runs { run.type_text("q") }
    for at, run in runs {
      expect run.wait_for_exit(6s) == 1
      name = printed(run).cut_text("It's also in ").1 else panic("no file is named")
      expect read_file(name.trim()) is some(text) and text.contains(labels[at])
    }

    expect read_file("design.json.rescued/notes") == "my notes"
  })
}
