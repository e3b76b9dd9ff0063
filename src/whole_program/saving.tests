// How the keeper saves a design as it changes, and when S overwrites the file.
import tasks
import server/scenarios { becomes_true, power_loss, read_file, set_disk_fault, write_file }
import ../samples { example }
import ./machine {
  end_run, file_has, file_names, labels_in_file, on_machine, open_design, press, printed, screen,
  write_blank_design,
}

with scenarios

test "whatever fails in a save, the file is a whole design, with all that was saved" {
  on_machine(() => {
    first = open_design()
    press(first, "bOne\r", "[ One ]")
    expect becomes_true(1s, () => file_has("One"))

    var exit_code: Int? = none
    simulate(() => {
      first.type_text("bTwo\r")
      _ = tasks.sleep(300ms)
      first.type_text("bThree\rq")
      exit_code = first.wait_for_exit(1m)
    })

    power_loss()
    kept = labels_in_file()
    expect kept == ["One", "Two", "Three"]
      or exit_code != 0 and (kept == ["One"] or kept == ["One", "Two"])

    // Nothing that's left behind, such as a lock, stops the next run from saving.
    second = open_design()
    press(second, "bFour\r", "[ Four ]")
    expect becomes_true(2s, () => labels_in_file() == kept + ["Four"])
  })
}

test "a save that failed is tried again, even while a dialog is open" {
  fault = each(scenarios.DiskFault.full, scenarios.DiskFault.error)
  on_machine(() => {
    write_blank_design()
    app = open_design()
    set_disk_fault(fault)
    press(app, "bOne\r", "Not saved")
    press(app, "bTwo\rb", "Label of the new button")
    set_disk_fault(:ok)
    _ = tasks.sleep(500ms)
    power_loss()
    expect labels_in_file() == ["One", "Two"]
  })
}

test "two runs don't overwrite each other unless they're told to" {
  on_machine(() => {
    write_blank_design()
    first = open_design()
    second = open_design()
    press(first, "bOne\r", "[ One ]")
    press(second, "bTwo\r", "[ Two ]")
    _ = tasks.sleep(1s)

    expect file_has("One") != file_has("Two")
    (loser, lost) = if file_has("One") { (second, "Two") } else { (first, "One") }
    (winner, won) = if file_has("One") { (first, "One") } else { (second, "Two") }
    press(loser, "", "something else has changed the file")
    loser.type_text("S")
    expect becomes_true(1s, () => file_has(lost) and not screen(loser).contains("Not saved"))

    // The run whose work was overwritten prints it.
    expect end_run(winner, :quit) == 1 and printed(winner).contains(won)
    expect end_run(loser, :quit) == 0 and labels_in_file() == [Text(lost)]
  })
}

test "S overwrites the file once, however often it's pressed, and even just before q" {
  quits_at_once = each(true, false)
  on_machine(() => {
    app = open_design()
    write_file("design.json", "other")
    press(app, "bOne\r", "Not saved")
    set_disk_fault(:slow(100ms))
    if quits_at_once {
      app.type_text("Sq")
      expect app.wait_for_exit(6s) == 0 and labels_in_file() == ["One"]
      return
    }

    for _ in 0..20 {
      app.type_text("S")
      _ = tasks.sleep(40ms)
    }

    expect labels_in_file() == ["One"]
    write_file("design.json", "other")
    press(app, "bTwo\r", "Not saved")
    expect end_run(app, :quit) == 1 and read_file("design.json") == "other"
  })
}

test "S does nothing until a save has been refused" {
  on_machine(() => {
    write_file("design.json", example)
    app = open_design()
    write_file("design.json", "other")
    press(app, "SbOK\r", "Not saved")
    expect read_file("design.json") == "other"

    app.type_text("S")
    expect becomes_true(1s, () => file_has(`"OK"`) and not screen(app).contains("Not saved"))
    expect end_run(app, :quit) == 0 and file_names() == ["design.json"]
  })
}
