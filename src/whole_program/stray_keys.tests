// Keys that the designer didn't mean to press.
import tasks
import server/scenarios { read_file, write_file }
import ../samples { example }
import ./machine { design_in_file, end_run, on_machine, open_design, press, printed }

with scenarios

test "a ← that arrives in parts deletes no page" {
  (early, late) = each(("\x1b", "[D"), ("\x1b[", "D"))
  on_machine(() => {
    write_file("design.json", example)
    app = open_design()
    app.type_text("\t\t{early}")
    _ = tasks.sleep(100ms)
    app.type_text("{late}\x1b[D")
    expect end_run(app, :quit) == 0

    expect design_in_file().pages.map(page => Text(page.name))
      == ["Inbox", "Compose", "Settings", "Header"]
  })
}

test "the question about a page takes the keys that reach files or suspend, but not Ctrl-C" {
  on_machine(() => {
    write_file("design.json", example)
    app = open_design()
    write_file("design.json", "other")
    press(app, "bOK\r", "Not saved")
    press(app, "DxDSD\x1aD", "Delete “Inbox”?")
    expect end_run(app, :ctrl_c) == 1 and printed(app).contains(`"name": "Inbox"`)
    expect read_file("design.json") == "other" and read_file("mockups.txt") is none
  })
}
