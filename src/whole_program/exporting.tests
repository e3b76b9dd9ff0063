// Which file x writes, and which it leaves alone.
import server/scenarios { read_file, remove_file, start_command, write_file }
import ../samples { example }
import ./machine {
  end_run, file_has, file_names, on_machine, open_design, press, write_blank_design,
}

with scenarios

test "x exports the screens, and replaces only an earlier export" {
  on_machine(() => {
    app = open_design()
    press(app, "bSave\rx", "Exported the screens to mockups.txt.")
    press(app, "]", "61×14")
    press(app, "x", "Exported")
    expect read_file("mockups.txt") is some(text)
      and text.contains("61 wide")
      and text.contains("│ [ Save ]")

    write_file("mockups.txt", "my notes")
    press(app, "x", "isn't an export")
    expect read_file("mockups.txt") == "my notes"
  })
}

test "x exports to the file that --export names, even in a walk" {
  on_machine(() => {
    write_file("design.json", example)
    app = start_command("design.json --export out.txt", has_terminal: true)
    press(app, "\r", "Walking")
    press(app, "x", "Exported the screens to out.txt.")
    expect file_names() == ["design.json", "out.txt"]
  })
}

test "an export to a folder that isn't there says so, and creates nothing" {
  on_machine(() => {
    write_file("design.json", example)
    app = start_command("design.json --export no/out.txt", has_terminal: true)
    press(app, "\rx", "\nNot exported to no/out.txt:")
    expect file_names() == ["design.json"]
      and not scenarios.main_host().edit_disk(disk => disk.folders.has("no"))
  })
}

test "an export can't replace the design" {
  on_machine(() => {
    write_blank_design()
    app = start_command("design.json --export design.json", has_terminal: true)
    press(app, "x", "Not exported")
    expect file_has("pages")
  })
}

test "an earlier run's export is replaced, until it's edited" {
  is_remark = each(true, false)
  on_machine(() => {
    write_file("design.json", example)
    first = open_design()
    press(first, "x", "Exported")
    expect end_run(first, :quit) == 0
    earlier = read_file("mockups.txt")

    second = open_design()
    press(second, "\t\x1b[Bx", "Exported")
    later = read_file("mockups.txt") else panic("the export is gone")
    expect earlier != later

    edited = if is_remark { "{later}Make Send bigger\n" } else { later.replace(" Send ", " Sand ") }
    write_file("mockups.txt", edited)
    press(second, "x", "move or delete mockups.txt")
    expect read_file("mockups.txt") == edited

    remove_file("mockups.txt")
    press(second, "x", "Exported")
    expect read_file("mockups.txt") == later
  })
}
