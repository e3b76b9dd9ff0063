// These tests run the real main on a simulated machine. Time is simulated too, so waiting takes no
// time.
import tasks
import extra/tui
import server/scenarios {
  HostProcess, becomes_true, read_file, run_command, start_command, write_file,
}
import ./main

fn screen(app: HostProcess) -> Text {
  var pane = tui.Pane.new(80, 24, 0)
  _ = pane.push(app.terminal_output().bytes)
  pane.frame(0).text()
}

// Types the keys, and waits for the screen to show the text.
fn press(app: HostProcess, keys: Str, expected: Str) {
  app.type_text(keys)
  expect becomes_true(2s, () => screen(app).contains(expected))
}

fn open_design() -> HostProcess {
  app = start_command("design.json", has_terminal: true)
  press(app, "", "60×14")
  app
}

fn file_has(text: Str) -> Bool {
  read_file("design.json") is some(saved) and saved.contains(text)
}

test "the design is there the next time, however the program ended" with scenarios {
  ending = each("q", "Ctrl-C", "SIGTERM", "SIGHUP", "SIGKILL")
  scenarios.run(main.main, autostart: false, () => {
    first = open_design()
    press(first, "bSave\r", "[ Save ]")
    match ending {
      "q" => first.type_text("q")
      "Ctrl-C" => first.type_text("\x03")
      "SIGTERM" => first.signal(:term)
      "SIGHUP" => first.signal(:hup)
      else => {
        _ = tasks.sleep(1s)
        first.signal(:kill)
      }
    }

    expect (first.wait_for_exit(6s) == 0) == (ending == "q")
    press(open_design(), "", "[ Save ]")
  })
}

test "two runs don't overwrite each other unless they're told to" with scenarios {
  scenarios.run(main.main, autostart: false, () => {
    first = open_design()
    expect becomes_true(1s, () => file_has("Home"))
    second = open_design()
    press(first, "bOne\r", "[ One ]")
    press(second, "bTwo\r", "[ Two ]")
    _ = tasks.sleep(1s)

    expect file_has("One") != file_has("Two")
    (loser, lost) = if file_has("One") { (second, "Two") } else { (first, "One") }
    press(loser, "", "something else has changed the file")
    loser.type_text("S")
    expect becomes_true(1s, () => file_has(lost) and not screen(loser).contains("Not saved"))
  })
}

test "a file that isn't a design is left alone" with scenarios {
  scenarios.run(main.main, autostart: false, () => {
    write_file("design.json", "my notes")
    result = run_command("design.json")
    expect result.exit_code == 1 and result.stderr.contains("isn't a valid design")
    expect read_file("design.json") == "my notes"
  })
}

test "x exports the screens, and replaces only an earlier export" with scenarios {
  scenarios.run(main.main, autostart: false, () => {
    app = open_design()
    press(app, "bSave\rx", "Exported the screens to mockups.txt.")
    press(app, "]", "61×14")
    press(app, "x", "Exported")
    expect read_file("mockups.txt") is some(text)
      and text.contains("61 wide")
      and text.contains("│ [ Save ]")

    write_file("mockups.txt", "my notes")
    press(app, "x", "isn't an export")
    expect read_file("mockups.txt") == "my notes"
  })
}

test "an export can't replace the design" with scenarios {
  scenarios.run(main.main, autostart: false, () => {
    app = start_command("design.json --export design.json", has_terminal: true)
    expect becomes_true(1s, () => file_has("Home"))
    press(app, "x", "Not exported")
    expect file_has("pages")
  })
}
