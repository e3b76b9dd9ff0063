// Opening a file, and finding the design there the next time.
import tasks
import server/scenarios { read_file, run_command, start_command, write_file }
import ./machine { end_run, on_machine, open_design, press, screen }

with scenarios

test "the design is there the next time, however the program ended" {
  ending = each("q", "Ctrl-C", "SIGTERM", "SIGHUP", "SIGKILL")
  on_machine(() => {
    first = open_design()
    press(first, "bSave\r", "[ Save ]")
    match ending {
      "q" => first.type_text("q")
      "Ctrl-C" => first.type_text("\x03")
      "SIGTERM" => first.signal(:term)
      "SIGHUP" => first.signal(:hup)
      else => {
        _ = tasks.sleep(1s)
        first.signal(:kill)
      }
    }

    expect (first.wait_for_exit(6s) == 0) == (ending == "q")
    press(open_design(), "", "[ Save ]")
  })
}

test "the range is saved, and the next run's preview starts inside it" {
  on_machine(() => {
    first = open_design()
    press(first, "r\x15100 80 10\r", " 60×10 ")
    expect screen(first).contains("\n80 {"─".repeat(21)} 100 wide, 10 high")
    expect end_run(first, :quit) == 0
    press(start_command("design.json", has_terminal: true), "", " 80×10 ")
  })
}

test "a file that can't be read isn't taken for a new design" {
  on_machine(() => {
    write_file("design.json/notes", "my notes")
    result = run_command("design.json")
    expect result.exit_code == 1 and result.stderr.contains("can't read the design")
  })
}

test "a file that isn't a design is left alone" {
  on_machine(() => {
    write_file("design.json", "my notes")
    result = run_command("design.json")
    expect result.exit_code == 1 and result.stderr.contains("isn't a valid design")
    expect read_file("design.json") == "my notes"
  })
}
