// mockups FILE [--export TEXT_FILE]
//
// An editor for mock-ups of screens that stretch. The design is saved in FILE as it changes.
import cli
import io
import system
import ./app { App }
import ./design_file { DesignFile }
import ./export
import ./run
import ./saved
import ./view { State }

// Sketches screens, and finds the widths at which they break. The design is kept in FILE.
data Options {
  file: cli.File,
  export: cli.File?,  // where the key x writes the screens as text, in place of mockups.txt
}

Options is cli.Cli { file as "FILE", export as "--export TEXT_FILE" }

fn main() -> u8 {
  // The limits in package.stet say which files it may reach, and these are the only ways to one.
  claim never uses files except [
    design_file.load,
    DesignFile.save,
    DesignFile.ensure_saved,
    design_file.rescue,
    export.save,
  ]

  options = cli.read<Options>("mockups") catch e { return cli.report(e) }
  path = options.file.path()
  export_path: Path = if options.export is some(named) { named.path() } else { "mockups.txt" }
  (file, design) = design_file.load(path) catch e {
    return match e {
      io.Error(reason) => io.report(1, "mockups: can't read the design: {reason}")
      saved.Invalid(invalid) => io.report(
        1,
        "mockups: that file isn't a valid design: {system.unquoted_line(invalid.reason)}",
      )
    }
  }

  run.on_terminal(path, export_path, file, State.new(App.new(design)))
}
