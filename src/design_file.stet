// Keeps the design in its file.
import io
import ./design { Design }
import ./saved

pub type DesignFile {
  // What the file held when it was last seen. It's none for a new file, and after a failed save.
  design: Frozen<Design>?,
  // The contents that this run read or wrote. A save that failed may still have replaced the file,
  // so there can be several.
  own_contents: List<Frozen<List<u8>>>,
}

pub data ChangedElsewhere {}

pub ChangedElsewhere is Shown {
  fn text(self) -> LogLine { "something else has changed the file" }
}

fn read_or_empty(path: Path) -> List<u8> {
  io.read(path) catch io.Error { reason: :missing, .. } { List<u8>() }
}

// A file that's missing or empty starts a new design.
pub fn load(path: Path) -> (DesignFile, Design) {
  bytes = read_or_empty(path)
  if bytes.is_empty() {
    return (DesignFile { design: none, own_contents: [] }, Design.new())
  }

  design = saved.decode(bytes)
  (DesignFile { design: Frozen.of(design), own_contents: [Frozen.of(bytes)] }, design)
}

pub fn DesignFile.holds(self, design: Frozen<Design>) -> Bool { @design == some(design) }

fn DesignFile.is_own(self, bytes: [u8]) -> Bool { @own_contents.any(own => own.value == bytes) }

// It won't replace what something else wrote, such as another run, unless `overwrites` is true.
pub fn DesignFile.save(edit self, path: Path, design: Frozen<Design>, overwrites: Bool = false) {
  contents = Frozen.of(saved.encode(design.value).into_bytes())
  @design = none
  @own_contents.push_unique(contents)
  io.update(path, wait: 1s, had => {
    if had is some(bytes) and not bytes.is_empty() and not overwrites {
      if not @is_own(bytes) { fail ChangedElsewhere {} }
    }

    copy contents.value
  })

  (@design, @own_contents) = (design, [contents])
}

// Looks at the file, which something else may have removed or replaced, and saves the design unless
// it's still there. So an intact file needs no disk that can be written.
pub fn DesignFile.ensure_saved(edit self, path: Path, design: Frozen<Design>, overwrites: Bool) {
  is_file = io.stat(path) is some(found) and found.kind is :file  // Reading a pipe might never end.
  if is_file and @holds(design) and @is_own(read_or_empty(path)) { return }
  @save(path, design, overwrites)
}

// Writes a design that couldn't be saved to a new file in the working folder, and returns that
// file's name. `path` is the design's own file.
pub fn rescue(path: Path, contents: [u8]) -> Text {
  // It can't replace or remove anything.
  claim never uses files except [io.save_new]

  name = path.name() else fail io.error(path, :invalid)
  var attempt = 1
  loop {
    rescued: Path = if attempt == 1 { "./{name}.rescued" } else { "./{name}.rescued{attempt}" }
    io.save_new(rescued, contents, wait: 1s) catch io.Error { reason: :exists, .. } {
      attempt += 1
      continue
    }

    return rescued.display().trim_prefix("./")
  }
}
