// Keeps the design in its file.
import io
import ./design { Design }
import ./saved

pub type DesignFile {
  // What the file is known to hold. It's none for a new file, and after a save that failed.
  design: Frozen<Design>?,
  // The contents that this run read or wrote. A save that failed may still have replaced the file,
  // so there can be several.
  own_contents: List<Frozen<List<u8>>>,
}

pub data ChangedElsewhere {}

pub ChangedElsewhere is Shown {
  fn text(self) -> LogLine { "something else has changed the file" }
}

// A file that's missing or empty starts a new design.
pub fn load(path: Path) -> (DesignFile, Design) {
  bytes = io.read(path) catch io.Error { reason: :missing, .. } { List<u8>() }
  if bytes.is_empty() {
    return (DesignFile { design: none, own_contents: [] }, Design.new())
  }

  design = saved.decode(bytes)
  (DesignFile { design: Frozen.of(design), own_contents: [Frozen.of(bytes)] }, design)
}

pub fn DesignFile.holds(self, design: Frozen<Design>) -> Bool { @design == some(design) }

// It won't replace what something else wrote, such as another run, unless `overwrites` is true.
pub fn DesignFile.save(edit self, path: Path, design: Frozen<Design>, overwrites: Bool = false) {
  contents = Frozen.of(saved.encode(design.value).into_bytes())
  @design = none
  @own_contents.push_unique(contents)
  io.update(path, wait: 1s, had => {
    if had is some(bytes) and not bytes.is_empty() and not overwrites {
      if not @own_contents.any(own => own.value == bytes) { fail ChangedElsewhere {} }
    }

    copy contents.value
  })

  (@design, @own_contents) = (design, [contents])
}
