import system { FakeDisk }

with Fs, Disk, FileInfo, FileControl = FakeDisk.new()

// A save can fail after it has replaced the file, as when the folder can't be synced.
test "a save that failed isn't trusted, or taken for someone else's change" {
  var file = load("design.json").0
  versions = ["One", "Two", "Three"].map(name => Frozen.of(Design.new().with_name(0, name)))
  file.save("design.json", versions[0])
  simulate(() => {
    file.save("design.json", versions[1]) catch io.Error(_) {}
  })

  for version in versions {
    expect not file.holds(version) or load("design.json").1 == version.value
  }

  file.save("design.json", versions[2])
  expect load("design.json").1 == versions[2].value
}

test "designs of one name in different folders don't share a rescue file" {
  expect rescue("one/d.json", "first") == "d.json.rescued"
  expect rescue("../two/d.json", "second") == "d.json.rescued2"
  expect io.read_text("d.json.rescued") == "first" and io.read_text("d.json.rescued2") == "second"
}

test "whatever fails in a rescue, a file that's named is whole, and an earlier one is kept" {
  expect rescue("design.json", "first") == "design.json.rescued"
  var name: Text? = none
  simulate(() => {
    name = rescue("design.json", "second") catch _ { none }
  })

  Disk.restart(0)
  expect io.read_text("design.json.rescued") == "first"
  if name is some(named) { expect io.read_text("./{named}") == "second" }
}
