import system { FakeDisk }

with Fs, Disk, FileInfo, FileControl = FakeDisk.new()

test "reading a file, or writing another, doesn't count as a change" {
  file = OwnFile.create("a")
  file.add("olá")
  OwnFile.create("b").add("x")
  expect io.read_text("a") == "olá"
  expect file.check() succeeds
}

// Otherwise a change could end the session, and the save could then find nothing to report.
test "a change that has been noticed still counts once it's undone" {
  file = OwnFile.create("a")
  file.add([1, 2])
  Fs.files["a"] = [1]
  expect file.check() fails io.Error { reason: :changed, .. }
  Fs.files["a"] = [1, 2]
  expect file.add([3]) fails io.Error { reason: :changed, .. }
  expect Fs.files["a"] == [1, 2]
}
