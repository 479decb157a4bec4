import system { FakeDisk }

with Fs, Disk, FileInfo, FileControl = FakeDisk.new()

test "an existing file is never replaced" {
  path = "out/{each("lesson.rec", "cuts.csv", "final.txt")}"
  Fs.files[path] = [1, 2, 3]
  expect Files.create("out") fails io.Error { reason: :not_empty, .. }
  expect Fs.files[path] == [1, 2, 3]
}
