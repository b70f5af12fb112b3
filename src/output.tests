import system { FakeDisk }

with Fs, Disk, FileInfo, FileControl = FakeDisk.new()

test "an output is synced as it passes 8 MB, and a failure there fails the save" {
  io.save("out", "old")
  var added = 0
  megabyte = List.filled(1 << 20, u8(7))
  Fs.failing_syncs = 1
  expect Output.save(
    "out",
    (edit output) => for _ in 0..9 {
      output.add(megabyte)
      added += 1
    },
  ) fails io.Error { .. }

  expect added == 7
  expect io.read("out") == "old".bytes
  expect io.list_names(".") == ["out"]
}
