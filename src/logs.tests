import system { FakeDisk }

with Fs, Disk, FileInfo, FileControl = FakeDisk.new()

test "what follows the committed part is ignored, and then written over" {
  expect read("log", Extent {}) == "".bytes
  first = append("log", Extent {}, "one ")
  _ = append("log", first, "never committed")
  expect read("log", first) == "one ".bytes

  second = append("log", first, "two")
  expect read("log", second) == "one two".bytes and io.read("log") == "one two".bytes
}

test "a committed part that is changed, short or missing is refused" {
  extent = append("log", Extent {}, "one")
  io.save("log", each("onE", "on", ""))
  expect read("log", extent) is none
  io.remove("log")
  expect read("log", extent) is none
}
