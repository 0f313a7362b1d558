import system { FakeDisk }

with Fs, Disk, FileInfo, FileControl = FakeDisk.new()

fn home() -> io.Folder { io.Folder.open_or_create("home") }

test "what follows the committed part is ignored, and then written over" {
  expect read(home(), "log", Extent {}) == "".bytes
  first = append(home(), "log", Extent {}, "one ")
  _ = append(home(), "log", first, "never committed")
  expect read(home(), "log", first) == "one ".bytes

  second = append(home(), "log", first, "two")
  expect read(home(), "log", second) == "one two".bytes and home().read("log") == "one two".bytes
}

test "a committed part that is changed, short or missing is refused" {
  extent = append(home(), "log", Extent {}, "one")
  home().save("log", each("onE", "on", ""))
  expect read(home(), "log", extent) is none
  home().remove("log")
  expect read(home(), "log", extent) is none
}

test "a log may be a link to a file in the folder, but not to one outside it" {
  first = append(home(), "log", Extent {}, "one ")
  io.rename("home/log", "home/moved")
  file_details.make_symlink("moved", "home/log")
  expect read(home(), "log", append(home(), "log", first, "two")) == "one two".bytes

  io.save("outside", "one ")
  file_details.make_symlink("../outside", "home/stray")
  expect append(home(), "stray", first, "two") fails io.Error { .. }
  expect io.read("outside") == "one ".bytes
}

test "a log with another hard link is copied once, with its mode, and the other stays as it was" {
  first = append(home(), "log", Extent {}, "one ")
  _ = append(home(), "log", first, "theirs")
  file_details.chmod("home/log", 0o600)
  file_details.make_hard_link("home/log", "other")

  second = append(home(), "log", first, "two ")
  own = file_details.metadata_in(home(), "log") else panic("it was just written")
  _ = append(home(), "log", second, "three")
  expect io.read("home/log") == "one two three".bytes and io.read("other") == "one theirs".bytes
  expect own.mode == 0o600 and home().stat("log")?.inode == own.inode
}
