// A file that only grows, of which only the first part counts. The caller keeps that part's extent
// elsewhere, so a write that a crash cut short is never mistaken for damage, nor damage for a
// crash.
import crc
import file_details
import io
import system

pub data Extent { size: Size = 0, checksum: u32 = 0 }

// Returns none if the committed part is missing, short or changed.
pub fn read(folder: io.Folder, name: Str, committed: Extent) -> List<u8>? {
  if committed.size == 0 { return some([]) }
  file = folder.open(target_of(folder, name)) catch io.Error { reason: :missing, .. } {
    return none
  }

  contents = try file.read_exact(0, committed.size)
  if crc.crc32c(0, contents) == committed.checksum { contents } else { none }
}

// Writes over whatever follows the committed part, and returns the new extent once it's durable.
pub fn append(folder: io.Folder, name: Str, committed: Extent, more: [u8]) -> Extent {
  claim if succeeds { io.Appender.sync returned _ }

  target = target_of(folder, name)
  unshare(folder, target, committed)
  var log = folder.open_appender(target)
  log.cut_to(committed.size)
  log.add(more)
  log.sync()
  Extent { size: log.size, checksum: crc.crc32c(committed.checksum, more) }
}

// A log that has another hard link may be another store's too, which may have committed more of it.
// So it's replaced by a copy. A link that's made after this is safe, since that store can't have
// committed more than this one.
fn unshare(folder: io.Folder, name: Str, committed: Extent) {
  if file_details.metadata_in(folder, name) is some(file) and file.links > 1 {
    folder.save(name, read(folder, name, committed) else fail folder.error(name, :changed))
  }
}

// A log may be a symbolic link to a file elsewhere in the folder, which a Folder doesn't follow.
fn target_of(folder: io.Folder, name: Str) -> Text {
  if folder.stat(name)?.kind != :link { return name }
  system.decode_file_name(file_details.link_target_in(folder, name)).trim_prefix("./")
}
