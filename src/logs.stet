// A file that only grows, of which only the first part counts. The caller keeps that part's extent
// elsewhere, so a write that a crash cut short is never mistaken for damage, nor damage for a
// crash.
import crc
import io

pub data Extent { size: Size = 0, checksum: u32 = 0 }

// Returns none if the committed part is missing, short or changed.
pub fn read(path: Path, committed: Extent) -> List<u8>? {
  if committed.size == 0 { return some([]) }
  file = io.open(path) catch io.Error { reason: :missing, .. } { return none }
  contents = try file.read_exact(0, committed.size)
  if crc.crc32c(0, contents) == committed.checksum { contents } else { none }
}

// Writes over whatever follows the committed part, and returns the new extent once it's durable.
pub fn append(path: Path, committed: Extent, more: [u8]) -> Extent {
  claim if succeeds { io.Appender.sync returned _ }

  var log = io.open_appender(path)
  log.cut_to(committed.size)
  log.add(more)
  log.sync()
  Extent { size: log.size, checksum: crc.crc32c(committed.checksum, more) }
}
