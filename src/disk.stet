// Keeps an engine in a folder, which has three files:
//
//     readings-N   a log with a batch of readings for each run
//     decisions    a log with a batch of decisions for each run
//     manifest     the clock, the open transactions, the watches and their switches, and how much
//                  of each log is committed
//
// A run adds to the logs and then replaces the manifest, which commits all of its work at once. If
// a cleanup has removed readings, the rest go in a new log. N takes turns at being 0 and 1, so that
// every other name in the folder is safe for the user's own files. That's also why the switches
// have no log of their own.
//
// A command opens the folder once, and reaches each file through that handle. So it stays with the
// store that it locked and read, even if another one takes the folder's name.
import bytes { Anywhere, Bytes }
import crc
import io
import ./engine { Engine }
import ./events { Event }
import ./logs { Extent }
import ./readings { Reading, Readings }
import ./store { Decision, Store }
import ./switches { Switch, Switches }
import ./transactions { Transaction }
import ./watches { Watches }

pub data Damaged { file: Text }

data Manifest {
  now: Moment = Moment.epoch(),
  open: List<Transaction> = [],
  generation: Size = 0,  // The N in the name of the readings' log.
  readings: Extent = Extent {},
  decisions: Extent = Extent {},
  watches: Watches = Watches {},
  switches: List<Switch> = [],
}

Manifest is Bytes { is_saved = true }

const manifest_name = "manifest"
const decisions_name = "decisions"
const readings_prefix = "readings-"

fn Manifest.readings_name(self) -> Text { "{readings_prefix}{@generation}" }

// A store that an earlier version made may have any N, and then takes turns within that pair.
fn Manifest.other_generation(self) -> Size {
  claim result != @generation

  @generation ^ 1
}

fn Manifest.old_log_name(self) -> Text { "{readings_prefix}{@other_generation()}" }

// Saves what `work` does to the engine, unless it fails, and returns the events once they're
// durable.
pub fn change<E>(path: Path, work: fn(edit Engine) fails E) -> List<Event> {
  // Apart from a new store's first one, a manifest is only saved after the logs that it describes.
  claim before write_manifest(_, manifest) {
    (last write_logs returned logged and manifest == logged)
      or (last read_manifest returned none and manifest == Manifest {})
  }

  // Neither the events nor a removal come before that manifest is saved, and all that's ever
  // removed is the log that it doesn't use.
  claim if succeeds { is_committed() }
  claim before io.Folder.remove(_, name, _) {
    is_committed() and last write_logs returned logged and name == logged.old_log_name()
  }

  // There's no other way to change or remove a file.
  claim never uses files except [
    files.read,
    io.Folder.open_or_create,
    io.Folder.lock,
    io.Folder.sync,
    io.Folder.remove,
    write_manifest,
    logs.append,
  ]
  claim never uses logs.append except [write_logs]
  claim io.Folder.open_or_create.calls.size <= 1

  folder = io.Folder.open_or_create(path)
  _lock = folder.lock()
  stamp = folder.stat(manifest_name)
  saved = read_manifest(folder)
  var engine = load(folder, saved else Manifest {})
  work(edit engine)
  check_manifest_is_unchanged(folder, stamp)
  commit(folder, saved else create_store(folder), engine)
  engine.events
}

spec fn is_committed() -> Bool {
  last write_logs returned logged
    and last write_manifest(_, written) returned _
    and written == logged
}

// The lock only keeps out other runs, and not someone who puts a backup's files in the folder.
fn check_manifest_is_unchanged(folder: io.Folder, stamp: io.Stat?) {
  if folder.stat(manifest_name) != stamp { fail folder.error(manifest_name, :changed) }
}

// A new store gets an empty manifest before any log. So a log never exists without a manifest, and
// a store that has lost its own isn't taken for a new one.
fn create_store(folder: io.Folder) -> Manifest {
  empty = Manifest {}
  write_manifest(folder, empty)
  empty
}

fn commit(folder: io.Folder, saved: Manifest, engine: Engine) {
  manifest = write_logs(folder, saved, engine)
  write_manifest(folder, manifest)

  // The work is committed, so this mustn't make the run fail. The next run tries again.
  remove_old_log(folder, manifest) catch e { Log.line("fresh: couldn't remove an old log: {e}") }
}

// Sees the store between runs.
pub fn inspect(path: Path) -> Engine {
  // The slash is only for an error's message, where it shows that a folder was wanted.
  folder = io.Folder.open_to_read("{path}/")
  _lock = folder.lock(shared: true)
  load(folder, read_manifest(folder) else Manifest {})
}

fn load(folder: io.Folder, manifest: Manifest) -> Engine {
  var readings = Readings.new()
  for reading in read_log<Reading>(folder, manifest.readings_name(), manifest.readings) {
    if reading.taken > manifest.now or readings.add(reading) is not :added {
      fail Damaged { file: manifest.readings_name() }
    }
  }

  decisions = read_log<Decision>(folder, decisions_name, manifest.decisions)
  switches = Switches.restore(manifest.switches) else fail Damaged { file: manifest_name }
  store = Store.restore(manifest.now, readings, decisions, switches)
    else fail Damaged { file: decisions_name }
  Engine.resume(store, manifest.open, manifest.watches) else fail Damaged { file: manifest_name }
}

// Returns the manifest that would commit what was written.
fn write_logs(folder: io.Folder, saved: Manifest, engine: Engine) -> Manifest {
  claim if succeeds {
    result.now == engine.store.now
      and result.open == engine.open
      and identical(result.watches, engine.watches)
      and result.switches == engine.store.switches.all
  }

  // Each log gets what has changed, and the manifest says how far it now goes.
  claim if succeeds {
    last Engine.changes(asked) returned changes
      and identical(asked, engine)
      and result.generation
        == (if changes.replaces_readings { saved.other_generation() } else { saved.generation })
      and append_batch<Reading>(
        name: result.readings_name(),
        committed: if changes.replaces_readings { Extent {} } else { saved.readings },
        batch: changes.readings,
      ) returned (result.readings)
      and append_batch<Decision>(
        name: decisions_name,
        committed: saved.decisions,
        batch: changes.decisions,
      ) returned (result.decisions)
  }

  changes = engine.changes()
  var next = Manifest {
    ..saved,
    now: engine.store.now,
    open: engine.open,
    watches: engine.watches,
    switches: engine.store.switches.all,
  }

  if changes.replaces_readings {
    next.generation = saved.other_generation()
    next.readings = Extent {}
  }

  next.readings = append_batch(folder, next.readings_name(), next.readings, changes.readings)
  next.decisions = append_batch(folder, decisions_name, next.decisions, changes.decisions)
  next
}

fn remove_old_log(folder: io.Folder, manifest: Manifest) {
  old_log = manifest.old_log_name()
  if folder.exists(old_log) { folder.remove(old_log) }
}

fn read_log<T: Bytes<Anywhere> + Owned>(
  folder: io.Folder,
  name: Str,
  committed: Extent,
) -> List<T> {
  contents = logs.read(folder, name, committed) else fail Damaged { file: name }
  var records = List<T>(), at = 0
  while at < contents.size {
    records.append(bytes.try_decode_at<List<T>>(contents, edit at) else fail Damaged { file: name })
  }

  records
}

fn append_batch<T: Bytes<Anywhere> + Owned>(
  folder: io.Folder,
  name: Str,
  committed: Extent,
  batch: List<T>,
) -> Extent {
  claim if succeeds {
    if batch.is_empty() {
      result == committed
    } else {
      logs.append(folder, name, committed, bytes.encode(batch)) returned result
    }
  }

  if batch.is_empty() { return committed }
  logs.append(folder, name, committed, bytes.encode(batch))
}

// Returns none if nothing has been saved in the folder.
fn read_manifest(folder: io.Folder) -> Manifest? {
  contents = folder.read(manifest_name) catch io.Error { reason: :missing, .. } {
    has_log = folder.list_names().any(name => name == decisions_name or is_readings_log(name))
    if has_log { fail Damaged { file: manifest_name } }
    return none
  }

  // A run that was killed may have left a manifest that a power cut could still undo.
  folder.sync()

  if contents.le32(0) is some(checksum) and checksum == crc.crc32c(0, contents[4..]) {
    if bytes.try_decode<Manifest>(contents[4..]) is some(manifest) { return manifest }
  }

  fail Damaged { file: manifest_name }
}

fn write_manifest(folder: io.Folder, manifest: Manifest) {
  claim if succeeds { io.Folder.save(durable: true) returned _ }

  contents = bytes.encode(manifest)
  folder.save(manifest_name, concat([crc.crc32c(0, contents).le_bytes(), contents]))
}

// A store uses only two numbers, but one from an earlier version may use any pair, and without its
// manifest there's no telling which.
fn is_readings_log(name: Str) -> Bool {
  name.strip_prefix(readings_prefix) is some(number) and number.to_u64() is not none
}
