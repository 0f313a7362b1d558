// Files whose checksums are right, but which no run could have written.
import system { FakeDisk }
import ./samples { question, reading, second }

with Fs, Disk, FileInfo, FileControl = FakeDisk.new()

const evidence: List<Reading> = [reading("battery", 95), reading("load", 100)]

// The clock is at second 100.
fn forge(readings: List<Reading>, decisions: List<Decision> = []) {
  io.make_folders("home")
  write_manifest("home", Manifest {
    now: second(100),
    readings: append_batch("home", "readings-0", Extent {}, readings),
    decisions: append_batch("home", "decisions", Extent {}, decisions),
  })
}

test "a saved reading that's from the future, or is there twice, is damage" {
  forge(evidence + [each(reading("grid", 101), evidence[0])])
  expect inspect("home") fails Damaged { file: "readings-0" }
}

test "a saved decision that's from the future is damage" {
  decision = Decision { question: question("a"), committed: second(100), evidence, action: "run" }
  forge(evidence, [decision])
  expect inspect("home").store.decisions.values() == [decision]

  forge(evidence, [Decision { ..decision, committed: second(101) }])
  expect inspect("home") fails Damaged { file: "decisions" }
}
