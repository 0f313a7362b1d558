// Files whose checksums are right, but which no run could have written.
import system { FakeDisk }
import ./samples { question, reading, second }
import ./transactions { Attempt, Plan }
import ./watches { Running, Watch }

with Fs, Disk, FileInfo, FileControl = FakeDisk.new()

const evidence: List<Reading> = [reading("battery", 95), reading("load", 100)]

// The clock is at second 100.
fn forge(
  readings: List<Reading>,
  decisions: List<Decision> = [],
  open: List<Transaction> = [],
  watches: Watches = Watches {},
  switches: List<Switch> = [],
) {
  home = io.Folder.open_or_create("home")
  write_manifest(home, Manifest {
    now: second(100),
    open,
    watches,
    switches,
    readings: append_batch(home, "readings-0", Extent {}, readings),
    decisions: append_batch(home, "decisions", Extent {}, decisions),
  })
}

test "a saved reading that's from the future, or is there twice, is damage" {
  forge(evidence + [each(reading("grid", 101), evidence[0])])
  expect inspect("home") fails Damaged { file: "readings-0" }
}

test "a saved decision that's from the future is damage" {
  decision = Decision { question: question("a"), committed: second(100), evidence, action: "run" }
  forge(evidence, [decision])
  expect inspect("home").store.decisions.values() == [decision]

  forge(evidence, [Decision { ..decision, committed: second(101) }])
  expect inspect("home") fails Damaged { file: "decisions" }
}

test "a saved transaction that's overdue, is there twice or has lost a reading is damage" {
  attempt = Attempt { evidence, ends: second(101) }
  working = Transaction { question: question("a"), takes: 1s, deadline: second(105), attempt }
  forge(evidence, open: [working])
  expect inspect("home").open == [working]

  match each(0..3) {
    0 => forge(evidence, open: [Transaction { ..working, deadline: second(99) }])
    1 => forge(evidence, open: [working, working])
    else => forge([evidence[0]], open: [working])
  }

  expect inspect("home") fails Damaged { file: "manifest" }
}

test "a saved switch that breaks a hold, or doesn't match its decision, is damage" {
  decision = Decision { question: question("a#1"), committed: second(100), evidence, action: "run" }
  good = Switch { watch: "a", at: second(100), action: "run", hold: 1s, cause: :decision("a#1") }
  watches = Watches { rounds: Map.of_pairs([("a", 1)]) }
  forge(evidence, [decision], watches: watches, switches: [good])
  expect inspect("home").store.switches.all == [good]

  forge(evidence, [decision], watches: watches, switches: [good, Switch { ..good, action: "rest" }])
  expect inspect("home") fails Damaged { file: "manifest" }

  forge(evidence, [decision], watches: watches, switches: [
    each(
      Switch { ..good, at: second(99) },
      Switch { ..good, action: "rest" },
      Switch { ..good, cause: :decision("a#2") },
    ),
  ])
  expect inspect("home") fails Damaged { file: "decisions" }
}

test "a saved watch that's overdue, or whose next round's name is taken, is damage" {
  watch = Watch { plan: Plan { question: question("a"), takes: 0s, timeout: 5s }, period: 5s }
  running = Running { watch, next_round: second(105) }
  watches = Watches { running: [running], rounds: Map.of_pairs([("a", 1)]) }
  forge(evidence, watches: watches)
  expect inspect("home").watches == watches

  next = question("a#2")
  decision = Decision { question: next, committed: second(100), evidence, action: "run" }
  waiting = Transaction { question: next, takes: 0s, deadline: second(105), attempt: none }
  overdue = Watches { ..watches, running: [Running { ..running, next_round: second(99) }] }
  match each(0..3) {
    0 => forge(evidence, watches: overdue)
    1 => forge(evidence, [decision], watches: watches)
    else => forge([], open: [waiting], watches: watches)
  }

  expect inspect("home") fails Damaged { file: "manifest" }
}

test "a store whose log has a higher number is still read, and cleaned up" {
  home = io.Folder.open_or_create("home")
  readings = append_batch(home, "readings-7", Extent {}, evidence)
  write_manifest(home, Manifest { now: second(100), generation: 7, readings })

  _ = change("home", (edit engine) => engine.apply(:cleanup(0s)))
  expect inspect("home").store.readings.all() == [evidence[1]]
  expect io.list_names("home") == ["manifest", "readings-6"]
}

test "a log of any number with no manifest is damage, and not a new store" {
  _ = append_batch(
    io.Folder.open_or_create("home"),
    "readings-{each(0, 1, 7)}",
    Extent {},
    evidence,
  )
  expect inspect("home") fails Damaged { file: "manifest" }
}

test "a run saves nothing if another store's files are put in its folder while it works" {
  forge(evidence)
  _ = change("other", (edit engine) => engine.apply(:reading("grid", 0, none)))
  (is_moved, names) = (each(true, false), io.list_names("other"))
  files = names.map(name => io.read("other/{name}"))

  expect change("home", (edit engine) => {
    engine.apply(:reading("solar", 5, none))
    for index, name in names {
      if is_moved {
        io.rename("other/{name}", "home/{name}")
      } else {
        file = io.open_to_write("home/{name}")
        file.resize(0)
        file.add(files[index])
      }
    }
  }) fails io.Error { reason: :changed, .. }

  expect io.list_names("home").map(name => io.read("home/{name}")) == files
}
