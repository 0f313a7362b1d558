import ./samples { question, range, reading, second }

const evidence: List<Reading> = [reading("battery", 95), reading("load", 100)]

fn store_at(now: Int, all: [Reading]) -> Store {
  var store = Store.new()
  store.set_clock(second(now))
  for one in all { _ = store.add(one) }
  store
}

test "a commit records the decision with its evidence, once" {
  var store = store_at(110, evidence)
  decision = Decision { question: question("a"), committed: second(110), evidence, action: "run" }
  expect store.commit(question("a"), evidence) == decision
  expect store.commit(question("a"), evidence) is none
  expect store.decisions.values() == [decision]
}

test "a commit refuses readings that are expired, too far apart or not stored" {
  early = reading("battery", 94)
  var store = store_at(110, evidence + [early])
  expect store.commit(question("a"), [early, evidence[1]]) is none
  expect store.commit(question("a"), [reading("battery", 96), evidence[1]]) is none
  store.set_clock(second(111))
  expect store.commit(question("a"), evidence) is none
  expect store.decisions.is_empty()
}

test "the clock can't go back, and a reading can't be from the future or change a stored one" {
  var store = store_at(100, evidence)
  expect store.set_clock(second(99)) fails :clock_goes_back(_)
  expect store.add(reading("load", 101)) fails :future_reading(_)
  expect store.add(reading("load", 100, 7)) fails :conflicting_reading
  expect not store.add(reading("load", 100))
}

test "cleanup keeps what is recent, cited or in use, and nothing else" {
  others = [reading("grid", 1), reading("load", 2), reading("load", 3), reading("load", 99)]
  var store = store_at(100, evidence + others)
  expect store.commit(question("a"), evidence) is not none

  store.set_clock(second(1000))
  for taken in [939, 940] { _ = store.add(reading("load", taken)) }
  expect store.clean_up(60s, one => one == reading("load", 2)) == 4

  expect store.readings.sensors() == ["battery", "load"] and store.readings.count() == 4
  expect store.readings.of_sensor("battery") == [evidence[0]]
  expect store.readings.of_sensor("load") == [reading("load", 2), evidence[1], reading("load", 940)]
}

test "a cleanup of a range takes one sensor's readings, with both ends included" {
  loads = [9, 10, 11, 12, 13].map(taken => reading("load", taken))
  var store = store_at(13, loads + [reading("grid", 11)])
  expect store.clean_up_range(range("load", 10, 12)) == 3
  expect store.clean_up_range(each(range("load", 10, 12), range("solar", 0, 99))) == 0
  expect store.readings.all() == [reading("grid", 11), loads[0], loads[4]]
}

test "a cleanup of a range keeps what is cited" {
  var store = store_at(101, evidence + [reading("load", 99), reading("load", 101)])
  expect store.commit(question("a"), evidence) is not none
  expect store.clean_up_range(range("load", 0, 999)) == 2
  expect store.readings.all() == evidence
}

test "a saved decision is restored only if it would commit again" {
  readings = store_at(100, evidence).readings
  good = Decision { question: question("a"), committed: second(110), evidence, action: "run" }
  expect Store.restore(second(500), readings, [good]) is some(store)
    and store.now == second(500)
    and store.decisions.values() == [good]
  expect Store.restore(second(500), Readings.new(), [good]) is none
  expect Store.restore(second(500), readings, [Decision { ..good, committed: second(111) }]) is none
  expect Store.restore(second(500), readings, [Decision { ..good, action: "rest" }]) is none
  expect Store.restore(second(500), readings, [good, good]) is none
  expect Store.restore(second(109), readings, [good]) is none
}
