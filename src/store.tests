import ./samples { question, reading, second }

const evidence: List<Reading> = [reading("battery", 95), reading("load", 100)]

fn store_at(now: Int, all: [Reading]) -> Store {
  var store = Store.new()
  store.set_clock(second(now))
  for one in all { _ = store.add(one) }
  store
}

test "a commit records the decision with its evidence, once" {
  var store = store_at(110, evidence)
  decision = Decision { question: question("a"), committed: second(110), evidence, action: "run" }
  expect store.commit(question("a"), evidence) == decision
  expect store.commit(question("a"), evidence) is none
  expect store.decisions.values() == [decision]
}

test "a commit refuses readings that are expired, too far apart or not stored" {
  early = reading("battery", 94)
  var store = store_at(110, evidence + [early])
  expect store.commit(question("a"), [early, evidence[1]]) is none
  expect store.commit(question("a"), [reading("battery", 96), evidence[1]]) is none
  store.set_clock(second(111))
  expect store.commit(question("a"), evidence) is none
  expect store.decisions.is_empty()
}

test "the clock can't go back, and a reading can't be from the future or change a stored one" {
  var store = store_at(100, evidence)
  expect store.set_clock(second(99)) fails :clock_goes_back(_)
  expect store.add(reading("load", 101)) fails :future_reading(_)
  expect store.add(reading("load", 100, 7)) fails :conflicting_reading
  expect not store.add(reading("load", 100))
}
