// Makes an engine from what was saved, and says what has to be saved after a run.
part of engine

// Returns none if the open transactions or the watches don't fit the store.
pub fn Engine.resume(
  take store: Store,
  take open: List<Transaction>,
  take watches: Watches,
) -> Engine? {
  claim (result is not none)
    == (are_intact(old open, old store) and are_on_schedule(old watches, old open, old store))
  claim if result is some(engine) {
    identical(engine.store, old store)
      and identical(engine.loaded, old store)
      and engine.open == old open
      and identical(engine.watches, old watches)
      and engine.events.is_empty()
  }

  var names = Set<Text>()
  for at, transaction in open {
    invariant every name: Text {
      names.has(name) == open[..at].any(one => one.question.name == name)
    }

    if names.has(transaction.question.name) or not transaction.can_resume(store) { return none }
    names.add(transaction.question.name)
  }

  if watches.running.any(running => running.next_round < store.now) { return none }
  if open.any(transaction => watches.reserves(transaction.question.name)) { return none }
  if store.decisions.any((name, _) => watches.reserves(name)) { return none }
  Engine { loaded: proof_only(store), store, open, watches }
}

// What has to be saved. The readings are added to the saved ones, unless they replace them.
pub data Changes { readings: List<Reading>, replaces_readings: Bool, decisions: List<Decision> }

pub fn Engine.changes(self) -> Changes {
  claim @loaded.decisions.values() + result.decisions == @store.decisions.values()
  claim every reading: Reading {
    @store.readings.stores(reading)
      == (result.readings.has(reading)
        or (@loaded.readings.stores(reading) and not result.replaces_readings))
  }

  var readings = List<Reading>(), decisions = List<Decision>(), replaces_readings = false
  for at, event in @events {
    invariant readings == readings_in(@events[..at]) and decisions == decisions_in(@events[..at])
    invariant replaces_readings == has_removals(@events[..at])

    match event.happening {
      :stored(reading) => readings.push(reading)
      :committed(decision) => decisions.push(decision)
      :cleaned(removed, _) => if removed > 0 { replaces_readings = true }
      :waiting(_)
        | :picked(_, _)
        | :expired(_, _)
        | :timed_out(_)
        | :switched(_)
        | :holds(_, _) => {}
    }
  }

  if replaces_readings { readings = @store.readings.all() }
  Changes { readings, replaces_readings, decisions }
}
