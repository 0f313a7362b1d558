// The clock, the readings, the committed decisions and the switches. Only this module can change
// them, so its claims hold whatever the engine does.
import bytes { Bytes }
import ./demand { Demand, Span }
import ./policy { Policy }
import ./readings { Reading, Readings, SensorRange }
import ./refusals { Refusal }
import ./switches { Answer, Switch, Switches }

// What a transaction is to decide.
pub data Question { name: Text, demand: Demand, policy: Policy }

pub data Decision { question: Question, committed: Moment, evidence: List<Reading>, action: Text }
pub Decision is Bytes { is_saved = true }

pub type Store {
  pub readonly now: Moment,
  pub readonly readings: Readings,
  pub readonly decisions: Map<Text, Decision>,  // By name, in the order of their commits.
  pub readonly switches: Switches = Switches.new(),
}
  // No decision has committed on an expired reading, or on readings too far apart.
  claim every _, decision in @decisions {
    decision.question.demand.is_compatible(decision.evidence, decision.committed)
  }
  // Each decision's action is the one that its rules give for its evidence.
  claim every _, decision in @decisions {
    decision.question.policy.calls_for(decision.evidence, decision.action)
  }
  // Every reading that a decision cites is stored.
  claim every _, decision in @decisions {
    every cited in decision.evidence { @readings.stores(cited) }
  }
  // Each decision is found by its own name.
  claim every name, decision in @decisions { decision.question.name == name }
  // Nothing is from the future, and the clock never goes back.
  claim every _, decision in @decisions { decision.committed <= @now }
  claim @readings.has_none_after(@now)
  claim every method { old @now <= @now }
  // No decision is ever changed or dropped.
  claim every method {
    every name, decision in (old self).decisions { @decisions.get(name) == decision }
  }
  // A switch on a decision was made at the instant of its commit, and to its action.
  claim every switch in @switches.all { is_backed(switch, @decisions.values(), @now) }
  // No switch is ever changed or dropped.
  claim every method {
    @switches.all.first_items((old @switches).all.size) == (old @switches).all
  }

spec fn is_backed(switch: Switch, decisions: [Decision], now: Moment) -> Bool {
  switch.at <= now
    and if switch.cause is :decision(name) {
      any decision in decisions {
        decision.question.name == name
          and decision.committed == switch.at
          and decision.action == switch.action
      }
    }
}

pub fn Store.new() -> Store {
  Store { now: Moment.epoch(), readings: Readings.new(), decisions: Map() }
}

// Whether the decision could have been committed, by now, on these readings.
spec fn Decision.is_justified(self, readings: Readings, now: Moment) -> Bool {
  @committed <= now
    and @question.demand.is_available(readings, @evidence, @committed)
    and @question.policy.calls_for(@evidence, @action)
}

// Commits each saved decision again, and returns none unless they all come out the same, and
// back the switches.
pub fn Store.restore(
  now: Moment,
  take readings: Readings,
  decisions: [Decision],
  take switches: Switches = Switches.new(),
) -> Store? {
  proved require readings.has_none_after(now)
  claim if result is some(store) {
    store.now == now
      and identical(store.readings, old readings)
      and store.decisions.values() == decisions
      and identical(store.switches, old switches)
  }

  claim (result is not none)
    == ((every i, decision in decisions {
      decision.is_justified(old readings, now)
        and every j in 0..i { decisions[j].question.name != decision.question.name }
    }) and every switch in (old switches).all { is_backed(switch, decisions, now) })

  var store = Store { now, readings, decisions: Map() }
  for at, decision in decisions {
    invariant store.decisions.values() == decisions[..at]

    if decision.committed > now { return none }
    if store.commit_at(decision.committed, decision.question, decision.evidence) != decision {
      return none
    }
  }

  if not switches.all.all(switch => store.backs(switch)) { return none }
  store.switches = switches
  store
}

// Whatever the store has come to hold, loading it again isn't refused.
pub proof fn every_store_can_be_restored(store: Store) {
  claim Store.restore(store.now, store.readings, store.decisions.values(), store.switches)
    is not none
}

pub fn Store.set_clock(edit self, now: Moment) {
  claim fails == (now < old @now)
  claim identical(self, Store { ..old self, now: max(old @now, now) })

  if now < @now { fail Refusal.clock_goes_back(@now) }
  @now = now
}

// Returns false if the same reading was already stored.
pub fn Store.add(edit self, reading: Reading) -> Bool {
  claim fails
    == (reading.taken > old @now
      or ((old @readings).value_at(reading.sensor, reading.taken) is some(value)
        and value != reading.value))
  claim if succeeds { result == not (old @readings).stores(reading) }
  claim every other: Reading {
    @readings.stores(other)
      == ((old self).readings.stores(other) or (succeeds and other == reading))
  }

  if reading.taken > @now { fail Refusal.future_reading(@now) }
  match @readings.add(reading) {
    :added => true
    :repeated => false
    :conflicting => fail Refusal.conflicting_reading
  }
}

// Checks the evidence again, at the store's own time, and records the decision if it passes.
pub fn Store.commit(edit self, question: Question, evidence: [Reading]) -> Decision? {
  claim (result is not none)
    == (question.demand.is_available(old @readings, evidence, old @now)
      and not (old @decisions).has(question.name))
  claim if result is some(decision) {
    @decisions.get(question.name) == decision
      and @decisions.values() == (old @decisions).values() + [decision]
      and decision.question == question
      and decision.evidence == evidence
      and decision.committed == old @now
      and question.policy.calls_for(evidence, decision.action)
  }

  claim if result is none { identical(self, old self) }

  @commit_at(@now, question, evidence)
}

fn Store.commit_at(edit self, at: Moment, question: Question, evidence: [Reading]) -> Decision? {
  proved require at <= @now

  if @decisions.has(question.name) { return none }
  if not question.demand.accepts(evidence, at) { return none }
  if not evidence.all(reading => @readings.has(reading)) { return none }

  action = question.policy.action(evidence)
  decision = Decision { question, committed: at, evidence: copy evidence, action }
  @decisions[question.name] = decision
  decision
}

pub fn Store.call_for(edit self, switch: Switch) -> Answer {
  proved require switch.at == @now and @backs(switch)
  claim (result is :switched) == switch.is_allowed_after((old @switches).all)
  claim @switches.all
    == if result is :switched { (old @switches).all + [switch] } else { (old @switches).all }

  @switches.call_for(switch)
}

pub fn Store.backs(self, switch: Switch) -> Bool {
  claim result == is_backed(switch, @decisions.values(), @now)

  match switch.cause {
    :decision(name) => @decisions.get(name) is some(decision)
      and decision.committed == switch.at
      and decision.action == switch.action
    :fallback => switch.at <= @now
  }
}

pub spec fn Store.cites(self, reading: Reading) -> Bool {
  any _, decision in @decisions { decision.evidence.has(reading) }
}

fn Store.cited_readings(self) -> Set<Reading> {
  claim every reading: Reading { result.has(reading) == @cites(reading) }

  var cited = Set<Reading>()
  for _, decision in @decisions { cited.extend(decision.evidence) }
  cited
}

// Removes the readings that are older than `max_age`, unless they're cited or in use, and returns
// how many.
pub fn Store.clean_up(edit self, max_age: Span, is_in_use: fn(Reading) -> Bool) -> Size {
  claim every reading: Reading {
    @readings.stores(reading)
      == ((old self).readings.stores(reading)
        and (@now - reading.taken <= max_age or @cites(reading) or is_in_use(reading)))
  }

  claim if result == 0 {
    every reading: Reading { @readings.stores(reading) == (old @readings).stores(reading) }
  }

  now = @now
  @remove_uncited(reading => now - reading.taken > max_age, is_in_use)
}

// Removes the readings in the range, unless they're cited, and returns how many.
pub fn Store.clean_up_range(edit self, range: SensorRange) -> Size {
  claim every reading: Reading {
    @readings.stores(reading)
      == ((old self).readings.stores(reading) and (not range.covers(reading) or @cites(reading)))
  }

  claim if result == 0 {
    every reading: Reading { @readings.stores(reading) == (old @readings).stores(reading) }
  }

  @remove_uncited(reading => range.covers(reading), _ => false)
}

// Every removal goes through here, so none takes a decision's evidence. `is_spared` is asked last,
// since it may be slow.
fn Store.remove_uncited(
  edit self,
  is_target: fn(Reading) -> Bool,
  is_spared: fn(Reading) -> Bool,
) -> Size {
  cited = @cited_readings()
  @readings.retain(reading => not is_target(reading) or cited.has(reading) or is_spared(reading))
}
