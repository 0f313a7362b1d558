// Runs transactions against a store, as the steps of a script add readings and move the clock.
//
// A transaction waits until there's a compatible set, works on that set for a while, and then
// commits. If the store refuses the set by then, it starts again. It does so at once if a cleanup
// of a range removes part of the set, or if the set is sure to expire and a new reading gives it
// one that will last. It gives up at its deadline.
// A watch begins one such transaction for each of its rounds.
import ./demand { Span }
import ./events { Event, decisions_in, has_removals, note, readings_in, switches_in }
import ./readings { Reading, SensorRange, Value }
import ./refusals { Refusal, is_out_of_range }
import ./store { Decision, Question, Store }
import ./switches { Switch }
import ./transactions { Attempt, Plan, Transaction }
import ./watches { Watch, Watches }

// How far an `at` may move the clock, once that has been set. A new store's is in 1970.
const max_jump_days = 90
const start_of_1971 = Moment.from_seconds(31_536_000)

pub type Step =
  | at(Moment)
  | at_least(Moment)
  | wait(Span)
  | reading(sensor: Text, value: Value, taken: Moment?)
  | decide(Plan)
  | watch(Watch)
  | unwatch(name: Text)
  | cleanup(max_age: Span)
  | cleanup_range(SensorRange)

// What has to be saved. The readings are added to the saved ones, unless they replace them.
pub data Changes { readings: List<Reading>, replaces_readings: Bool, decisions: List<Decision> }

pub type Engine {
  pub readonly store: Store,
  pub readonly open: List<Transaction>,  // In the order in which they began.
  pub readonly watches: Watches,
  pub readonly events: List<Event> = [],  // All that has happened since the engine was made.
  pub readonly loaded: ProofOnly<Store>,  // The store before those events.
}
  claim are_intact(@open, @store)
  claim are_on_schedule(@watches, @open, @store)
  // The events tell how the store has changed, which matters because they decide what's saved.
  claim @store.decisions.values() == @loaded.decisions.values() + decisions_in(@events)
  claim @store.switches.all == @loaded.switches.all + switches_in(@events)
  claim has_removals(@events) or every reading: Reading {
    @store.readings.stores(reading)
      == (@loaded.readings.stores(reading) or readings_in(@events).has(reading))
  }
  // A transaction waits only while there's no compatible set. A load doesn't check this, since
  // that would repeat every waiting transaction's search for each command.
  claim every pub method {
    if (old self).waits_only_without_set() { @waits_only_without_set() }
  }
  // It works on a set that's sure to expire only while there's none that would last. Nor does a
  // load check this, since an earlier version may have saved one that does.
  claim every pub method {
    if (old self).misses_no_lasting_set() { @misses_no_lasting_set() }
  }
  // A transaction works on the best set that there was when it picked.
  claim every pub method { @has_best_sets_since(old self) }
  // It commits that very set when the work ends, unless the set or the deadline has expired by
  // then, or one of its readings has been removed. `stores_after` says which steps can do that.
  claim every pub method { @keeps_good_sets_of(old self) }
  // A transaction stays open until it commits or reaches its deadline, and never commits after it.
  claim every pub method {
    every transaction in (old self).open {
      @accounts_for(transaction.question, transaction.deadline)
    }
  }

spec fn Engine.accounts_for(self, question: Question, deadline: Moment) -> Bool {
  if @store.decisions.get(question.name) is some(decision) {
    decision.question == question and decision.committed <= deadline
  } else if any open in @open { open.question.name == question.name } {
    any open in @open { open.question == question and open.deadline == deadline }
  } else {
    deadline <= @store.now
  }
}

spec fn Engine.waits_only_without_set(self) -> Bool {
  every transaction in @open { transaction.waits_only_without_set(@store) }
}

spec fn Engine.misses_no_lasting_set(self) -> Bool {
  every transaction in @open { transaction.misses_no_lasting_set(@store) }
}

// Each set that's being worked on, and that of each new decision, either was being worked on
// before, or is the best that there is.
spec fn Engine.has_best_sets_since(self, before: Engine) -> Bool {
  (every transaction in @open {
    if transaction.attempt is some(attempt) {
      before.open.has(transaction)
        or transaction.question.demand.is_unbeaten(@store.readings, attempt.evidence, @store.now)
    }
  })
    and every name, decision in @store.decisions {
      before.store.decisions.has(name)
        or before.is_working_on(decision)
        or decision.question.demand.is_unbeaten(
          @store.readings, decision.evidence, decision.committed,
        )
    }
}

spec fn Engine.is_working_on(self, decision: Decision) -> Bool {
  any transaction in @open {
    transaction.question == decision.question
      and transaction.attempt == Attempt { evidence: decision.evidence, ends: decision.committed }
  }
}

spec fn Engine.keeps_good_sets_of(self, before: Engine) -> Bool {
  every transaction in before.open {
    if transaction.attempt is some(attempt)
        and attempt.ends <= transaction.deadline
        and transaction.question.demand.is_available(
          @store.readings, attempt.evidence, attempt.ends,
        ) {
      @open.has(transaction)
        or (@store.decisions.get(transaction.question.name) is some(decision)
          and decision.evidence == attempt.evidence
          and decision.committed == attempt.ends)
    }
  }
}

// Nothing is overdue, each name is free to commit under, and only age can spoil a set that's being
// worked on. So no work goes on with a fresh reading that a cleanup has removed.
spec fn are_intact(open: [Transaction], store: Store) -> Bool {
  every i, transaction in open {
    transaction.is_intact(store)
      and every j in 0..i { open[j].question.name != transaction.question.name }
  }
}

// No round is overdue, and the name of each one that's to come is free.
spec fn are_on_schedule(watches: Watches, open: [Transaction], store: Store) -> Bool {
  (every running in watches.running { store.now <= running.next_round })
    and (every transaction in open { not watches.reserves(transaction.question.name) })
    and every name, _ in store.decisions { not watches.reserves(name) }
}

// Returns none if the open transactions or the watches don't fit the store.
pub fn Engine.resume(
  take store: Store,
  take open: List<Transaction>,
  take watches: Watches,
) -> Engine? {
  claim (result is not none)
    == (are_intact(old open, old store) and are_on_schedule(old watches, old open, old store))
  claim if result is some(engine) {
    identical(engine.store, old store)
      and identical(engine.loaded, old store)
      and engine.open == old open
      and identical(engine.watches, old watches)
      and engine.events.is_empty()
  }

  var names = Set<Text>()
  for at, transaction in open {
    invariant every name: Text {
      names.has(name) == open[..at].any(one => one.question.name == name)
    }

    if names.has(transaction.question.name) or not transaction.can_resume(store) { return none }
    names.add(transaction.question.name)
  }

  if watches.running.any(running => running.next_round < store.now) { return none }
  if open.any(transaction => watches.reserves(transaction.question.name)) { return none }
  if store.decisions.any((name, _) => watches.reserves(name)) { return none }
  Engine { loaded: proof_only(store), store, open, watches }
}

pub fn Engine.apply(edit self, step: Step) {
  claim fails == (old self).refuses(step)
  claim if fails { identical(self, old self) }
  claim if succeeds {
    every open in @open { @store.now < open.due() }
  }

  claim if succeeds and (step is :at(_) | :wait(_) or old @store.now < @store.now) {
    every running in @watches.running { @store.now < running.next_round }
  }

  // Once the clock is past 1970, only a `wait` can move it by more than 90 days.
  claim if step is not :wait(_) and is_past_1970(old @store.now) {
    @store.now - old @store.now <= 24h * 90
  }

  // A switch has only one way into the store, where it's proved to have a cause.
  claim never uses Store.call_for except [Engine.call_for]

  claim if succeeds and step is :decide(plan) {
    @accounts_for(plan.question, old @store.now + plan.timeout)
  }

  // Each step does what it says to the clock and the readings, and no more.
  claim if succeeds {
    @store.now == (old self).clock_after(step) and every reading: Reading {
      @store.readings.stores(reading) == (old self).stores_after(step, reading)
    }
  }

  // No decision commits on a reading that has been removed, unless this step stores it again.
  claim every reading: Reading {
    if @store.cites(reading) and not (old @store).readings.stores(reading) {
      step is :reading(sensor, value, taken)
        and reading == Reading { sensor, value, taken: taken else old @store.now }
    }
  }

  match step {
    :at(moment) => @jump_to(moment)
    :at_least(moment) => if moment > @store.now { @jump_to(moment) }
    :wait(span) => @advance(@time_after(span))
    :reading(sensor, value, taken) =>
      @receive(Reading { sensor, value, taken: taken else @store.now })
    // allow(slow-guard): it only looks through the one name for a #.
    :decide(plan) => @decide(plan)
    :watch(watch) => @watch(watch)
    :unwatch(name) => @watches.stop(name)
    :cleanup(max_age) => @clean_up(max_age)
    :cleanup_range(range) => @clean_up_range(range)
  }

  // A transaction that takes no time, or has no time to wait, ends in the same step.
  spec midway = self
  prove midway.has_best_sets_since(old self)
  prove midway.keeps_good_sets_of(old self)

  // No round can take the name of a transaction that was open, even once that has timed out.
  prove every transaction in (old self).open {
    midway.accounts_for(transaction.question, transaction.deadline)
      and not midway.watches.reserves(transaction.question.name)
  }

  @run_until(@store.now)
  proof best_sets_carry_over(old self, midway, self)
  proof good_sets_carry_over(old self, midway, self)  // And likewise that no good set is dropped.
}

spec fn Engine.refuses(self, step: Step) -> Bool {
  match step {
    :at(moment) => moment < @store.now or @refuses_later_time(moment)
    :at_least(moment) => moment > @store.now and @refuses_later_time(moment)
    :wait(span) => is_past_year_9999(@store.now + span) or @watches.refuses_time(@store.now + span)
    :reading(sensor, value, taken) => (taken else @store.now) > @store.now
      or (@store.readings.value_at(sensor, taken else @store.now) is some(other) and other != value)
    :decide(plan) => @store.decisions.has(plan.question.name)
      or (any open in @open { open.question.name == plan.question.name })
      or is_past_year_9999(@store.now + plan.timeout)
    :watch(watch) =>
      @is_watching(watch.plan.question.name) or is_past_year_9999(@store.now + watch.period)
    :unwatch(name) => not @is_watching(name)
    :cleanup(_) | :cleanup_range(_) => false
  }
}

spec fn Engine.refuses_later_time(self, moment: Moment) -> Bool {
  (is_past_1970(@store.now) and moment - @store.now > 24h * 90) or @watches.refuses_time(moment)
}

spec fn Engine.is_watching(self, name: Text) -> Bool {
  any running in @watches.running { running.watch.plan.question.name == name }
}

spec fn is_past_1970(moment: Moment) -> Bool { moment.seconds() >= 365 * 86_400 }

spec fn is_past_year_9999(moment: Moment) -> Bool { moment.seconds() >= 253_402_300_800 }

spec fn Engine.clock_after(self, step: Step) -> Moment {
  match step {
    :at(moment) => moment
    :at_least(moment) => max(@store.now, moment)
    :wait(span) => @store.now + span
    :reading(_, _, _) | :decide(_) | :watch(_) | :unwatch(_) | :cleanup(_) | :cleanup_range(_) =>
      @store.now
  }
}

spec fn Engine.stores_after(self, step: Step, reading: Reading) -> Bool {
  was_stored = @store.readings.stores(reading)
  match step {
    :reading(sensor, value, taken) => was_stored
      or reading == Reading { sensor, value, taken: taken else @store.now }
    :cleanup(max_age) => was_stored
      and (@store.now - reading.taken <= max_age or @store.cites(reading) or @may_need(reading))
    :cleanup_range(range) => was_stored
      and (reading.sensor != range.sensor
        or reading.taken < range.from
        or reading.taken > range.to
        or @store.cites(reading))
    :at(_) | :at_least(_) | :wait(_) | :decide(_) | :watch(_) | :unwatch(_) => was_stored
  }
}

proof fn best_sets_carry_over(first: Engine, second: Engine, third: Engine) {
  require second.has_best_sets_since(first) and third.follows(second)
  claim third.has_best_sets_since(first)

  // A set that was the best stays so, since time adds no rival.
  prove every transaction in second.open {
    if transaction.attempt is some(attempt) and not first.open.has(transaction) {
      every later: Moment {
        if second.store.now <= later {
          transaction.question.demand.is_unbeaten(third.store.readings, attempt.evidence, later)
        }
      }
    }
  }
}

proof fn good_sets_carry_over(first: Engine, second: Engine, third: Engine) {
  require second.keeps_good_sets_of(first) and third.follows(second)
  claim third.keeps_good_sets_of(first)
}

pub fn Engine.changes(self) -> Changes {
  claim @loaded.decisions.values() + result.decisions == @store.decisions.values()
  claim every reading: Reading {
    @store.readings.stores(reading)
      == (result.readings.has(reading)
        or (@loaded.readings.stores(reading) and not result.replaces_readings))
  }

  var readings = List<Reading>(), decisions = List<Decision>(), replaces_readings = false
  for at, event in @events {
    invariant readings == readings_in(@events[..at]) and decisions == decisions_in(@events[..at])
    invariant replaces_readings == has_removals(@events[..at])

    match event.happening {
      :stored(reading) => readings.push(reading)
      :committed(decision) => decisions.push(decision)
      :cleaned(removed, _) => if removed > 0 { replaces_readings = true }
      :waiting(_)
        | :picked(_, _)
        | :expired(_, _)
        | :timed_out(_)
        | :switched(_)
        | :holds(_, _) => {}
    }
  }

  if replaces_readings { readings = @store.readings.all() }
  Changes { readings, replaces_readings, decisions }
}

// The clock can't be put back, so a date that's far ahead is taken for a slip.
fn Engine.jump_to(edit self, moment: Moment) {
  if @store.now >= start_of_1971 and moment - @store.now > 24h * max_jump_days {
    fail Refusal.jump_too_far(@store.now, max_jump_days)
  }

  @advance(moment)
}

fn Engine.time_after(self, span: Span) -> Moment {
  moment = @store.now + span
  if is_out_of_range(moment) { fail Refusal.time_out_of_range }
  moment
}

fn Engine.decide(edit self, plan: Plan) {
  require not @watches.reserves(plan.question.name)  // A script can't write such a name.
  claim if (old self).misses_no_lasting_set() { @misses_no_lasting_set() }

  name = plan.question.name
  if @store.decisions.has(name) or @open.any(other => other.question.name == name) {
    fail Refusal.name_in_use(name)
  }

  @begin(plan, @time_after(plan.timeout))
}

fn Engine.watch(edit self, watch: Watch) {
  claim fails == (old self).refuses(:watch(watch))
  claim if fails { identical(self, old self) }
  claim @follows(old self)

  @watches.start(watch, @store.now)
  @begin_round(@watches.running.size - 1)
}

fn Engine.begin_round(edit self, index: Int) {
  claim @follows(old self) and @store.now == old @store.now

  plan = @watches.begin_round(index)
  @begin(plan, @store.now + plan.timeout)
}

fn Engine.begin(edit self, plan: Plan, deadline: Moment) {
  proved require @store.now <= deadline
    and not @store.decisions.has(plan.question.name)
    and not @watches.reserves(plan.question.name)
    and every open in @open { open.question.name != plan.question.name }

  @open.push(plan.begin(deadline, @store, edit @events))
}

fn Engine.receive(edit self, reading: Reading) {
  claim fails == (old self).refuses(:reading(reading.sensor, reading.value, reading.taken))
  claim if fails { identical(self, old self) }
  claim if succeeds {
    every other: Reading {
      @store.readings.stores(other) == ((old @store).readings.stores(other) or other == reading)
    }
  }

  claim if (old self).waits_only_without_set() { @waits_only_without_set() }
  claim if (old self).misses_no_lasting_set() { @misses_no_lasting_set() }
  claim @has_best_sets_since(old self)
  claim @open.size == old @open.size
    and every i, before in old @open { @open[i].replaces_only_expiring_set(before, @store) }

  if not @store.add(reading) { return }
  note(edit @events, @store.now, :stored(reading))

  spec added = @store
  for index in 0..@open.size {
    // Picking changes neither the store nor how many transactions are open.
    invariant identical(@store, added) and @open.size == old @open.size
    invariant every i in index..@open.size { @open[i] == (old @open)[i] }
    invariant every i in 0..index { @open[i].replaces_only_expiring_set((old @open)[i], @store) }
    invariant if (old self).waits_only_without_set() {
      every i in 0..index { @open[i].waits_only_without_set(@store) }
    }

    invariant if (old self).misses_no_lasting_set() {
      every i in 0..index { @open[i].misses_no_lasting_set(@store) }
    }

    @open[index].after_reading(reading, @store, edit @events)
  }
}

// What holds between two states if only time has passed, with its rounds, commits and timeouts.
spec fn Engine.follows(self, before: Engine) -> Bool {
  identical(@store.readings, before.store.readings)
    and before.store.now <= @store.now
    and (every name, decision in before.store.decisions { @store.decisions.get(name) == decision })
    and (if before.waits_only_without_set() { @waits_only_without_set() })
    and (if before.misses_no_lasting_set() { @misses_no_lasting_set() })
    and @has_best_sets_since(before)
    and @keeps_good_sets_of(before)
    and (every name: Text {
      if @watches.reserves(name) { before.watches.reserves(name) }
    })
    and every question: Question {
      every deadline: Moment {
        if before.accounts_for(question, deadline) and not before.watches.reserves(question.name) {
          @accounts_for(question, deadline)
        }
      }
    }
}

// Stops the clock at each round on the way, which begins after all else that's due by then. Ties go
// in the order of the running watches.
fn Engine.advance(edit self, moment: Moment) {
  claim fails == (moment < old @store.now or (old @watches).refuses_time(moment))
  claim if fails { identical(self, old self) }
  claim if succeeds {
    @store.now == moment and every running in @watches.running { moment < running.next_round }
  }

  claim @follows(old self)

  @watches.check_rounds_until(moment)
  while @watches.running.find_min_by(running => running.next_round) is some(index)
      and @watches.running[index].next_round <= moment {
    invariant if moment < old @store.now { identical(self, old self) } else { @store.now <= moment }

    // As in `run_until`, each part follows the one before it, so the whole follows the start.
    invariant @follows(old self)

    @run_until(@watches.running[index].next_round)

    spec stopped = self
    @begin_round(index)
    proof follows_in_turn(old self, stopped, self)
  }

  @run_until(moment)
}

// Stops the clock at each commit and deadline on the way. Ties go in the order of `open`.
fn Engine.run_until(edit self, moment: Moment) {
  proved require every running in @watches.running { moment <= running.next_round }
  claim fails == (moment < old @store.now)
  claim if fails { identical(self, old self) }
  claim if succeeds {
    @store.now == moment and every open in @open { moment < open.due() }
  }

  claim @follows(old self)
  claim @watches.has_schedule_of(old @watches)

  while @open.find_min_by(transaction => transaction.due()) is some(index)
      and @open[index].due() <= moment {
    invariant if moment < old @store.now { identical(self, old self) } else { @store.now <= moment }

    // Each part of a pass follows the one before it, so the whole follows the start.
    invariant @follows(old self)

    spec previous = self
    @set_clock(@open[index].due())
    proof follows_in_turn(old self, previous, self)

    spec stopped = self
    @settle(index)
    proof follows_in_turn(old self, stopped, self)  // The commit, the new start or the timeout.
  }

  spec settled = self
  @set_clock(moment)
  proof follows_in_turn(old self, settled, self)  // The time after the last thing that was due.
}

proof fn follows_in_turn(first: Engine, second: Engine, third: Engine) {
  require second.follows(first) and third.follows(second)
  claim third.follows(first)

  best_sets_carry_over(first, second, third)
  good_sets_carry_over(first, second, third)
}

fn Engine.set_clock(edit self, moment: Moment) {
  proved require every open in @open { moment <= open.due() }
  proved require every running in @watches.running { moment <= running.next_round }
  claim @follows(old self)

  @store.set_clock(moment)
}

// Lets a transaction do what's due. If that ends it, and it's a round, its watch may then call for
// an action.
fn Engine.settle(edit self, index: Int) {
  proved require 0 <= index < @open.size and @open[index].due() == @store.now
  claim @follows(old self)
  claim @watches.has_schedule_of(old @watches)

  match @open[index].settle(edit @store, edit @events) {
    :started_again => {}
    :committed(decision) => {
      _ = @open.remove(index)
      if @watches.after_commit(decision) is some(switch) { @call_for(switch) }
    }
    :timed_out => {
      name = @open.remove(index).question.name
      if @watches.after_timeout(name, @store.now) is some(switch) { @call_for(switch) }
    }
  }
}

fn Engine.call_for(edit self, switch: Switch) {
  // Every switch comes from a decision committed at this instant, or from a fallback that's due.
  proved require switch.at == @store.now and @store.backs(switch) and @watches.calls_for(switch)

  match @store.call_for(switch) {
    :already_in_force => {}
    :holds(action) => note(edit @events, @store.now, :holds(switch.watch, action))
    :switched => note(edit @events, @store.now, :switched(switch))
  }
}

spec fn Engine.may_need(self, reading: Reading) -> Bool {
  (any transaction in @open { is_fresh_for(transaction.question, reading, @store.now) })
    or any running in @watches.running {
      is_fresh_for(running.watch.plan.question, reading, @store.now)
    }
}

spec fn is_fresh_for(question: Question, reading: Reading, now: Moment) -> Bool {
  any need in question.demand.needs {
    need.sensor == reading.sensor and now - reading.taken <= need.max_age
  }
}

fn Engine.clean_up(edit self, max_age: Span) {
  claim every reading: Reading {
    @store.readings.stores(reading) == (old self).stores_after(:cleanup(max_age), reading)
  }

  claim if (old self).misses_no_lasting_set() { @misses_no_lasting_set() }

  now = @store.now
  removed = @store.clean_up(
    max_age,
    reading => @open.any(open => open.question.demand.could_use(reading, now))
      or @watches.could_use(reading, now),
  )
  note(edit @events, @store.now, :cleaned(removed, @store.readings.count()))
}

fn Engine.clean_up_range(edit self, range: SensorRange) {
  claim every reading: Reading {
    @store.readings.stores(reading) == (old self).stores_after(:cleanup_range(range), reading)
  }

  // Exactly the transactions that lose a reading start again.
  claim @open.size == old @open.size and every i, before in old @open {
    if before.has_lost_reading(old @store, @store) {
      @open[i].is_restart_of(before, @store)
    } else {
      @open[i] == before
    }
  }

  claim if (old self).waits_only_without_set() { @waits_only_without_set() }
  claim if (old self).misses_no_lasting_set() { @misses_no_lasting_set() }
  claim @has_best_sets_since(old self)
  claim @keeps_good_sets_of(old self)

  was_stored = @open.map(transaction => transaction.stored_evidence(@store))
  removed = @store.clean_up_range(range)
  note(edit @events, @store.now, :cleaned(removed, @store.readings.count()))

  for index in 0..@open.size {
    invariant every i in index..@open.size { @open[i] == (old @open)[i] }
    invariant every i in 0..index {
      if (old @open)[i].has_lost_reading(old @store, @store) {
        @open[i].is_restart_of((old @open)[i], @store)
      } else {
        @open[i] == (old @open)[i]
      }
    }

    @open[index].after_range(was_stored[index], @store, edit @events)
  }
}
