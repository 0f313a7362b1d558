// Takes one step of a script. The steps that only move the clock are in clock.stet.
part of engine

pub type Step =
  | at(Moment)
  | at_least(Moment)
  | wait(Span)
  | reading(sensor: Text, value: Value, taken: Moment?)
  | decide(Plan)
  | watch(Watch)
  | unwatch(name: Text)
  | cleanup(max_age: Span)
  | cleanup_range(SensorRange)

pub fn Engine.apply(edit self, step: Step) {
  claim fails == (old self).refuses(step)
  claim if fails { identical(self, old self) }
  claim if succeeds {
    every open in @open { @store.now < open.due() }
  }

  claim if succeeds and (step is :at(_) | :wait(_) or old @store.now < @store.now) {
    every running in @watches.running { @store.now < running.next_round }
  }

  // Once the clock is past 1970, only a `wait` can move it by more than 90 days.
  claim if step is not :wait(_) and is_past_1970(old @store.now) {
    @store.now - old @store.now <= 24h * 90
  }

  // A switch has only one way into the store, where it's proved to have a cause.
  claim never uses Store.call_for except [Engine.call_for]

  claim if succeeds and step is :decide(plan) {
    @accounts_for(plan.question, old @store.now + plan.timeout)
  }

  // Each step does what it says to the clock and the readings, and no more.
  claim if succeeds {
    @store.now == (old self).clock_after(step) and every reading: Reading {
      @store.readings.stores(reading) == (old self).stores_after(step, reading)
    }
  }

  // No decision commits on a reading that has been removed, unless this step stores it again.
  claim every reading: Reading {
    if @store.cites(reading) and not (old @store).readings.stores(reading) {
      step is :reading(sensor, value, taken)
        and reading == Reading { sensor, value, taken: taken else old @store.now }
    }
  }

  // This gives `follows` the transactions to carry over, for a step that moves the clock.
  prove every transaction in @open {
    @accounts_for(transaction.question, transaction.deadline)
      and not @watches.reserves(transaction.question.name)
  }

  match step {
    :at(moment) => @jump_to(moment)
    :at_least(moment) => if moment > @store.now { @jump_to(moment) }
    :wait(span) => @advance(@time_after(span))
    :reading(sensor, value, taken) =>
      @receive(Reading { sensor, value, taken: taken else @store.now })
    // allow(slow-guard): it only looks through the one name for a #.
    :decide(plan) => @decide(plan)
    :watch(watch) => @watch(watch)
    :unwatch(name) => @watches.stop(name)
    :cleanup(max_age) => @clean_up(max_age)
    :cleanup_range(range) => @clean_up_range(range)
  }

  // No round can take the name of a transaction that was open, even once that has timed out.
  spec midway = self
  prove every transaction in (old self).open {
    not midway.watches.reserves(transaction.question.name)
  }

  // A transaction that takes no time, or has no time to wait, ends in the same step.
  @run_until(@store.now)
  proof best_sets_carry_over(old self, midway, self)
  proof good_sets_carry_over(old self, midway, self)  // And likewise that no good set is dropped.
}

fn Engine.decide(edit self, plan: Plan) {
  require not @watches.reserves(plan.question.name)  // A script can't write such a name.
  claim @accounts_for_all_of(old self)
  claim if (old self).misses_no_lasting_set() { @misses_no_lasting_set() }

  name = plan.question.name
  if @store.decisions.has(name) or @open.any(other => other.question.name == name) {
    fail Refusal.name_in_use(name)
  }

  @begin(plan, @time_after(plan.timeout))
}

fn Engine.begin(edit self, plan: Plan, deadline: Moment) {
  proved require @store.now <= deadline
    and not @store.decisions.has(plan.question.name)
    and not @watches.reserves(plan.question.name)
    and every open in @open { open.question.name != plan.question.name }

  @open.push(plan.begin(deadline, @store, edit @events))
}

fn Engine.watch(edit self, watch: Watch) {
  claim fails == (old self).refuses(:watch(watch))
  claim if fails { identical(self, old self) }
  claim @follows(old self)

  @watches.start(watch, @store.now)
  @begin_round(@watches.running.size - 1)
}

fn Engine.receive(edit self, reading: Reading) {
  claim fails == (old self).refuses(:reading(reading.sensor, reading.value, reading.taken))
  claim if fails { identical(self, old self) }
  claim if succeeds {
    every other: Reading {
      @store.readings.stores(other) == ((old @store).readings.stores(other) or other == reading)
    }
  }

  claim if (old self).waits_only_without_set() { @waits_only_without_set() }
  claim if (old self).misses_no_lasting_set() { @misses_no_lasting_set() }
  claim @has_best_sets_since(old self)
  claim @accounts_for_all_of(old self)
  claim @open.size == old @open.size
    and every i, before in old @open { @open[i].replaces_only_expiring_set(before, @store) }

  if not @store.add(reading) { return }
  note(edit @events, @store.now, :stored(reading))

  spec added = @store
  for index in 0..@open.size {
    // Picking changes neither the store nor how many transactions are open.
    invariant identical(@store, added) and @open.size == old @open.size
    invariant every i in index..@open.size { @open[i] == (old @open)[i] }
    invariant every i in 0..index { @open[i].replaces_only_expiring_set((old @open)[i], @store) }
    invariant if (old self).waits_only_without_set() {
      every i in 0..index { @open[i].waits_only_without_set(@store) }
    }

    invariant if (old self).misses_no_lasting_set() {
      every i in 0..index { @open[i].misses_no_lasting_set(@store) }
    }

    @open[index].after_reading(reading, @store, edit @events)
  }
}

fn Engine.clean_up(edit self, max_age: Span) {
  claim every reading: Reading {
    @store.readings.stores(reading) == (old self).stores_after(:cleanup(max_age), reading)
  }

  claim if (old self).misses_no_lasting_set() { @misses_no_lasting_set() }
  claim @accounts_for_all_of(old self)

  now = @store.now
  removed = @store.clean_up(
    max_age,
    reading => @open.any(open => open.question.demand.could_use(reading, now))
      or @watches.could_use(reading, now),
  )
  note(edit @events, @store.now, :cleaned(removed, @store.readings.count()))
}

fn Engine.clean_up_range(edit self, range: SensorRange) {
  claim every reading: Reading {
    @store.readings.stores(reading) == (old self).stores_after(:cleanup_range(range), reading)
  }

  // Exactly the transactions that lose a reading start again.
  claim @open.size == old @open.size and every i, before in old @open {
    if before.has_lost_reading(old @store, @store) {
      @open[i].is_restart_of(before, @store)
    } else {
      @open[i] == before
    }
  }

  claim if (old self).waits_only_without_set() { @waits_only_without_set() }
  claim if (old self).misses_no_lasting_set() { @misses_no_lasting_set() }
  claim @has_best_sets_since(old self)
  claim @accounts_for_all_of(old self)
  claim @keeps_good_sets_of(old self)

  was_stored = @open.map(transaction => transaction.stored_evidence(@store))
  removed = @store.clean_up_range(range)
  note(edit @events, @store.now, :cleaned(removed, @store.readings.count()))

  for index in 0..@open.size {
    invariant every i in index..@open.size { @open[i] == (old @open)[i] }
    invariant every i in 0..index {
      if (old @open)[i].has_lost_reading(old @store, @store) {
        @open[i].is_restart_of((old @open)[i], @store)
      } else {
        @open[i] == (old @open)[i]
      }
    }

    @open[index].after_range(was_stored[index], @store, edit @events)
  }
}
