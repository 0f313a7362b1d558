// What each step should do, for the claims of `apply`. This is written apart from the code, so that
// one slip can't change both.
part of engine

spec fn Engine.refuses(self, step: Step) -> Bool {
  match step {
    :at(moment) => moment < @store.now or @refuses_later_time(moment)
    :at_least(moment) => moment > @store.now and @refuses_later_time(moment)
    :wait(span) => is_past_year_9999(@store.now + span) or @watches.refuses_time(@store.now + span)
    :reading(sensor, value, taken) => (taken else @store.now) > @store.now
      or (@store.readings.value_at(sensor, taken else @store.now) is some(other) and other != value)
    :decide(plan) => @store.decisions.has(plan.question.name)
      or (any open in @open { open.question.name == plan.question.name })
      or is_past_year_9999(@store.now + plan.timeout)
    :watch(watch) =>
      @is_watching(watch.plan.question.name) or is_past_year_9999(@store.now + watch.period)
    :unwatch(name) => not @is_watching(name)
    :cleanup(_) | :cleanup_range(_) => false
  }
}

spec fn Engine.refuses_later_time(self, moment: Moment) -> Bool {
  (is_past_1970(@store.now) and moment - @store.now > 24h * 90) or @watches.refuses_time(moment)
}

spec fn Engine.is_watching(self, name: Text) -> Bool {
  any running in @watches.running { running.watch.plan.question.name == name }
}

spec fn is_past_1970(moment: Moment) -> Bool { moment.seconds() >= 365 * 86_400 }

spec fn is_past_year_9999(moment: Moment) -> Bool { moment.seconds() >= 253_402_300_800 }

spec fn Engine.clock_after(self, step: Step) -> Moment {
  match step {
    :at(moment) => moment
    :at_least(moment) => max(@store.now, moment)
    :wait(span) => @store.now + span
    :reading(_, _, _) | :decide(_) | :watch(_) | :unwatch(_) | :cleanup(_) | :cleanup_range(_) =>
      @store.now
  }
}

// Whether the reading should be stored once the step has been taken.
spec fn Engine.stores_after(self, step: Step, reading: Reading) -> Bool {
  was_stored = @store.readings.stores(reading)
  match step {
    :reading(sensor, value, taken) => was_stored
      or reading == Reading { sensor, value, taken: taken else @store.now }
    :cleanup(max_age) => was_stored
      and (@store.now - reading.taken <= max_age or @store.cites(reading) or @may_need(reading))
    :cleanup_range(range) => was_stored
      and (reading.sensor != range.sensor
        or reading.taken < range.from
        or reading.taken > range.to
        or @store.cites(reading))
    :at(_) | :at_least(_) | :wait(_) | :decide(_) | :watch(_) | :unwatch(_) => was_stored
  }
}

spec fn Engine.may_need(self, reading: Reading) -> Bool {
  (any transaction in @open { is_fresh_for(transaction.question, reading, @store.now) })
    or any running in @watches.running {
      is_fresh_for(running.watch.plan.question, reading, @store.now)
    }
}

spec fn is_fresh_for(question: Question, reading: Reading, now: Moment) -> Bool {
  any need in question.demand.needs {
    need.sensor == reading.sensor and now - reading.taken <= need.max_age
  }
}
