// Runs transactions against a store, as the steps of a script add readings and move the clock.
//
// A transaction waits until there's a compatible set, works on that set for a while, and then
// commits. If the store refuses the set by then, it starts again. It gives up at its deadline.
import time
import ./demand { Span }
import ./readings { Reading, Value }
import ./store { Decision, Question, Refusal, Store }

pub data Plan { question: Question, takes: Span, timeout: Span }

pub type Step =
  | at(Moment)
  | wait(Span)
  | reading(sensor: Text, value: Value, taken: Moment?)
  | decide(Plan)
  | cleanup(max_age: Span)

pub data Attempt { evidence: List<Reading>, ends: Moment }

// One that has no attempt is waiting for readings.
pub data Transaction { question: Question, takes: Span, deadline: Moment, attempt: Attempt? }

pub type Happening =
  | stored(Reading)
  | waiting(name: Text)
  | picked(name: Text, evidence: List<Reading>)
  | expired(name: Text, readings: List<Reading>)
  | committed(Decision)
  | timed_out(name: Text)
  | cleaned(removed: Int, kept: Int)

pub data Event { at: Moment, happening: Happening }

pub type Engine {
  pub readonly store: Store,
  pub readonly open: List<Transaction>,   // In the order in which they began.
  pub readonly events: List<Event> = [],  // All that has happened since the engine was made.
}
  claim are_intact(@open, @store)
  // A transaction waits only while there's no compatible set. A load doesn't check this, since
  // that would repeat every waiting transaction's search for each command.
  claim every pub method {
    if (old self).waits_rightly() { @waits_rightly() }
  }
  // A transaction works on the best set that there was when it picked, and commits that very set.
  claim every pub method { @has_best_sets_since(old self) }
  // A transaction stays open until it commits or reaches its deadline, and never commits after it.
  claim every pub method {
    every transaction in (old self).open {
      @accounts_for(transaction.question, transaction.deadline)
    }
  }

spec fn Engine.accounts_for(self, question: Question, deadline: Moment) -> Bool {
  if @store.decisions.get(question.name) is some(decision) {
    decision.question == question and decision.committed <= deadline
  } else if any open in @open { open.question.name == question.name } {
    any open in @open { open.question == question and open.deadline == deadline }
  } else {
    deadline <= @store.now
  }
}

spec fn Engine.waits_rightly(self) -> Bool {
  every transaction in @open { transaction.waits_rightly(@store) }
}

spec fn Transaction.waits_rightly(self, store: Store) -> Bool {
  @attempt is not none or @question.demand.has_no_set(store.readings, store.now)
}

// Each set that's being worked on, and that of each new decision, either was being worked on
// before, or is the best that there is.
spec fn Engine.has_best_sets_since(self, before: Engine) -> Bool {
  (every transaction in @open {
    if transaction.attempt is some(attempt) {
      before.open.has(transaction)
        or transaction.question.demand.is_unbeaten(@store.readings, attempt.evidence, @store.now)
    }
  })
    and every name, decision in @store.decisions {
      before.store.decisions.has(name)
        or before.is_working_on(decision)
        or decision.question.demand.is_unbeaten(
          @store.readings, decision.evidence, decision.committed,
        )
    }
}

spec fn Engine.is_working_on(self, decision: Decision) -> Bool {
  any transaction in @open {
    transaction.question == decision.question
      and transaction.attempt == Attempt { evidence: decision.evidence, ends: decision.committed }
  }
}

// Nothing is overdue, each name is free to commit under, and only age can spoil a set that's being
// worked on. So a cleanup never takes a fresh reading from such a set.
spec fn are_intact(open: [Transaction], store: Store) -> Bool {
  every i, transaction in open {
    transaction.is_intact(store)
      and every j in 0..i { open[j].question.name != transaction.question.name }
  }
}

spec fn Transaction.is_intact(self, store: Store) -> Bool {
  store.now <= @due()
    and not store.decisions.has(@question.name)
    and if @attempt is some(attempt) {
      @question.demand.has_only_aged(store.readings, attempt.evidence, store.now)
    }
}

// Returns none if the open transactions don't fit the store.
pub fn Engine.resume(take store: Store, take open: List<Transaction>) -> Engine? {
  claim (result is not none) == are_intact(old open, old store)
  claim if result is some(engine) {
    identical(engine.store, old store) and engine.open == old open and engine.events.is_empty()
  }

  var names = Set<Text>()
  for at, transaction in open {
    invariant are_intact(open[..at], store)
    invariant every name: Text {
      names.has(name) == open[..at].any(one => one.question.name == name)
    }

    if names.has(transaction.question.name) or not transaction.can_resume(store) { return none }
    names.add(transaction.question.name)
  }

  Engine { store, open }
}

fn Transaction.can_resume(self, store: Store) -> Bool {
  claim result == @is_intact(store)

  if @due() < store.now or store.decisions.has(@question.name) { return false }
  attempt = @attempt else return true
  @question.demand.can_resume(store.readings, attempt.evidence, store.now)
}

pub fn Engine.apply(edit self, step: Step) {
  claim if fails { identical(self, old self) }
  claim if succeeds {
    every open in @open { @store.now < open.due() }
  }

  claim if succeeds and step is :decide(plan) {
    @accounts_for(plan.question, old @store.now + plan.timeout)
  }

  match step {
    :at(moment) => @run_until(moment)
    :wait(span) => @run_until(@time_after(span))
    :reading(sensor, value, taken) =>
      @receive(Reading { sensor, value, taken: taken else @store.now })
    :decide(plan) => @begin(plan)
    :cleanup(max_age) => @clean_up(max_age)
  }

  // A transaction that takes no time, or has no time to wait, ends in the same step.
  spec midway = self
  prove midway.has_best_sets_since(old self)
  @run_until(@store.now)
  proof best_sets_carry_over(old self, midway, self)
}

proof fn best_sets_carry_over(first: Engine, second: Engine, third: Engine) {
  require second.has_best_sets_since(first) and third.has_best_sets_since(second)
  require identical(third.store.readings, second.store.readings)
  require third.store.now == second.store.now
  require every name, decision in second.store.decisions {
    third.store.decisions.get(name) == decision
  }

  claim third.has_best_sets_since(first)
}

fn Engine.time_after(self, span: Span) -> Moment {
  moment = @store.now + span
  if moment.ms() > time.max_millis { fail Refusal.time_out_of_range }
  moment
}

fn Engine.note(edit self, take happening: Happening) {
  @events.push(Event { at: @store.now, happening })
}

fn Engine.begin(edit self, plan: Plan) {
  name = plan.question.name
  if @store.decisions.has(name) or @open.any(other => other.question.name == name) {
    fail Refusal.name_in_use(name)
  }

  deadline = @time_after(plan.timeout)
  @open.push(Transaction { question: plan.question, takes: plan.takes, deadline, attempt: none })
  @pick_or_wait(@open.size - 1)
}

fn Engine.receive(edit self, reading: Reading) {
  claim if (old self).waits_rightly() { @waits_rightly() }
  claim @has_best_sets_since(old self)

  if not @store.add(reading) { return }
  @note(:stored(reading))

  spec added = @store
  for index in 0..@open.size {
    invariant identical(@store, added) and @open.size == old @open.size
    invariant every i in index..@open.size { @open[i] == (old @open)[i] }
    invariant if (old self).waits_rightly() {
      every i in 0..index { @open[i].waits_rightly(@store) }
    }

    invariant @has_best_sets_since(old self)

    // One that's waiting had no compatible set, so any set that it has now includes this reading.
    if @open[index].attempt is not none { continue }
    if @open[index].question.demand.has_set_near(@store.readings, reading, @store.now) {
      _ = @pick(index)
    }
  }
}

// Starts an attempt, if there's a compatible set.
fn Engine.pick(edit self, index: Int) -> Bool {
  claim result == not (old @open)[index].question.demand.has_no_set(@store.readings, @store.now)
  claim if result {
    @open[index].attempt is some(attempt)
      and @open[index].question.demand.is_available(@store.readings, attempt.evidence, @store.now)
      and @open[index].question.demand.is_unbeaten(@store.readings, attempt.evidence, @store.now)
  }

  edit transaction = @open[index]
  evidence = transaction.question.demand.search(@store.readings, @store.now) else return false
  transaction.attempt = Attempt { evidence, ends: @store.now + transaction.takes }
  @note(:picked(@open[index].question.name, evidence))
  true
}

fn Engine.pick_or_wait(edit self, index: Int) {
  if not @pick(index) { @note(:waiting(@open[index].question.name)) }
}

// Stops the clock at each commit and deadline on the way. Ties go in the order of `open`.
fn Engine.run_until(edit self, moment: Moment) {
  claim fails == (moment < old @store.now)
  claim if fails { identical(self, old self) }
  claim if succeeds {
    @store.now == moment and every open in @open { moment < open.due() }
  }

  claim every name, decision in old @store.decisions { @store.decisions.get(name) == decision }
  claim identical(@store.readings, old @store.readings)
  claim every question: Question {
    every deadline: Moment {
      if (old self).accounts_for(question, deadline) { @accounts_for(question, deadline) }
    }
  }

  claim if (old self).waits_rightly() { @waits_rightly() }
  claim @has_best_sets_since(old self)

  while @open.find_min_by(transaction => transaction.due()) is some(index)
      and @open[index].due() <= moment {
    invariant if moment < old @store.now { identical(self, old self) } else { @store.now <= moment }
    invariant every name, decision in old @store.decisions {
      @store.decisions.get(name) == decision
    }

    invariant identical(@store.readings, old @store.readings)
    invariant every question: Question {
      every deadline: Moment {
        if (old self).accounts_for(question, deadline) { @accounts_for(question, deadline) }
      }
    }

    invariant if (old self).waits_rightly() { @waits_rightly() }
    invariant @has_best_sets_since(old self)

    @store.set_clock(@open[index].due())
    if @open[index].attempt is some(attempt) and attempt.ends <= @store.now {
      @finish(index, attempt.evidence)
    } else {
      @note(:timed_out(@open.remove(index).question.name))
    }
  }

  @store.set_clock(moment)
}

fn Engine.finish(edit self, index: Int, evidence: [Reading]) {
  proved require 0 <= index < @open.size
    and @open[index].attempt is some(attempt)
    and attempt.evidence == evidence

  question = @open[index].question
  if @store.commit(question, evidence) is some(decision) {
    _ = @open.remove(index)
    @note(:committed(decision))
    return
  }

  // Only expiry can spoil a set that was picked.
  expired = question.demand.expired(evidence, @store.now)
  prove not expired.is_empty()
  @note(:expired(question.name, expired))
  @open[index].attempt = none
  @pick_or_wait(index)
}

fn Engine.clean_up(edit self, max_age: Span) {
  before = @store.readings.count()
  now = @store.now
  @store.clean_up(
    max_age,
    reading => @open.any(open => open.question.demand.could_use(reading, now)),
  )
  kept = @store.readings.count()
  @note(:cleaned(before - kept, kept))
}

fn Transaction.due(self) -> Moment {
  if @attempt is some(attempt) { min(attempt.ends, @deadline) } else { @deadline }
}
