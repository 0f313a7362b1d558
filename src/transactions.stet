// One transaction's life, in order:
//
// - It begins by picking the best set and starting its work, or else it waits.
// - A new reading may end its wait, or replace a set that's sure to expire.
// - A cleanup of a range may take a reading from its set.
// - When its work ends, it commits, unless the set has expired. At its deadline, it times out.
//
// Each time that it needs another set, it goes back to `start`.
import ./demand { Span }
import ./events { Event, note }
import ./readings { Reading }
import ./store { Decision, Question, Store }

pub data Plan { question: Question, takes: Span, timeout: Span }

// The work on one set.
pub data Attempt { evidence: List<Reading>, ends: Moment }

// One that has no attempt is waiting for readings.
pub data Transaction { question: Question, takes: Span, deadline: Moment, attempt: Attempt? }

pub fn Plan.begin(self, deadline: Moment, store: Store, edit events: List<Event>) -> Transaction {
  var transaction = Transaction { question: @question, takes: @takes, deadline, attempt: none }
  transaction.start(store, edit events)
  transaction
}

// It waits only while there's no compatible set.
pub spec fn Transaction.waits_only_without_set(self, store: Store) -> Bool {
  @attempt is not none or @question.demand.has_no_set(store.readings, store.now)
}

// It works on a set that's sure to expire only while there's none that would last.
pub spec fn Transaction.misses_no_lasting_set(self, store: Store) -> Bool {
  if @is_sure_to_expire() {
    @question.demand.has_no_set(store.readings, store.now + @takes)
  }
}

spec fn Transaction.is_sure_to_expire(self) -> Bool {
  @attempt is some(attempt) and not @question.demand.is_compatible(attempt.evidence, attempt.ends)
}

// It has the best set if there is one, all of the work is to do again, and the deadline stays.
pub spec fn Transaction.is_restart_of(self, before: Transaction, store: Store) -> Bool {
  self == Transaction { ..before, attempt: @attempt }
    and @waits_only_without_set(store)
    and @misses_no_lasting_set(store)
    and if @attempt is some(attempt) {
      attempt.ends == store.now + @takes
        and @question.demand.is_available(store.readings, attempt.evidence, store.now)
        and @question.demand.is_unbeaten(store.readings, attempt.evidence, store.now)
    }
}

// Drops any work that it has done, and picks the best set or waits.
fn Transaction.start(edit self, store: Store, edit events: List<Event>) {
  claim (@attempt is none) == @question.demand.has_no_set(store.readings, store.now)
  claim @is_restart_of(old self, store)

  if @question.demand.search(store.readings, store.now) is some(evidence) {
    @attempt = Attempt { evidence, ends: store.now + @takes }
    note(edit events, store.now, :picked(@question.name, evidence))
  } else {
    @attempt = none
    note(edit events, store.now, :waiting(@question.name))
  }
}

// A new reading replaces a set only if that one is sure to expire, and the best one now will last.
pub spec fn Transaction.replaces_only_expiring_set(
  self,
  before: Transaction,
  store: Store,
) -> Bool {
  self == before
    or (@is_restart_of(before, store)
      and @attempt is not none
      and (before.attempt is none or (before.is_sure_to_expire() and not @is_sure_to_expire())))
}

// Starts again if a reading that has just been stored gives it a set that it's looking for.
pub fn Transaction.after_reading(
  edit self,
  reading: Reading,
  store: Store,
  edit events: List<Event>,
) {
  // It had no set that stays fresh for that long, so any that it has now includes this reading.
  until = @seeks_set_until(store.now) else return
  if not @question.demand.has_set_near(store.readings, reading, until) { return }

  // This may pick another set than the one that was found. But the best set has the newest reading
  // of every sensor, so it stays fresh for at least as long.
  @start(store, edit events)
}

// How long a new set has to stay fresh for the transaction to take it. One that's waiting takes any
// compatible set, and one whose own set will last takes none.
fn Transaction.seeks_set_until(self, now: Moment) -> Moment? {
  attempt = @attempt else return now
  if @question.demand.expired(attempt.evidence, attempt.ends).is_empty() { return none }
  now + @takes
}

pub spec fn Transaction.has_lost_reading(self, before: Store, after: Store) -> Bool {
  @attempt is some(attempt) and any one in attempt.evidence {
    before.readings.stores(one) and not after.readings.stores(one)
  }
}

// The part of its set that a cleanup could still take. An expired reading may have gone already, in
// a cleanup by age, and that doesn't make it start again.
pub fn Transaction.stored_evidence(self, store: Store) -> List<Reading> {
  claim every reading: Reading {
    result.has(reading)
      == (@attempt is some(attempt)
        and attempt.evidence.has(reading)
        and store.readings.stores(reading))
  }

  attempt = @attempt else return []
  attempt.evidence.filter(reading => store.readings.has(reading))
}

// Starts again if a cleanup of a range has taken any of what was its `stored_evidence`.
pub fn Transaction.after_range(
  edit self,
  was_stored: [Reading],
  store: Store,
  edit events: List<Event>,
) {
  if not was_stored.all(reading => store.readings.has(reading)) { @start(store, edit events) }
}

// When its work ends or its deadline comes, whichever is first.
pub fn Transaction.due(self) -> Moment {
  if @attempt is some(attempt) { min(attempt.ends, @deadline) } else { @deadline }
}

// It isn't overdue, its name is free to commit under, and only age can have spoiled its set.
pub spec fn Transaction.is_intact(self, store: Store) -> Bool {
  store.now <= @due()
    and not store.decisions.has(@question.name)
    and if @attempt is some(attempt) {
      @question.demand.has_only_aged(store.readings, attempt.evidence, store.now)
    }
}

// The check of one that an earlier run left open.
pub fn Transaction.can_resume(self, store: Store) -> Bool {
  claim result == @is_intact(store)

  if @due() < store.now or store.decisions.has(@question.name) { return false }
  attempt = @attempt else return true
  @question.demand.can_resume(store.readings, attempt.evidence, store.now)
}

pub type Outcome = committed(Decision) | started_again | timed_out

// Does what's due. Work that ends exactly at the deadline still commits.
pub fn Transaction.settle(edit self, edit store: Store, edit events: List<Event>) -> Outcome {
  proved require @due() == store.now and @is_intact(store)
  claim if result is :timed_out {
    @deadline == store.now and if @attempt is some(attempt) { store.now < attempt.ends }
  } else {
    old @attempt is some(attempt) and attempt.ends == store.now
  }

  if @attempt is some(attempt) and attempt.ends <= store.now {
    if store.commit(@question, attempt.evidence) is some(decision) {
      note(edit events, store.now, :committed(decision))
      return :committed(decision)
    }

    expired = @question.demand.expired(attempt.evidence, store.now)
    prove not expired.is_empty()  // Only expiry can spoil a set that was picked.
    note(edit events, store.now, :expired(@question.name, expired))
    @start(store, edit events)
    return :started_again
  }

  note(edit events, store.now, :timed_out(@question.name))
  :timed_out
}
