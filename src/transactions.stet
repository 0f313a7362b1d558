// One transaction, and the rules that it keeps.
import ./demand { Span }
import ./readings { Reading }
import ./store { Question, Store }

pub data Plan { question: Question, takes: Span, timeout: Span }

pub data Attempt { evidence: List<Reading>, ends: Moment }

// One that has no attempt is waiting for readings.
pub data Transaction { question: Question, takes: Span, deadline: Moment, attempt: Attempt? }

pub fn Transaction.due(self) -> Moment {
  if @attempt is some(attempt) { min(attempt.ends, @deadline) } else { @deadline }
}

pub spec fn Transaction.waits_only_without_set(self, store: Store) -> Bool {
  @attempt is not none or @question.demand.has_no_set(store.readings, store.now)
}

pub spec fn Transaction.is_sure_to_expire(self) -> Bool {
  @attempt is some(attempt) and not @question.demand.is_compatible(attempt.evidence, attempt.ends)
}

pub spec fn Transaction.misses_no_lasting_set(self, store: Store) -> Bool {
  if @is_sure_to_expire() {
    @question.demand.has_no_set(store.readings, store.now + @takes)
  }
}

// All of the work is to do again, and the deadline stays.
pub spec fn Transaction.is_restart_of(self, before: Transaction, store: Store) -> Bool {
  self == Transaction { ..before, attempt: @attempt }
    and @waits_only_without_set(store)
    and @misses_no_lasting_set(store)
    and if @attempt is some(attempt) {
      attempt.ends == store.now + @takes
        and @question.demand.is_available(store.readings, attempt.evidence, store.now)
        and @question.demand.is_unbeaten(store.readings, attempt.evidence, store.now)
    }
}

// A new reading replaces a set only if that one is sure to expire, and the best one now will last.
pub spec fn Transaction.replaces_only_expiring_set(
  self,
  before: Transaction,
  store: Store,
) -> Bool {
  self == before
    or (@is_restart_of(before, store)
      and @attempt is not none
      and (before.attempt is none or (before.is_sure_to_expire() and not @is_sure_to_expire())))
}

// How long a new set has to stay fresh for the transaction to take it. One that's waiting takes any
// compatible set, and one whose own set will last takes none.
pub fn Transaction.seeks_set_until(self, now: Moment) -> Moment? {
  attempt = @attempt else return now
  if @question.demand.expired(attempt.evidence, attempt.ends).is_empty() { return none }
  now + @takes
}

pub spec fn Transaction.has_lost_reading(self, before: Store, after: Store) -> Bool {
  @attempt is some(attempt) and any one in attempt.evidence {
    before.readings.stores(one) and not after.readings.stores(one)
  }
}

pub fn Transaction.stored_evidence(self, store: Store) -> List<Reading> {
  claim every reading: Reading {
    result.has(reading)
      == (@attempt is some(attempt)
        and attempt.evidence.has(reading)
        and store.readings.stores(reading))
  }

  attempt = @attempt else return []
  attempt.evidence.filter(reading => store.readings.has(reading))
}

pub spec fn Transaction.is_intact(self, store: Store) -> Bool {
  store.now <= @due()
    and not store.decisions.has(@question.name)
    and if @attempt is some(attempt) {
      @question.demand.has_only_aged(store.readings, attempt.evidence, store.now)
    }
}

pub fn Transaction.can_resume(self, store: Store) -> Bool {
  claim result == @is_intact(store)

  if @due() < store.now or store.decisions.has(@question.name) { return false }
  attempt = @attempt else return true
  @question.demand.can_resume(store.readings, attempt.evidence, store.now)
}
