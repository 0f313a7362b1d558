// Runs transactions against a store, as the steps of a script add readings and move the clock.
//
// transactions.stet has the life of one transaction, and watches.stet says when a watch begins one.
// This file has the engine's state and the rules that it always keeps, and engine/ has the rest:
//
//     steps        what each step of a script does
//     step_rules   what each should do, for the claims
//     clock        what happens as time passes
//     saving       what's loaded before a run, and saved after it
//     lemmas       help for the prover
part engine/steps, engine/step_rules, engine/clock, engine/saving, engine/lemmas

import ./demand { Span }
import ./events { Event, decisions_in, has_removals, note, readings_in, switches_in }
import ./readings { Reading, SensorRange, Value }
import ./refusals { Refusal, is_out_of_range }
import ./store { Decision, Question, Store }
import ./switches { Switch }
import ./transactions { Attempt, Plan, Transaction }
import ./watches { Watch, Watches }

pub type Engine {
  pub readonly store: Store,
  pub readonly open: List<Transaction>,  // In the order in which they began.
  pub readonly watches: Watches,
  pub readonly events: List<Event> = [],  // All that has happened since the engine was made.
  pub readonly loaded: ProofOnly<Store>,  // The store before those events.
}
  claim are_intact(@open, @store)
  claim are_on_schedule(@watches, @open, @store)
  // The events tell how the store has changed, which matters because they decide what's saved.
  claim @store.decisions.values() == @loaded.decisions.values() + decisions_in(@events)
  claim @store.switches.all == @loaded.switches.all + switches_in(@events)
  claim has_removals(@events) or every reading: Reading {
    @store.readings.stores(reading)
      == (@loaded.readings.stores(reading) or readings_in(@events).has(reading))
  }
  // A transaction waits only while there's no compatible set. A load doesn't check this, since
  // that would repeat every waiting transaction's search for each command.
  claim every pub method {
    if (old self).waits_only_without_set() { @waits_only_without_set() }
  }
  // It works on a set that's sure to expire only while there's none that would last. Nor does a
  // load check this, since an earlier version may have saved one that does.
  claim every pub method {
    if (old self).misses_no_lasting_set() { @misses_no_lasting_set() }
  }
  // A transaction works on the best set that there was when it picked.
  claim every pub method { @has_best_sets_since(old self) }
  // It commits that very set when the work ends, unless the set or the deadline has expired by
  // then, or one of its readings has been removed. `stores_after` says which steps can do that.
  claim every pub method { @keeps_good_sets_of(old self) }
  // A transaction stays open until it commits or reaches its deadline, and never commits after it.
  claim every pub method { @accounts_for_all_of(old self) }

// Nothing is overdue, each name is free to commit under, and only age can spoil a set that's being
// worked on. So no work goes on with a fresh reading that a cleanup has removed.
spec fn are_intact(open: [Transaction], store: Store) -> Bool {
  every i, transaction in open {
    transaction.is_intact(store)
      and every j in 0..i { open[j].question.name != transaction.question.name }
  }
}

// No round is overdue, and the name of each one that's to come is free.
spec fn are_on_schedule(watches: Watches, open: [Transaction], store: Store) -> Bool {
  (every running in watches.running { store.now <= running.next_round })
    and (every transaction in open { not watches.reserves(transaction.question.name) })
    and every name, _ in store.decisions { not watches.reserves(name) }
}

spec fn Engine.waits_only_without_set(self) -> Bool {
  every transaction in @open { transaction.waits_only_without_set(@store) }
}

spec fn Engine.misses_no_lasting_set(self) -> Bool {
  every transaction in @open { transaction.misses_no_lasting_set(@store) }
}

// Each set that's being worked on, and that of each new decision, either was being worked on
// before, or is the best that there is.
spec fn Engine.has_best_sets_since(self, before: Engine) -> Bool {
  (every transaction in @open {
    if transaction.attempt is some(attempt) {
      before.open.has(transaction)
        or transaction.question.demand.is_unbeaten(@store.readings, attempt.evidence, @store.now)
    }
  })
    and every name, decision in @store.decisions {
      before.store.decisions.has(name)
        or before.is_working_on(decision)
        or decision.question.demand.is_unbeaten(
          @store.readings, decision.evidence, decision.committed,
        )
    }
}

spec fn Engine.is_working_on(self, decision: Decision) -> Bool {
  any transaction in @open {
    transaction.question == decision.question
      and transaction.attempt == Attempt { evidence: decision.evidence, ends: decision.committed }
  }
}

// Each set that can still commit is still being worked on, or committed when its work ended.
spec fn Engine.keeps_good_sets_of(self, before: Engine) -> Bool {
  every transaction in before.open {
    if transaction.attempt is some(attempt)
        and attempt.ends <= transaction.deadline
        and transaction.question.demand.is_available(
          @store.readings, attempt.evidence, attempt.ends,
        ) {
      @open.has(transaction)
        or (@store.decisions.get(transaction.question.name) is some(decision)
          and decision.evidence == attempt.evidence
          and decision.committed == attempt.ends)
    }
  }
}

spec fn Engine.accounts_for_all_of(self, before: Engine) -> Bool {
  every transaction in before.open { @accounts_for(transaction.question, transaction.deadline) }
}

// The transaction has committed by its deadline, is still open, or has reached that deadline.
spec fn Engine.accounts_for(self, question: Question, deadline: Moment) -> Bool {
  if @store.decisions.get(question.name) is some(decision) {
    decision.question == question and decision.committed <= deadline
  } else if any open in @open { open.question.name == question.name } {
    any open in @open { open.question == question and open.deadline == deadline }
  } else {
    deadline <= @store.now
  }
}

// What's true of two states if only time has passed, with its rounds, commits and timeouts.
spec fn Engine.follows(self, before: Engine) -> Bool {
  identical(@store.readings, before.store.readings)
    and before.store.now <= @store.now
    and (every name, decision in before.store.decisions { @store.decisions.get(name) == decision })
    and (if before.waits_only_without_set() { @waits_only_without_set() })
    and (if before.misses_no_lasting_set() { @misses_no_lasting_set() })
    and @has_best_sets_since(before)
    and @keeps_good_sets_of(before)
    and (every name: Text {
      if @watches.reserves(name) { before.watches.reserves(name) }
    })
    and every question: Question {
      every deadline: Moment {
        if before.accounts_for(question, deadline) and not before.watches.reserves(question.name) {
          @accounts_for(question, deadline)
        }
      }
    }
}
