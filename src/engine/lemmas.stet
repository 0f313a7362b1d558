// The engine's rules carry over from one state to the next, while only time passes.
part of engine

proof fn follows_in_turn(first: Engine, second: Engine, third: Engine) {
  require second.follows(first) and third.follows(second)
  claim third.follows(first)

  best_sets_carry_over(first, second, third)
  good_sets_carry_over(first, second, third)
}

proof fn best_sets_carry_over(first: Engine, second: Engine, third: Engine) {
  require second.has_best_sets_since(first) and third.follows(second)
  claim third.has_best_sets_since(first)

  // A set that was the best stays so, since time adds no rival.
  prove every transaction in second.open {
    if transaction.attempt is some(attempt) and not first.open.has(transaction) {
      every later: Moment {
        if second.store.now <= later {
          transaction.question.demand.is_unbeaten(third.store.readings, attempt.evidence, later)
        }
      }
    }
  }
}

proof fn good_sets_carry_over(first: Engine, second: Engine, third: Engine) {
  require second.keeps_good_sets_of(first) and third.follows(second)
  claim third.keeps_good_sets_of(first)
}
