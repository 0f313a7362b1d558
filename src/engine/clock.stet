// Moves the clock, and does what's due on the way: rounds begin, transactions end, and watches
// switch their actions.
part of engine

// How far an `at` may move the clock, once that has been set. A new store's is in 1970.
const max_jump_days = 90
const start_of_1971 = Moment.from_seconds(31_536_000)

// The clock can't be put back, so a date that's far ahead is taken for a slip.
fn Engine.jump_to(edit self, moment: Moment) {
  if @store.now >= start_of_1971 and moment - @store.now > 24h * max_jump_days {
    fail Refusal.jump_too_far(@store.now, max_jump_days)
  }

  @advance(moment)
}

fn Engine.time_after(self, span: Span) -> Moment {
  moment = @store.now + span
  if is_out_of_range(moment) { fail Refusal.time_out_of_range }
  moment
}

// Stops the clock at each round on the way, which begins after all else that's due by then. Ties go
// in the order of the running watches.
fn Engine.advance(edit self, moment: Moment) {
  claim fails == (moment < old @store.now or (old @watches).refuses_time(moment))
  claim if fails { identical(self, old self) }
  claim if succeeds {
    @store.now == moment and every running in @watches.running { moment < running.next_round }
  }

  claim @follows(old self)

  @watches.check_rounds_until(moment)
  while @watches.running.find_min_by(running => running.next_round) is some(index)
      and @watches.running[index].next_round <= moment {
    invariant if moment < old @store.now { identical(self, old self) } else { @store.now <= moment }

    // As in `run_until`, each part follows the one before it, so the whole follows the start.
    invariant @follows(old self)

    @run_until(@watches.running[index].next_round)

    spec stopped = self
    @begin_round(index)
    proof follows_in_turn(old self, stopped, self)
  }

  @run_until(moment)
}

fn Engine.begin_round(edit self, index: Int) {
  claim @follows(old self) and @store.now == old @store.now

  plan = @watches.begin_round(index)
  @begin(plan, @store.now + plan.timeout)
}

// Stops the clock at each commit and deadline on the way. Ties go in the order of `open`.
fn Engine.run_until(edit self, moment: Moment) {
  proved require every running in @watches.running { moment <= running.next_round }
  claim fails == (moment < old @store.now)
  claim if fails { identical(self, old self) }
  claim if succeeds {
    @store.now == moment and every open in @open { moment < open.due() }
  }

  claim @follows(old self)
  claim @watches.has_schedule_of(old @watches)

  while @open.find_min_by(transaction => transaction.due()) is some(index)
      and @open[index].due() <= moment {
    invariant if moment < old @store.now { identical(self, old self) } else { @store.now <= moment }

    // Each part of a pass follows the one before it, so the whole follows the start.
    invariant @follows(old self)

    spec previous = self
    @set_clock(@open[index].due())
    proof follows_in_turn(old self, previous, self)

    spec stopped = self
    @settle(index)
    proof follows_in_turn(old self, stopped, self)  // The commit, the new start or the timeout.
  }

  spec settled = self
  @set_clock(moment)
  proof follows_in_turn(old self, settled, self)  // The time after the last thing that was due.
}

fn Engine.set_clock(edit self, moment: Moment) {
  proved require every open in @open { moment <= open.due() }
  proved require every running in @watches.running { moment <= running.next_round }
  claim @follows(old self)

  @store.set_clock(moment)
}

// Lets a transaction do what's due. If that ends it, and it's a round, its watch may then call for
// an action.
fn Engine.settle(edit self, index: Int) {
  proved require 0 <= index < @open.size and @open[index].due() == @store.now
  claim @follows(old self)
  claim @watches.has_schedule_of(old @watches)

  match @open[index].settle(edit @store, edit @events) {
    :started_again => {}
    :committed(decision) => {
      _ = @open.remove(index)
      if @watches.after_commit(decision) is some(switch) { @call_for(switch) }
    }
    :timed_out => {
      name = @open.remove(index).question.name
      if @watches.after_timeout(name, @store.now) is some(switch) { @call_for(switch) }
    }
  }
}

fn Engine.call_for(edit self, switch: Switch) {
  // Every switch comes from a decision committed at this instant, or from a fallback that's due.
  proved require switch.at == @store.now and @store.backs(switch) and @watches.calls_for(switch)

  match @store.call_for(switch) {
    :already_in_force => {}
    :holds(action) => note(edit @events, @store.now, :holds(switch.watch, action))
    :switched => note(edit @events, @store.now, :switched(switch))
  }
}
