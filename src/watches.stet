// The decisions that repeat: when each one's next round begins, and what a round's end calls for.
import time
import ./demand { Span }
import ./engine { Plan }
import ./readings { Reading }
import ./store { Decision, Refusal }
import ./switches { Cause, Switch }

// The most rounds of one watch that a line of a script may begin.
pub const max_rounds = 100_000

pub type Period = Duration where it > 0s
pub type Count = Int where 1 <= it <= 1000

// The action to call for after so many timeouts in a row.
pub data Fallback { action: Text, after: Count }

// A round has ended by the time that the next one begins.
pub data Watch {
  plan: Plan,
  period: Period,
  holds: Map<Text, Span> = Map(),
  fallback: Fallback? = none,
} where plan.timeout <= period

pub data Running {
  watch: Watch,
  next_round: Moment,
  timeouts: Size = 0,  // Since its last commit, or else since it was started.
}

pub data Watches {
  running: List<Running> = [],      // In the order in which they were last started.
  rounds: Map<Text, Size> = Map(),  // How many have begun, for each name that was ever watched.
}

pub data Round { watch: Text, number: Int }

// A script can't write a # in a name, so no `decide` has this one.
pub fn Round.name(self) -> Text { "{@watch}#{@number}" }

fn Round.from_name(name: Str) -> Round? {
  (watch, some(digits)) = name.cut_last('#') else return none
  Round { watch, number: try digits.to_int() }
}

pub fn Running.name(self) -> Str { @watch.plan.question.name }

fn Watches.rounds_of(self, name: Str) -> Size { @rounds.get(name) else 0 }

fn Watches.is_running(self, name: Str) -> Bool { @running.any(one => one.name() == name) }

pub fn Watches.could_use(self, reading: Reading, now: Moment) -> Bool {
  @running.any(running => running.watch.plan.question.demand.could_use(reading, now))
}

// Fails unless every round up to the moment may begin.
pub fn Watches.check_rounds_until(self, moment: Moment) {
  for running in @running {
    if moment < running.next_round { continue }
    count = (moment - running.next_round) / running.watch.period + 1
    if count > max_rounds { fail Refusal.too_many_rounds(running.name(), max_rounds) }
    if (running.next_round + running.watch.period * count).ms() > time.max_millis {
      fail Refusal.round_out_of_range(running.name())
    }
  }
}

// The watch goes last, and its first round is due at once.
pub fn Watches.start(edit self, watch: Watch, now: Moment) {
  name = watch.plan.question.name
  if @is_running(name) { fail Refusal.already_watched(name) }
  if (now + watch.period).ms() > time.max_millis { fail Refusal.round_out_of_range(name) }
  @running.push(Running { watch, next_round: now })
}

pub fn Watches.stop(edit self, name: Str) {
  if not @is_running(name) { fail Refusal.not_watched(name) }
  @running.retain(running => running.name() != name)
}

// Counts the watch's next round as begun, and returns that round's plan.
pub fn Watches.next_plan(edit self, index: Int) -> Plan {
  @running[index].next_round += @running[index].watch.period
  running = @running[index]
  round = Round { watch: running.name(), number: @rounds_of(running.name()) + 1 }
  @rounds[round.watch] = round.number

  var plan = running.watch.plan
  plan.question.name = round.name()
  plan
}

// Finds the running watch that the transaction is a round of. A restart begins a round at once, so
// any but the latest is left from before an `unwatch`.
fn Watches.find_by_round(self, name: Str) -> Int? {
  round = try Round.from_name(name)
  if round.number != @rounds_of(round.watch) { return none }
  @running.find_where(running => running.name() == round.watch)
}

// Returns the switch that the decision calls for, if it's a running watch's round.
pub fn Watches.after_commit(edit self, decision: Decision) -> Switch? {
  name = decision.question.name
  index = try @find_by_round(name)
  @running[index].timeouts = 0
  @running[index].switch_to(decision.action, decision.committed, :decision(name))
}

// Returns the switch to the fallback, if this is a running watch's round and that's now due.
pub fn Watches.after_timeout(edit self, name: Str, now: Moment) -> Switch? {
  index = try @find_by_round(name)
  edit running = @running[index]
  running.timeouts += 1
  fallback = try running.watch.fallback
  if running.timeouts < fallback.after { return none }
  running.switch_to(fallback.action, now, :fallback)
}

fn Running.switch_to(self, action: Str, at: Moment, cause: Cause) -> Switch {
  Switch { watch: @name(), at, action, hold: @watch.holds.get(action) else 0s, cause }
}
