// The decisions that repeat: when each one's next round begins, and what a round's end calls for.
import ./demand { Span }
import ./readings { Reading }
import ./refusals { Refusal, is_out_of_range }
import ./store { Decision }
import ./switches { Cause, Switch }
import ./transactions { Plan }

// The most rounds of one watch that a line of a script may begin.
const max_rounds = 100_000

pub type Period = Duration where it > 0s
pub type Count = Int where 1 <= it <= 1000

// The action to call for after so many timeouts in a row.
pub data Fallback { action: Text, after: Count }

// A round has ended by the time that the next one begins.
pub data Watch {
  plan: Plan,
  period: Period,
  holds: Map<Text, Span> = Map(),
  fallback: Fallback? = none,
} where plan.timeout <= period

pub data Running {
  watch: Watch,
  next_round: Moment,
  timeouts: Size = 0,  // Since its last commit, or else since it was started.
}

pub data Watches {
  running: List<Running> = [],      // In the order in which they were last started.
  rounds: Map<Text, Size> = Map(),  // How many have begun, for each name that was ever watched.
}

data Round { watch: Text, number: Int }

// A script can't write a # in a name, so no `decide` has this one.
fn Round.name(self) -> Text {
  claim Round.from_name(result) == self

  "{@watch}#{@number}"
}

fn Round.from_name(name: Str) -> Round? {
  (watch, some(digits)) = name.cut_last('#') else return none
  Round { watch, number: try digits.to_int() }
}

pub fn Running.name(self) -> Str { @watch.plan.question.name }

fn Watches.rounds_of(self, name: Str) -> Size { @rounds.get(name) else 0 }

fn Watches.is_running(self, name: Str) -> Bool { @running.any(one => one.name() == name) }

// Whether the name is kept for a round that has yet to begin.
pub fn Watches.reserves(self, name: Str) -> Bool {
  Round.from_name(name) is some(round) and round.number > @rounds_of(round.watch)
}

pub fn Watches.could_use(self, reading: Reading, now: Moment) -> Bool {
  @running.any(running => running.watch.plan.question.demand.could_use(reading, now))
}

// Whether moving the clock to the moment would begin over 100000 rounds of a watch, or put its next
// one past the year 9999.
pub spec fn Watches.refuses_time(self, moment: Moment) -> Bool {
  any running in @running {
    (late, period) = ((moment - running.next_round).micros(), running.watch.period.micros())
    late >= 100_000 * period
      or (late >= 0 and moment.micros() - late % period + period >= 253_402_300_800_000_000)
  }
}

// Fails unless every round up to the moment may begin.
pub fn Watches.check_rounds_until(self, moment: Moment) {
  claim fails == @refuses_time(moment)

  for running in @running {
    if moment < running.next_round { continue }
    count = (moment - running.next_round) / running.watch.period + 1
    if count > max_rounds { fail Refusal.too_many_rounds(running.name(), max_rounds) }
    if is_out_of_range(running.next_round + running.watch.period * count) {
      fail Refusal.round_out_of_range(running.name())
    }
  }
}

// The watch goes last, and its first round is due at once.
pub fn Watches.start(edit self, watch: Watch, now: Moment) {
  name = watch.plan.question.name
  if @is_running(name) { fail Refusal.already_watched(name) }
  if is_out_of_range(now + watch.period) { fail Refusal.round_out_of_range(name) }
  @running.push(Running { watch, next_round: now })
}

pub fn Watches.stop(edit self, name: Str) {
  if not @is_running(name) { fail Refusal.not_watched(name) }
  @running.retain(running => running.name() != name)
}

// Counts the watch's next round as begun, schedules the one after it, and returns its plan.
pub fn Watches.begin_round(edit self, index: Int) -> Plan {
  // Each round has a name of its own.
  claim (old self).reserves(result.question.name) and not @reserves(result.question.name)
  claim every name: Text {
    if @reserves(name) { (old self).reserves(name) }
  }

  @running[index].next_round += @running[index].watch.period
  running = @running[index]
  round = Round { watch: running.name(), number: @rounds_of(running.name()) + 1 }
  @rounds[round.watch] = round.number

  var plan = running.watch.plan
  plan.question.name = round.name()
  plan
}

// Finds the running watch that the transaction is a round of. A restart begins a round at once, so
// any but the latest is left from before an `unwatch`.
fn Watches.find_by_round(self, name: Str) -> Int? {
  round = try Round.from_name(name)
  if round.number != @rounds_of(round.watch) { return none }
  @running.find_where(running => running.name() == round.watch)
}

// Whether a running watch gives the switch this hold, and either its latest round is the decision,
// or it has had enough timeouts in a row for this fallback.
pub spec fn Watches.calls_for(self, switch: Switch) -> Bool {
  any running in @running {
    running.name() == switch.watch
      and switch.hold == (running.watch.holds.get(switch.action) else 0s)
      and match switch.cause {
        :decision(name) => Round.from_name(name) is some(round)
          and round.watch == switch.watch
          and round.number == @rounds_of(switch.watch)
        :fallback => running.watch.fallback is some(fallback)
          and fallback.action == switch.action
          and fallback.after <= running.timeouts
      }
  }
}

// The same rounds have begun, and the same ones are due.
pub spec fn Watches.has_schedule_of(self, before: Watches) -> Bool {
  identical(@rounds, before.rounds)
    and @running.size == before.running.size
    and every i, running in @running { running.next_round == before.running[i].next_round }
}

// Returns the switch that the decision calls for, if it's a running watch's round.
pub fn Watches.after_commit(edit self, decision: Decision) -> Switch? {
  claim @has_schedule_of(old self)
  claim if result is some(switch) {
    @calls_for(switch)
      and switch.cause == :decision(decision.question.name)
      and switch.at == decision.committed
      and switch.action == decision.action
  }

  name = decision.question.name
  index = try @find_by_round(name)
  @running[index].timeouts = 0
  @running[index].switch_to(decision.action, decision.committed, :decision(name))
}

// Returns the switch to the fallback, if this is a running watch's round and that's now due.
pub fn Watches.after_timeout(edit self, name: Str, now: Moment) -> Switch? {
  claim @has_schedule_of(old self)
  claim if result is some(switch) {
    @calls_for(switch) and switch.cause is :fallback and switch.at == now
  }

  index = try @find_by_round(name)
  edit running = @running[index]
  running.timeouts += 1
  fallback = try running.watch.fallback
  if running.timeouts < fallback.after { return none }
  running.switch_to(fallback.action, now, :fallback)
}

fn Running.switch_to(self, action: Str, at: Moment, cause: Cause) -> Switch {
  Switch { watch: @name(), at, action, hold: @watch.holds.get(action) else 0s, cause }
}
