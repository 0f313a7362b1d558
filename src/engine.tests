import random
import time
import ./model { Model }
import ./report
import ./samples { new_engine, question, range, reading, second }
import ./script

fn sample(sensor: Str) -> Step { :reading(sensor, 1, none) }

fn decide(name: Str, takes: Span = 0s, timeout: Span = 30s) -> Step {
  :decide(Plan { question: question(name), takes, timeout })
}

fn watch(name: Str, period: Duration = 30s, takes: Span = 0s, timeout: Span = 30s) -> Step {
  :watch(Watch { plan: Plan { question: question(name), takes, timeout }, period })
}

fn remove(sensor: Str, from: Int, to: Int) -> Step { :cleanup_range(range(sensor, from, to)) }

fn after(steps: [Step]) -> Engine {
  var engine = new_engine()
  for step in steps { engine.apply(step) }
  engine
}

// Each event's second and what happened, with the seconds at which its readings were taken.
fn story(steps: [Step]) -> List<Text> {
  after(steps).events.filter_map(event => {
    words = match event.happening {
      :stored(_) => return none
      :waiting(name) => "{name} waits"
      :picked(name, evidence) => "{name} picks {seconds(evidence)}"
      :expired(name, readings) => "{name} loses {seconds(readings)}"
      :committed(decision) => "{decision.question.name} commits {seconds(decision.evidence)}"
      :timed_out(name) => "{name} times out"
      :switched(switch) => "{switch.watch} switches to {switch.action}"
      :holds(name, action) => "{name} holds {action}"
      :cleaned(removed, kept) => "{removed} removed, {kept} kept"
    }

    some("{event.at.seconds()}: {words}")
  })
}

fn seconds(readings: [Reading]) -> List<Int> { readings.map(one => one.taken.seconds()) }

// Transactions, from their first pick to their end.

test "a transaction waits until a new reading completes a set" {
  expect story([
    sample("battery"),
    :wait(8s),
    sample("load"),
    decide("a"),
    :wait(2s),
    sample("battery"),
  ]) == ["8: a waits", "10: a picks [10, 8]", "10: a commits [10, 8]"]
}

test "a late reading can complete a set" {
  expect story([sample("battery"), :wait(8s), decide("a"), :reading("load", 1, second(3))])
    == ["8: a waits", "8: a picks [0, 3]", "8: a commits [0, 3]"]
}

test "a set that expires during the work is replaced, and the work is done again" {
  steps: List<Step> = [sample("battery"), sample("load"), :wait(8s), decide("a", takes: 3s)]
  expect story(steps + [:wait(1s), sample("battery"), sample("load"), :wait(1h)])
    == ["8: a picks [0, 0]", "9: a picks [9, 9]", "12: a commits [9, 9]"]
  expect story(steps + [:wait(1s), :reading("load", 1, second(1)), :wait(5s)])[1..]
    == ["11: a loses [0]", "11: a picks [0, 1]", "14: a loses [1]", "14: a waits"]
  expect story(steps + [:wait(1h)])
    == ["8: a picks [0, 0]", "11: a loses [0]", "11: a waits", "38: a times out"]
}

test "a transaction that an earlier version left on a set that can't last carries on" {
  earlier = after([sample("battery"), sample("load"), :wait(8s), sample("battery"), sample("load")])
  attempt = Attempt { evidence: [reading("battery", 0), reading("load", 0)], ends: second(11) }
  stuck = Transaction { question: question("a"), takes: 3s, deadline: second(30), attempt }
  var engine = Engine.resume(earlier.store, [stuck], Watches {}) else panic("only age spoils it")

  // It starts again at the next reading that it could use, or else when its work ends.
  (sensor, committed) = each(("load", 12), ("grid", 14))
  for step in [Step.wait(1s), sample(sensor), :wait(1m)] { engine.apply(step) }
  expect engine.store.decisions.get("a")?.committed == second(committed)
}

test "a transaction may commit at its deadline, but not after it" {
  steps: List<Step> = [decide("a", takes: 3s, timeout: 5s), decide("b", takes: 4s, timeout: 5s)]
  expect story(steps + [:wait(2s), sample("battery"), sample("load"), :wait(1m)]).last_items(2)
    == ["5: a commits [2, 2]", "5: b times out"]
  expect story([decide("a", timeout: 0s)]) == ["0: a waits", "0: a times out"]
}

test "a name is in use while it's open and once it has committed, but not after a timeout" {
  expect after([decide("a"), decide("a")]) fails Refusal.name_in_use(_)
  expect after([
    sample("battery"),
    sample("load"),
    decide("a"),
    decide("a"),
  ]) fails Refusal.name_in_use(_)
  expect after([decide("a"), :wait(30s), decide("a")]).open.size == 1
}

// The limits on the clock.

test "the clock and deadlines stay within the year 9999" {
  expect after([:wait(24h * 365 * 9000)]) fails Refusal.time_out_of_range
  expect after([decide("a", timeout: 24h * 365 * 30_000)]) fails Refusal.time_out_of_range

  last = Moment.from_seconds(253_402_300_800) - 1us
  expect after([:at(last - 1us), decide("a", timeout: 1us), :wait(1us)]).store.now == last
  expect after([:at(last), :wait(1us)]) fails Refusal.time_out_of_range
  expect after([:at(last), decide("a", timeout: 1us)]) fails Refusal.time_out_of_range
}

test "a next round stays within the year 9999" {
  last = Moment.from_seconds(253_402_300_800) - 1us
  expect after([:at(last - 30s), watch("a"), :wait(30s - 1us)]).store.now == last - 1us
  expect after([:at(last - 30s), watch("a"), :wait(30s)]) fails Refusal.round_out_of_range(_)
  expect after([:at(last - 30s), watch("a", 30s + 1us)]) fails Refusal.round_out_of_range(_)
  expect after([:at(last - 90s), watch("a"), :wait(60s)]).watches.running[0].next_round == last
  expect after([watch("a", 24h * 365 * 30_000)]) fails Refusal.round_out_of_range(_)
}

test "a step may begin 100000 rounds of each watch, and no more" {
  steps = [watch("a", 1s, timeout: 0s), watch("b", 1s, timeout: 0s)]
  expect after(steps + [:wait(100_001s - 1us)]).watches.rounds.values() == [100_001, 100_001]
  expect after(steps + [:wait(100_001s)]) fails Refusal.too_many_rounds(_, _)
  expect after(steps + [:at(second(100_001))]) fails Refusal.too_many_rounds(_, _)
}

test "`at` is limited from the first instant of 1971, and before a watch's rounds are counted" {
  new_year = time.parse("1971-01-01T00:00:00Z") else panic("it's a time")
  far = new_year + 24h * 90 + 1us
  expect after([:at(new_year - 1us), :at(far)]).store.now == far
  expect after([:at(new_year), :at(far - 1us)]).store.now == far - 1us
  expect after([:at(new_year), :at(far)]) fails Refusal.jump_too_far(_, _)
  expect after([:at(new_year), watch("w"), :at(far)]) fails Refusal.jump_too_far(_, _)
}

test "`at least` begins rounds and is limited as `at` is, and does nothing for any earlier time" {
  steps = [watch("a", 1s, timeout: 0s)]
  expect story(steps + [:at_least(second(3))]) == story(steps + [:at(second(3))])
  expect after(steps + [:at_least(second(100_001))]) fails Refusal.too_many_rounds(_, _)

  unmoved = after(steps + [:at_least(second(each(0, -1, -60_000_000_000)))])
  expect unmoved.store.now == second(0) and unmoved.events == after(steps).events
}

// Watches.

test "a round begins at once, and then after the timeouts and before the lines of its time" {
  expect story([watch("w"), decide("a"), :wait(30s), sample("battery"), sample("load")]) == [
    "0: w#1 waits",
    "0: a waits",
    "30: w#1 times out",
    "30: a times out",
    "30: w#2 waits",
    "30: w#2 picks [30, 30]",
    "30: w#2 commits [30, 30]",
    "30: w switches to run",
  ]
}

test "watches that are due together go in the order in which they started, one at a time" {
  expect story([watch("z", 20s, timeout: 0s), :wait(10s), watch("a", 10s, timeout: 0s), :wait(10s)])
      .last_items(4)
    == ["20: z#2 waits", "20: z#2 times out", "20: a#2 waits", "20: a#2 times out"]
}

test "a watch may share its name with a decide, but not with a running watch" {
  expect after([decide("a"), watch("a"), watch("b"), decide("b")]).open.size == 4
  expect after([watch("a"), :wait(1h), watch("a")]) fails Refusal.already_watched(_)
}

test "only a running watch's own round calls for an action" {
  ready: List<Step> = [sample("battery"), sample("load")]
  stopped: List<Step> = [watch("w", takes: 1s), :unwatch("w")]
  expect story(ready + stopped + [:wait(1s)]).last() == "1: w#1 commits [0, 0]"
  expect story(ready + stopped + [watch("w", takes: 2s), decide("w"), :wait(2s)])[3..] == [
    "0: w commits [0, 0]",
    "1: w#1 commits [0, 0]",
    "2: w#2 commits [0, 0]",
    "2: w switches to run",
  ]
}

type Seconds = Int where 0 <= it <= 10

test "while its sensors keep reporting, every round commits, whenever the watch was started" (
  gap: Seconds,
  offset: Seconds,
  takes: Seconds,
) {
  // The timeout leaves just enough time to wait for the next readings, and then do the work.
  interval = gap + 1
  var engine = new_engine()
  for now in 0..300 {
    if now % interval == 0 {
      for sensor in ["battery", "load"] { engine.apply(sample(sensor)) }
    }

    if now == offset {
      engine.apply(watch("w", 30s, 1s * takes, 1s * (interval + takes)))
    }

    engine.apply(:wait(1s))
  }

  expect engine.store.decisions.size >= 9
  expect not engine.events.any(event => event.happening is :timed_out(_))
}

test "a stopped watch's open round runs to its end, and no more begin" {
  expect story([watch("w"), :unwatch("w"), :wait(24h * 365)])
    == ["0: w#1 waits", "30: w#1 times out"]
}

test "only a running watch can be stopped" {
  expect after([decide("a"), :unwatch("a")]) fails Refusal.not_watched(_)
  expect after([watch("a"), :unwatch("a"), :unwatch("a")]) fails Refusal.not_watched(_)
}

test "a restarted watch goes last, and its round numbers go on" {
  (a, b, c) = (watch("a", timeout: 0s), watch("b", timeout: 0s), watch("c", timeout: 0s))
  expect story([a, b, c, :unwatch("a"), a, :wait(30s)]).filter(line => line.ends_with("waits"))[3..]
    == ["0: a#2 waits", "30: b#2 waits", "30: c#2 waits", "30: a#3 waits"]
}

// Cleanups by age, and then of a range.

test "cleanup keeps what an open transaction could still use" {
  steps: List<Step> = [sample("battery"), sample("grid"), decide("a"), :wait(4s), :cleanup(0s)]
  expect story(steps + [sample("load")])
    == ["0: a waits", "4: 1 removed, 1 kept", "4: a picks [0, 4]", "4: a commits [0, 4]"]
}

test "cleanup keeps the set that's being worked on, until it expires" {
  steps: List<Step> = [sample("battery"), sample("load")]
  expect story(steps + [decide("a", takes: 10s), :wait(9s), :cleanup(0s), :wait(1s)])
    == ["0: a picks [0, 0]", "9: 0 removed, 2 kept", "10: a commits [0, 0]"]
  expect story(steps + [decide("a", takes: 12s), :wait(11s), :cleanup(0s), :wait(1s)])
    == ["0: a picks [0, 0]", "11: 1 removed, 1 kept", "12: a loses [0]", "12: a waits"]
}

test "cleanup keeps what's fresh enough for a running watch, even between rounds" {
  steps: List<Step> = [watch("w", 1h, timeout: 0s), sample("battery"), sample("load"), :wait(10s)]
  expect story(steps + [:cleanup(0s), :wait(1us), :cleanup(0s), :unwatch("w"), :cleanup(0s)])[2..]
    == ["10: 0 removed, 2 kept", "10: 1 removed, 1 kept", "10: 1 removed, 0 kept"]
}

const two_sets: List<Step> = [
  sample("battery"),
  sample("load"),
  :wait(1s),
  sample("battery"),
  sample("load"),
]

test "a transaction that loses a reading to a range does its work again, by the same deadline" {
  steps = two_sets + [decide("a", takes: 3s, timeout: 4s), decide("b", takes: 3s), :wait(2s)]
  expect story(steps + [remove("load", 1, 1), :wait(1m)])[2..] == [
    "3: 1 removed, 3 kept",
    "3: a picks [1, 0]",
    "3: b picks [1, 0]",
    "5: a times out",
    "6: b commits [1, 0]",
  ]
}

test "a transaction that loses its only set waits, and a removed reading may be stored again" {
  steps = two_sets + [decide("a", takes: 3s), remove("load", 0, 99), :wait(5s)]
  expect story(steps + [:reading("load", each(1, 7), second(1)), :wait(1m)])[1..]
    == ["1: 2 removed, 2 kept", "1: a waits", "6: a picks [1, 1]", "9: a commits [1, 1]"]
}

test "a transaction carries on if a range takes none of its set, or it's waiting" {
  expect story(two_sets + [decide("a", takes: 3s), :wait(1s), remove("load", 0, 0), :wait(1m)])
    == ["1: a picks [1, 1]", "2: 1 removed, 3 kept", "4: a commits [1, 1]"]
  expect story([sample("load"), decide("a"), remove("load", 0, 0), sample("battery")])
    == ["0: a waits", "0: 1 removed, 0 kept"]
}

test "a transaction carries on if its reading is in the range, but stays because it's cited" {
  steps = two_sets + [decide("a", takes: 3s), decide("b"), :wait(1s)]
  expect story(steps + [remove("load", 0, 99), :wait(1m)])[2..]
    == ["1: b commits [1, 1]", "2: 1 removed, 3 kept", "4: a commits [1, 1]"]
}

test "an expired reading restarts its transaction only if it's the range that removes it" {
  steps: List<Step> = [sample("battery"), sample("load"), decide("a", takes: 12s), :wait(11s)]
  rest: List<Step> = [remove("load", 0, 0), :wait(1s)]
  expect story(steps + rest)[1..] == ["11: 1 removed, 1 kept", "11: a waits"]
  expect story(steps + [:cleanup(0s)] + rest)[2..]
    == ["11: 0 removed, 1 kept", "12: a loses [0]", "12: a waits"]
  expect story(steps + [:cleanup(0s), :reading("load", 7, second(0))] + rest)[2..]
    == ["11: 1 removed, 1 kept", "12: a loses [0]", "12: a waits"]
}

test "a round that's restarted by a range keeps its name, and still calls for its action" {
  expect story(two_sets + [watch("w", takes: 2s), :wait(1s), remove("battery", 1, 1), :wait(2s)])
      .last_items(3)
    == ["2: w#1 picks [0, 1]", "4: w#1 commits [0, 1]", "4: w switches to run"]
}

// All of those together.

test "the engine agrees with the model after every step" (seed: u64) {
  var rng = random.new(seed), engine = new_engine()
  var model = Model.with_random_tick(edit rng)
  for _ in 0..150 {
    (move, seen) = (model.step(edit rng), engine.events.size)
    if move.is_refused {
      expect script.each_step(move.lines, step => engine.apply(step)) fails script.Mistake { .. }
    } else {
      script.each_step(move.lines, step => engine.apply(step))
    }

    printed = engine.events[seen..].filter_map(report.event_line).join("")
    expect printed == model.take_printed()
    expect report.status_lines(engine).join("") == model.status()
    expect engine.store.readings.all().map(report.reading_line).join("") == model.readings()
    expect engine.store.decisions.values().map(report.decision_text).join("") == model.decisions()
    expect engine.store.switches.all.map(report.switch_line).join("") == model.switches()
  }
}
