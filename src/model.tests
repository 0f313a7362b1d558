// A slow, plain version of the program, which shares none of its code. It makes up a script a step
// at a time, and works out what should be printed. It moves the clock a tick at a time, and tries
// every set of readings.
import random
import time
import server/scenarios { CommandResult }

// There are few of each, so that steps often meet.
const sensors: List<Text> = ["battery", "grid", "load"]
const names: List<Text> = List.filled_by(12, n => "job{n}")
const watch_names: List<Text> = ["gen", "job0"]
const symbols: List<Text> = ["<", "<=", "=", ">=", ">"]
const ticks: List<Duration> = [1us, 300ms, 1s]

// In rising order. The model knows a value by its place in this list.
const values: List<Text> = ["-1.5", "0", "0.000001", "28"]

// Times are in ticks since 1970.
data Sample { sensor: Text, taken: Int, value: Int }
data Want { sensor: Text, age: Int }
data Check { sensor: Text, symbol: Text, limit: Int }

// The action of the rule at index N is "actN".
data Job {
  name: Text,
  wants: List<Want>,
  rules: List<List<Check>>,
  apart: Int,
  takes: Int,
  deadline: Int,
  set: List<Sample>? = none,
  ends: Int = 0,
  watch: Text? = none,  // The watch that it's a round of, until that is stopped.
}

// A running watch. Its job has the watch's name, and the deadline of its first round.
data Repeat {
  job: Job,
  started: Int,
  period: Int,
  holds: List<(Text, Int)>,
  fallback: (Text, Int)?,
  have_timed_out: List<Bool> = [],  // For each of its rounds that has ended.
}

data Change { watch: Text, at: Int, action: Text, held_until: Int, line: Text }

pub type Model {
  tick: Duration,
  now: Int = 0,
  samples: List<Sample> = [],
  open: List<Job> = [],
  committed: List<Job> = [],
  running: List<Repeat> = [],
  rounds: List<Text> = [],  // The watch of each round that has begun.
  changes: List<Change> = [],
  printed: Text = "",
}

// A step's lines, and whether the program should refuse them.
pub data Move { lines: Text, is_refused: Bool = false }

pub fn Model.new(tick: Duration = 1s) -> Model { Model { tick } }

pub fn Model.with_random_tick(edit rng: random.Rng) -> Model { Model(ticks[rng.below(ticks.size)]) }

fn Job.is_fresh(self, sample: Sample, now: Int) -> Bool {
  @wants.any(want => want.sensor == sample.sensor and now - sample.taken <= want.age)
}

fn Job.allows(self, set: [Sample], now: Int) -> Bool {
  set.all(a => @is_fresh(a, now) and set.all(b => a.taken - b.taken <= @apart))
}

fn Job.outlasts_a_want(self) -> Bool { @wants.any(want => want.age < @takes) }

fn Job.action(self, set: [Sample]) -> Text {
  for index, rule in @rules {
    if rule.all(check => check.passes(set)) { return "act{index}" }
  }

  "rest"
}

fn Check.passes(self, set: [Sample]) -> Bool {
  sample = set.first_where(one => one.sensor == @sensor) else panic("it's one of the job's")
  @symbol.has(if sample.value < @limit { '<' } else if sample.value > @limit { '>' } else { '=' })
}

fn Check.text(self) -> Text { "{@sensor} {@symbol} {values[@limit]}" }

fn Job.rule_lines(self) -> Text {
  var text = ""
  for index, rule in @rules {
    text += "  if {rule.map(check => check.text()).join(" and ")} then act{index}\n"
  }

  text + "  otherwise rest\n"
}

fn Model.span(self, count: Int) -> Text { "{@tick * count}" }

fn Model.time(self, count: Int) -> Text { "{time.Timestamp.of(Moment.epoch() + @tick * count)}" }

fn Model.ages(self, set: [Sample]) -> Text {
  set.map(one => "{one.sensor}={values[one.value]} ({@span(@now - one.taken)} old)").join(", ")
}

fn Model.print(edit self, words: Str) { @printed += "{@time(@now)} {words}\n" }

fn Model.best_set(self, job: Job) -> List<Sample>? {
  var sets: List<List<Sample>> = [[]]
  for want in job.wants {
    choices = @samples.filter(sample => sample.sensor == want.sensor)
    sets = sets.flat_map(set => choices.map(sample => set + [sample]))
  }

  sets.filter(set => job.allows(set, @now)).max_by(set => {
    times = set.map(sample => sample.taken)
    (times.min() else panic("a job wants something"), times.sum())
  })
}

fn Model.pick(edit self, edit job: Job) {
  (job.set, job.ends) = (@best_set(job), @now + job.takes)
  if job.set is some(set) { @print("{job.name} picked {@ages(set)}") }
}

fn Model.start(edit self, edit job: Job) {
  @pick(edit job)
  if job.set is none { @print("{job.name} waiting") }
}

fn Model.in_force(self, watch: Str) -> Change? {
  @changes.last_where(change => change.watch == watch)
}

fn Model.call_for(edit self, repeat: Repeat, action: Text, cause: Text) {
  watch = repeat.job.name
  if @in_force(watch)?.action == action { return }
  if @in_force(watch) is some(current) and @now < current.held_until {
    @print("{watch} holds {current.action}")
    return
  }

  held_until = @now + repeat.holds.filter(hold => hold.0 == action).sum(hold => hold.1)
  line = "{@time(@now)} {watch} switched to {action} on {cause}\n"
  @printed += line
  @changes.push(Change { watch, at: @now, action, held_until, line })
}

// A job that has timed out has no action.
fn Model.end_round(edit self, job: Job, action: Text?) {
  index = @running.find_where(repeat => repeat.job.name == job.watch) else return
  @running[index].have_timed_out.push(action is none)
  repeat = @running[index]
  if action is some(given) { @call_for(repeat, given, job.name) }
  if repeat.fallback is some((fallback, count))
      and repeat.have_timed_out.last_items(count) == List.filled(count, true) {
    @call_for(repeat, fallback, "fallback")
  }
}

// Returns whether the job is still open.
fn Model.work_on(edit self, edit job: Job) -> Bool {
  if job.set is some(set) and job.ends == @now {
    if job.allows(set, @now) {
      @print("{job.name} committed {job.action(set)}")
      @committed.push(job)
      @end_round(job, job.action(set))
      return false
    }

    @print("{job.name} expired {@ages(set.filter(one => not job.is_fresh(one, @now)))}")
    @start(edit job)
  }

  if @now == job.deadline {
    @print("{job.name} timed out")
    @end_round(job, none)
  }

  @now < job.deadline
}

// Whether the job's set will have expired when its work ends, and the best one now wouldn't.
fn Model.has_set_that_lasts_better(self, job: Job) -> Bool {
  job.set is some(set)
    and not job.allows(set, job.ends)
    and @best_set(job) is some(best)
    and job.allows(best, @now + job.takes)
}

// Every job looks for a set again, whatever has happened, and then each does what's due.
fn Model.settle(edit self) {
  var jobs = replace(edit @open, [])
  for edit job in jobs {
    if job.set is none or @has_set_that_lasts_better(job) { @pick(edit job) }
  }

  for edit job in jobs {
    if @work_on(edit job) { @open.push(job) }
  }
}

fn Model.begin_round(edit self, repeat: Repeat) {
  watch = repeat.job.name
  @rounds.push(watch)
  var job = Job {
    ..repeat.job,
    name: "{watch}#{@rounds.count(other => other == watch)}",
    deadline: @now + repeat.job.deadline - repeat.started,
    watch,
  }

  @start(edit job)
  @open.push(job)
  @settle()
}

fn Repeat.is_due(self, now: Int) -> Bool { (now - @started) % @period == 0 }

fn Model.move_clock(edit self, edit rng: random.Rng) -> Move {
  count = rng.below(6) - 1
  if count < 0 {
    is_plain = rng.below(2) == 0
    earlier = @time(@now - 1 - rng.below(3))
    return Move {
      lines: "{if is_plain { "at" } else { "at least" }} {earlier}\n",
      is_refused: is_plain,
    }
  }

  for _ in 0..count {
    @now += 1
    @settle()
    for repeat in @running.filter(one => one.is_due(@now)) { @begin_round(repeat) }
  }

  forms: List<Text> = ["wait {@span(count)}\n", "at {@time(@now)}\n", "at least {@time(@now)}\n"]
  Move { lines: forms[rng.below(forms.size)] }
}

fn Model.read(edit self, edit rng: random.Rng) -> Move {
  taken = if rng.below(2) == 0 { @now } else { @now + 1 - rng.below(10) }
  sample = Sample { sensor: sensors[rng.below(3)], taken, value: rng.below(values.size) }
  when = if taken == @now { "" } else { " taken {@time(taken)}" }
  rival = @samples.first_where(other => other.sensor == sample.sensor and other.taken == taken)
  is_refused = taken > @now or (rival is some(stored) and stored.value != sample.value)
  if not is_refused { _ = @samples.push_unique(sample) }
  Move { lines: "reading {sample.sensor} {values[sample.value]}{when}\n", is_refused }
}

fn Model.random_job(self, edit rng: random.Rng) -> Job {
  var order = copy sensors
  rng.shuffle(edit order)
  wants = order[..1 + rng.below(3)].map(sensor => Want { sensor, age: rng.below(12) })
  rules = List.filled_by(rng.below(3), _ => List.filled_by(1 + rng.below(2), _ => Check {
    sensor: wants[rng.below(wants.size)].sensor,
    symbol: symbols[rng.below(symbols.size)],
    limit: rng.below(values.size),
  }))

  (name, apart, takes) = (names[rng.below(names.size)], rng.below(4), rng.below(4))
  Job { name, wants, rules, apart, takes, deadline: @now + rng.below(15) }
}

fn Model.job_lines(self, job: Job) -> Text {
  job.wants.map(want => "  need {want.sensor} within {@span(want.age)}\n").join("")
    + "  apart {@span(job.apart)}\n  takes {@span(job.takes)}\n"
    + "  timeout {@span(job.deadline - @now)}\n{job.rule_lines()}"
}

fn Model.decide(edit self, edit rng: random.Rng) -> Move {
  var job = @random_job(edit rng)
  timeout = job.deadline - @now
  lines = "decide {job.name}\n{@job_lines(job)}end\n"

  is_refused = job.takes > timeout
    or job.outlasts_a_want()
    or (@open + @committed).any(other => other.name == job.name)
  if not is_refused {
    @start(edit job)
    @open.push(job)
  }

  Move { lines, is_refused }
}

// Mostly gives a good one, with short rounds.
fn Model.random_repeat(self, edit rng: random.Rng) -> Repeat {
  (name, timeout) = (watch_names[rng.below(watch_names.size)], rng.below(5))
  job = Job {
    ..@random_job(edit rng),
    name,
    takes: rng.below(timeout + 1),
    deadline: @now + timeout,
  }

  actions: List<Text> = ["rest", "idle", "act0"]
  fallback: (Text, Int)? = if rng.below(4) == 0 {
    none
  } else {
    (actions[rng.below(3)], 1 + rng.below(3))
  }

  held =
    actions.filter(action => rng.below(10) < if job.can_give(action, fallback) { 7 } else { 1 })
  holds = held.map(action => (action, rng.below(12)))
  Repeat { job, started: @now, period: max(timeout + rng.below(5) - 1, 0), holds, fallback }
}

fn Job.can_give(self, action: Text, fallback: (Text, Int)?) -> Bool {
  @rule_lines().contains(" {action}\n") or (fallback is some((other, _)) and other == action)
}

fn Model.watch(edit self, edit rng: random.Rng) -> Move {
  repeat = @random_repeat(edit rng)
  var own_lines = repeat.holds.map(((action, span)) => "  hold {action} {@span(span)}")
  own_lines.push("  every {@span(repeat.period)}")
  if repeat.fallback is some((action, count)) {
    own_lines.push("  fallback {action} after {count}")
  }

  var lines = @job_lines(repeat.job).lines().map(line => "{line}\n")
  for line in own_lines { lines.insert(rng.below(lines.size + 1), "{line}\n") }

  is_refused = repeat.period == 0
    or repeat.job.outlasts_a_want()
    or @now + repeat.period < repeat.job.deadline
    or repeat.holds.any(hold => not repeat.job.can_give(hold.0, repeat.fallback))
    or @running.any(other => other.job.name == repeat.job.name)
  if not is_refused {
    @running.push(repeat)
    @begin_round(repeat)
  }

  Move { lines: "watch {repeat.job.name}\n{lines.join("")}end\n", is_refused }
}

fn Model.unwatch(edit self, name: Text) -> Move {
  is_refused = not @running.any(repeat => repeat.job.name == name)
  @running.retain(repeat => repeat.job.name != name)
  for edit job in @open {
    if job.watch == name { job.watch = none }
  }

  Move { lines: "unwatch {name}\n", is_refused }
}

fn Model.is_cited(self, sample: Sample) -> Bool {
  @committed.any(job => job.set is some(set) and set.has(sample))
}

fn Model.keep_only(edit self, kept: List<Sample>) {
  removed = @samples.size - kept.size
  @print("cleanup removed {removed} reading{if removed == 1 { "" } else { "s" }}, kept {kept.size}")
  @samples = kept
}

fn Model.clean_up(edit self, max_age: Int) -> Move {
  kept = @samples.filter(sample => {
    @now - sample.taken <= max_age
      or @is_cited(sample)
      or @open.any(job => job.is_fresh(sample, @now))
      or @running.any(repeat => repeat.job.is_fresh(sample, @now))
  })

  @keep_only(kept)
  Move { lines: "cleanup {@span(max_age)}\n" }
}

// Aims at a reading that's being worked on, if there is one, though it may miss by a tick.
fn Model.random_range(self, edit rng: random.Rng) -> (Text, Int, Int) {
  in_use = @open.filter_map(job => job.set).join([])
  (sensor, middle) = if rng.choice(in_use) is some(sample) {
    (sample.sensor, sample.taken)
  } else {
    (sensors[rng.below(3)], @now + 1 - rng.below(10))
  }

  (sensor, middle + 1 - rng.below(5), middle - 1 + rng.below(5))
}

fn Model.clean_up_range(edit self, edit rng: random.Rng) -> Move {
  (sensor, from, to) = @random_range(edit rng)
  lines = "cleanup {sensor} from {@time(from)} to {@time(to)}\n"
  if from > to { return Move { lines, is_refused: true } }

  gone = @samples
    .filter(one => one.sensor == sensor and from <= one.taken <= to)
    .filter(one => not @is_cited(one))
  @keep_only(@samples.filter(sample => not gone.has(sample)))

  var jobs = replace(edit @open, [])
  for edit job in jobs {
    if job.set is some(set) and set.any(sample => gone.has(sample)) { @start(edit job) }
  }

  @open = jobs
  Move { lines }
}

// Takes a random step. One that's refused leaves the model as it was.
pub fn Model.step(edit self, edit rng: random.Rng) -> Move {
  move = match rng.below(18) {
    0..=3 => @move_clock(edit rng)
    4..=9 => @read(edit rng)
    10..=11 => @decide(edit rng)
    12..=13 => @watch(edit rng)
    14 => @unwatch(watch_names[rng.below(watch_names.size)])
    15 => @clean_up_range(edit rng)
    else => @clean_up(rng.below(8))
  }

  @settle()
  move
}

// Takes up to 20 steps, and leaves out those that would be refused.
pub fn Model.valid_script(edit self, edit rng: random.Rng) -> Text {
  moves = List.filled_by(rng.below(21), _ => @step(edit rng))
  moves.filter(move => not move.is_refused).map(move => move.lines).join("")
}

// Its lines end in LF or CR LF, and some have a comment.
pub fn Model.dressed_script(edit self, edit rng: random.Rng) -> Text {
  lines = @valid_script(edit rng).lines().map(line => {
    "{line}{["", "", " ", " # iná"][rng.below(4)]}{["\n", "\r\n"][rng.below(2)]}"
  })

  lines.join("")
}

// Takes steps up to the first one that's refused.
pub fn Model.spoiled_script(edit self, edit rng: random.Rng) -> Text {
  var text = ""
  loop {
    move = @step(edit rng)
    text += move.lines
    if move.is_refused { return text }
  }
}

// Returns what the runs should have printed since this was last called.
pub fn Model.take_printed(edit self) -> Text { replace(edit @printed, "") }

fn Model.sample_text(self, sample: Sample) -> Text {
  "{sample.sensor} {values[sample.value]} taken {@time(sample.taken)}"
}

// What `fresh readings` prints.
pub fn Model.readings(self) -> Text {
  in_order = @samples.sorted_by(sample => (sample.sensor[..], sample.taken))
  in_order.map(sample => "{@sample_text(sample)}\n").join("")
}

// What `fresh decisions` prints.
pub fn Model.decisions(self) -> Text {
  var text = ""
  for job in @committed {
    set = job.set else panic("it has committed")
    text += "{job.name}: {job.action(set)}, committed {@time(job.ends)}\n"
    var apart = 0
    for i, sample in set {
      age = "{@span(job.ends - sample.taken)} old, limit {@span(job.wants[i].age)}"
      text += "  {@sample_text(sample)}, {age}\n"
      for other in set { apart = max(apart, sample.taken - other.taken) }
    }

    text += "  {@span(apart)} apart, limit {@span(job.apart)}\n{job.rule_lines()}"
  }

  text
}

// What `fresh switches` prints.
pub fn Model.switches(self) -> Text { @changes.map(change => change.line).join("") }

// What `fresh status` prints.
pub fn Model.status(self) -> Text {
  var text = "clock {@time(@now)}\nreadings {@samples.size}\ndecisions {@committed.size}\n"
  for job in @open {
    state = if job.set is some(set) { "working on {@ages(set)}" } else { "waiting" }
    text += "open {job.name}: {state}, times out {@time(job.deadline)}\n"
  }

  for repeat in @running {
    var next = @now + 1
    while not repeat.is_due(next) { next += 1 }
    state = @in_force(repeat.job.name).map(change => "{change.action} since {@time(change.at)}")
    text += "watch {repeat.job.name}: {state else "no action yet"}, next round {@time(next)}\n"
  }

  text
}

// What each of those four commands gives.
pub fn Model.contents(self) -> List<CommandResult> {
  [@status(), @readings(), @decisions(), @switches()].map(stdout => CommandResult { stdout })
}
