// A slow, plain version of the program, which shares none of its code. It makes up a script a step
// at a time, and works out what should be printed. It moves the clock a tick at a time, and tries
// every set of readings.
import random
import time
import server/scenarios {
  CommandResult, power_loss, read_file, read_file_bytes, run_command, write_file,
}
import ./end_to_end/folders { link_copy }
import ./end_to_end/tool { cut_off_at, run_script, saved_contents, with_tool }
import ./report
import ./samples { new_engine }
import ./script

// There are few of each, so that steps often meet.
const sensors: List<Text> = ["battery", "grid", "load"]
const names: List<Text> = List.filled_by(12, n => "job{n}")
const watch_names: List<Text> = ["gen", "job0"]
const symbols: List<Text> = ["<", "<=", "=", ">=", ">"]
const ticks: List<Duration> = [1us, 300ms, 1s]

// In rising order. The model knows a value by its place in this list.
const values: List<Text> = ["-1.5", "0", "0.000001", "28"]

// Times are in ticks since 1970.
data Sample { sensor: Text, taken: Int, value: Int }
data Want { sensor: Text, age: Int }
data Check { sensor: Text, symbol: Text, limit: Int }

// The action of the rule at index N is "actN".
data Job {
  name: Text,
  wants: List<Want>,
  rules: List<List<Check>>,
  apart: Int,
  takes: Int,
  deadline: Int,
  set: List<Sample>? = none,
  ends: Int = 0,
  watch: Text? = none,  // The watch that it's a round of, until that is stopped.
}

// A running watch. Its job has the watch's name, and the deadline of its first round.
data Repeat {
  job: Job,
  started: Int,
  period: Int,
  holds: List<(Text, Int)>,
  fallback: (Text, Int)?,
  have_timed_out: List<Bool> = [],  // For each of its rounds that has ended.
}

data Change { watch: Text, at: Int, action: Text, held_until: Int, line: Text }

type Model {
  tick: Duration,
  now: Int = 0,
  samples: List<Sample> = [],
  open: List<Job> = [],
  committed: List<Job> = [],
  running: List<Repeat> = [],
  rounds: List<Text> = [],  // The watch of each round that has begun.
  changes: List<Change> = [],
  printed: Text = "",
}

// A step's lines, and whether the program should refuse them.
data Move { lines: Text, is_refused: Bool = false }

fn Job.is_fresh(self, sample: Sample, now: Int) -> Bool {
  @wants.any(want => want.sensor == sample.sensor and now - sample.taken <= want.age)
}

fn Job.allows(self, set: [Sample], now: Int) -> Bool {
  set.all(a => @is_fresh(a, now) and set.all(b => a.taken - b.taken <= @apart))
}

fn Job.outlasts_a_want(self) -> Bool { @wants.any(want => want.age < @takes) }

fn Job.action(self, set: [Sample]) -> Text {
  for index, rule in @rules {
    if rule.all(check => check.passes(set)) { return "act{index}" }
  }

  "rest"
}

fn Check.passes(self, set: [Sample]) -> Bool {
  sample = set.first_where(one => one.sensor == @sensor) else panic("it's one of the job's")
  @symbol.has(if sample.value < @limit { '<' } else if sample.value > @limit { '>' } else { '=' })
}

fn Check.text(self) -> Text { "{@sensor} {@symbol} {values[@limit]}" }

fn Job.rule_lines(self) -> Text {
  var text = ""
  for index, rule in @rules {
    text += "  if {rule.map(check => check.text()).join(" and ")} then act{index}\n"
  }

  text + "  otherwise rest\n"
}

fn Model.span(self, count: Int) -> Text { "{@tick * count}" }

fn Model.time(self, count: Int) -> Text { "{time.Timestamp.of(Moment.epoch() + @tick * count)}" }

fn Model.ages(self, set: [Sample]) -> Text {
  set.map(one => "{one.sensor}={values[one.value]} ({@span(@now - one.taken)} old)").join(", ")
}

fn Model.print(edit self, words: Str) { @printed += "{@time(@now)} {words}\n" }

fn Model.best_set(self, job: Job) -> List<Sample>? {
  var sets: List<List<Sample>> = [[]]
  for want in job.wants {
    choices = @samples.filter(sample => sample.sensor == want.sensor)
    sets = sets.flat_map(set => choices.map(sample => set + [sample]))
  }

  sets.filter(set => job.allows(set, @now)).max_by(set => {
    times = set.map(sample => sample.taken)
    (times.min() else panic("a job wants something"), times.sum())
  })
}

fn Model.pick(edit self, edit job: Job) {
  (job.set, job.ends) = (@best_set(job), @now + job.takes)
  if job.set is some(set) { @print("{job.name} picked {@ages(set)}") }
}

fn Model.start(edit self, edit job: Job) {
  @pick(edit job)
  if job.set is none { @print("{job.name} waiting") }
}

fn Model.in_force(self, watch: Str) -> Change? {
  @changes.last_where(change => change.watch == watch)
}

fn Model.call_for(edit self, repeat: Repeat, action: Text, cause: Text) {
  watch = repeat.job.name
  if @in_force(watch)?.action == action { return }
  if @in_force(watch) is some(current) and @now < current.held_until {
    @print("{watch} holds {current.action}")
    return
  }

  held_until = @now + repeat.holds.filter(hold => hold.0 == action).sum(hold => hold.1)
  line = "{@time(@now)} {watch} switched to {action} on {cause}\n"
  @printed += line
  @changes.push(Change { watch, at: @now, action, held_until, line })
}

// A job that has timed out has no action.
fn Model.end_round(edit self, job: Job, action: Text?) {
  index = @running.find_where(repeat => repeat.job.name == job.watch) else return
  @running[index].have_timed_out.push(action is none)
  repeat = @running[index]
  if action is some(given) { @call_for(repeat, given, job.name) }
  if repeat.fallback is some((fallback, count))
      and repeat.have_timed_out.last_items(count) == List.filled(count, true) {
    @call_for(repeat, fallback, "fallback")
  }
}

// Returns whether the job is still open.
fn Model.work_on(edit self, edit job: Job) -> Bool {
  if job.set is some(set) and job.ends == @now {
    if job.allows(set, @now) {
      @print("{job.name} committed {job.action(set)}")
      @committed.push(job)
      @end_round(job, job.action(set))
      return false
    }

    @print("{job.name} expired {@ages(set.filter(one => not job.is_fresh(one, @now)))}")
    @start(edit job)
  }

  if @now == job.deadline {
    @print("{job.name} timed out")
    @end_round(job, none)
  }

  @now < job.deadline
}

// Whether the job's set will have expired when its work ends, and the best one now wouldn't.
fn Model.has_set_that_lasts_better(self, job: Job) -> Bool {
  job.set is some(set)
    and not job.allows(set, job.ends)
    and @best_set(job) is some(best)
    and job.allows(best, @now + job.takes)
}

// Every job looks for a set again, whatever has happened, and then each does what's due.
fn Model.settle(edit self) {
  var jobs = replace(edit @open, [])
  for edit job in jobs {
    if job.set is none or @has_set_that_lasts_better(job) { @pick(edit job) }
  }

  for edit job in jobs {
    if @work_on(edit job) { @open.push(job) }
  }
}

fn Model.begin_round(edit self, repeat: Repeat) {
  watch = repeat.job.name
  @rounds.push(watch)
  var job = Job {
    ..repeat.job,
    name: "{watch}#{@rounds.count(other => other == watch)}",
    deadline: @now + repeat.job.deadline - repeat.started,
    watch,
  }

  @start(edit job)
  @open.push(job)
  @settle()
}

fn Repeat.is_due(self, now: Int) -> Bool { (now - @started) % @period == 0 }

fn Model.move_clock(edit self, edit rng: random.Rng) -> Move {
  count = rng.below(6) - 1
  if count < 0 {
    is_plain = rng.below(2) == 0
    earlier = @time(@now - 1 - rng.below(3))
    return Move {
      lines: "{if is_plain { "at" } else { "at least" }} {earlier}\n",
      is_refused: is_plain,
    }
  }

  for _ in 0..count {
    @now += 1
    @settle()
    for repeat in @running.filter(one => one.is_due(@now)) { @begin_round(repeat) }
  }

  forms: List<Text> = ["wait {@span(count)}\n", "at {@time(@now)}\n", "at least {@time(@now)}\n"]
  Move { lines: forms[rng.below(forms.size)] }
}

fn Model.read(edit self, edit rng: random.Rng) -> Move {
  taken = if rng.below(2) == 0 { @now } else { @now + 1 - rng.below(10) }
  sample = Sample { sensor: sensors[rng.below(3)], taken, value: rng.below(values.size) }
  when = if taken == @now { "" } else { " taken {@time(taken)}" }
  rival = @samples.first_where(other => other.sensor == sample.sensor and other.taken == taken)
  is_refused = taken > @now or (rival is some(stored) and stored.value != sample.value)
  if not is_refused { _ = @samples.push_unique(sample) }
  Move { lines: "reading {sample.sensor} {values[sample.value]}{when}\n", is_refused }
}

fn Model.random_job(self, edit rng: random.Rng) -> Job {
  var order = copy sensors
  rng.shuffle(edit order)
  wants = order[..1 + rng.below(3)].map(sensor => Want { sensor, age: rng.below(12) })
  rules = List.filled_by(rng.below(3), _ => List.filled_by(1 + rng.below(2), _ => Check {
    sensor: wants[rng.below(wants.size)].sensor,
    symbol: symbols[rng.below(symbols.size)],
    limit: rng.below(values.size),
  }))

  (name, apart, takes) = (names[rng.below(names.size)], rng.below(4), rng.below(4))
  Job { name, wants, rules, apart, takes, deadline: @now + rng.below(15) }
}

fn Model.job_lines(self, job: Job) -> Text {
  job.wants.map(want => "  need {want.sensor} within {@span(want.age)}\n").join("")
    + "  apart {@span(job.apart)}\n  takes {@span(job.takes)}\n"
    + "  timeout {@span(job.deadline - @now)}\n{job.rule_lines()}"
}

fn Model.decide(edit self, edit rng: random.Rng) -> Move {
  var job = @random_job(edit rng)
  timeout = job.deadline - @now
  lines = "decide {job.name}\n{@job_lines(job)}end\n"

  is_refused = job.takes > timeout
    or job.outlasts_a_want()
    or (@open + @committed).any(other => other.name == job.name)
  if not is_refused {
    @start(edit job)
    @open.push(job)
  }

  Move { lines, is_refused }
}

// Mostly gives a good one, with short rounds.
fn Model.random_repeat(self, edit rng: random.Rng) -> Repeat {
  (name, timeout) = (watch_names[rng.below(watch_names.size)], rng.below(5))
  job = Job {
    ..@random_job(edit rng),
    name,
    takes: rng.below(timeout + 1),
    deadline: @now + timeout,
  }

  actions: List<Text> = ["rest", "idle", "act0"]
  fallback: (Text, Int)? = if rng.below(4) == 0 {
    none
  } else {
    (actions[rng.below(3)], 1 + rng.below(3))
  }

  held =
    actions.filter(action => rng.below(10) < if job.can_give(action, fallback) { 7 } else { 1 })
  holds = held.map(action => (action, rng.below(12)))
  Repeat { job, started: @now, period: max(timeout + rng.below(5) - 1, 0), holds, fallback }
}

fn Job.can_give(self, action: Text, fallback: (Text, Int)?) -> Bool {
  @rule_lines().contains(" {action}\n") or (fallback is some((other, _)) and other == action)
}

fn Model.watch(edit self, edit rng: random.Rng) -> Move {
  repeat = @random_repeat(edit rng)
  var own_lines = repeat.holds.map(((action, span)) => "  hold {action} {@span(span)}")
  own_lines.push("  every {@span(repeat.period)}")
  if repeat.fallback is some((action, count)) {
    own_lines.push("  fallback {action} after {count}")
  }

  var lines = @job_lines(repeat.job).lines().map(line => "{line}\n")
  for line in own_lines { lines.insert(rng.below(lines.size + 1), "{line}\n") }

  is_refused = repeat.period == 0
    or repeat.job.outlasts_a_want()
    or @now + repeat.period < repeat.job.deadline
    or repeat.holds.any(hold => not repeat.job.can_give(hold.0, repeat.fallback))
    or @running.any(other => other.job.name == repeat.job.name)
  if not is_refused {
    @running.push(repeat)
    @begin_round(repeat)
  }

  Move { lines: "watch {repeat.job.name}\n{lines.join("")}end\n", is_refused }
}

fn Model.unwatch(edit self, name: Text) -> Move {
  is_refused = not @running.any(repeat => repeat.job.name == name)
  @running.retain(repeat => repeat.job.name != name)
  for edit job in @open {
    if job.watch == name { job.watch = none }
  }

  Move { lines: "unwatch {name}\n", is_refused }
}

fn Model.is_cited(self, sample: Sample) -> Bool {
  @committed.any(job => job.set is some(set) and set.has(sample))
}

fn Model.keep_only(edit self, kept: List<Sample>) {
  removed = @samples.size - kept.size
  @print("cleanup removed {removed} reading{if removed == 1 { "" } else { "s" }}, kept {kept.size}")
  @samples = kept
}

fn Model.clean_up(edit self, max_age: Int) -> Move {
  kept = @samples.filter(sample => {
    @now - sample.taken <= max_age
      or @is_cited(sample)
      or @open.any(job => job.is_fresh(sample, @now))
      or @running.any(repeat => repeat.job.is_fresh(sample, @now))
  })

  @keep_only(kept)
  Move { lines: "cleanup {@span(max_age)}\n" }
}

// Aims at a reading that's being worked on, if there is one, though it may miss by a tick.
fn Model.random_range(self, edit rng: random.Rng) -> (Text, Int, Int) {
  in_use = @open.filter_map(job => job.set).join([])
  (sensor, middle) = if rng.choice(in_use) is some(sample) {
    (sample.sensor, sample.taken)
  } else {
    (sensors[rng.below(3)], @now + 1 - rng.below(10))
  }

  (sensor, middle + 1 - rng.below(5), middle - 1 + rng.below(5))
}

fn Model.clean_up_range(edit self, edit rng: random.Rng) -> Move {
  (sensor, from, to) = @random_range(edit rng)
  lines = "cleanup {sensor} from {@time(from)} to {@time(to)}\n"
  if from > to { return Move { lines, is_refused: true } }

  gone = @samples
    .filter(one => one.sensor == sensor and from <= one.taken <= to)
    .filter(one => not @is_cited(one))
  @keep_only(@samples.filter(sample => not gone.has(sample)))

  var jobs = replace(edit @open, [])
  for edit job in jobs {
    if job.set is some(set) and set.any(sample => gone.has(sample)) { @start(edit job) }
  }

  @open = jobs
  Move { lines }
}

// Takes a random step. One that's refused leaves the model as it was.
fn Model.step(edit self, edit rng: random.Rng) -> Move {
  move = match rng.below(18) {
    0..=3 => @move_clock(edit rng)
    4..=9 => @read(edit rng)
    10..=11 => @decide(edit rng)
    12..=13 => @watch(edit rng)
    14 => @unwatch(watch_names[rng.below(watch_names.size)])
    15 => @clean_up_range(edit rng)
    else => @clean_up(rng.below(8))
  }

  @settle()
  move
}

fn Model.sample_text(self, sample: Sample) -> Text {
  "{sample.sensor} {values[sample.value]} taken {@time(sample.taken)}"
}

// What `fresh readings` prints.
fn Model.readings(self) -> Text {
  in_order = @samples.sorted_by(sample => (sample.sensor[..], sample.taken))
  in_order.map(sample => "{@sample_text(sample)}\n").join("")
}

// What `fresh decisions` prints.
fn Model.decisions(self) -> Text {
  var text = ""
  for job in @committed {
    set = job.set else panic("it has committed")
    text += "{job.name}: {job.action(set)}, committed {@time(job.ends)}\n"
    var apart = 0
    for i, sample in set {
      age = "{@span(job.ends - sample.taken)} old, limit {@span(job.wants[i].age)}"
      text += "  {@sample_text(sample)}, {age}\n"
      for other in set { apart = max(apart, sample.taken - other.taken) }
    }

    text += "  {@span(apart)} apart, limit {@span(job.apart)}\n{job.rule_lines()}"
  }

  text
}

// What `fresh switches` prints.
fn Model.switches(self) -> Text { @changes.map(change => change.line).join("") }

// What `fresh status` prints.
fn Model.status(self) -> Text {
  var text = "clock {@time(@now)}\nreadings {@samples.size}\ndecisions {@committed.size}\n"
  for job in @open {
    state = if job.set is some(set) { "working on {@ages(set)}" } else { "waiting" }
    text += "open {job.name}: {state}, times out {@time(job.deadline)}\n"
  }

  for repeat in @running {
    var next = @now + 1
    while not repeat.is_due(next) { next += 1 }
    state = @in_force(repeat.job.name).map(change => "{change.action} since {@time(change.at)}")
    text += "watch {repeat.job.name}: {state else "no action yet"}, next round {@time(next)}\n"
  }

  text
}

test "the engine agrees with the model after every step" (seed: u64) {
  var rng = random.new(seed), engine = new_engine()
  var model = Model { tick: ticks[rng.below(ticks.size)] }
  for _ in 0..150 {
    (move, seen) = (model.step(edit rng), engine.events.size)
    if move.is_refused {
      expect script.each_step(move.lines, step => engine.apply(step)) fails script.Mistake { .. }
    } else {
      script.each_step(move.lines, step => engine.apply(step))
    }

    printed = engine.events[seen..].filter_map(report.event_line).join("")
    expect printed == replace(edit model.printed, "")
    expect report.status_lines(engine).join("") == model.status()
    expect engine.store.readings.all().map(report.reading_line).join("") == model.readings()
    expect engine.store.decisions.values().map(report.decision_text).join("") == model.decisions()
    expect engine.store.switches.all.map(report.switch_line).join("") == model.switches()
  }
}

// Takes up to 20 steps, and leaves out those that would be refused.
fn Model.valid_script(edit self, edit rng: random.Rng) -> Text {
  moves = List.filled_by(rng.below(21), _ => @step(edit rng))
  moves.filter(move => not move.is_refused).map(move => move.lines).join("")
}

// Takes steps up to the first one that's refused.
fn Model.spoiled_script(edit self, edit rng: random.Rng) -> Text {
  var text = ""
  loop {
    move = @step(edit rng)
    text += move.lines
    if move.is_refused { return text }
  }
}

fn Model.contents(self) -> List<CommandResult> {
  [@status(), @readings(), @decisions(), @switches()].map(stdout => CommandResult { stdout })
}

fn run_valid_script(edit model: Model, edit rng: random.Rng, folder: Str = "home") {
  printed = run_script(model.valid_script(edit rng), folder)
  expect printed == replace(edit model.printed, "")
}

test "each run leaves in the files what the model has, and one with a mistake leaves nothing" (
  seed: u64,
) with scenarios {
  var rng = random.new(seed)
  var model = Model { tick: ticks[rng.below(ticks.size)] }
  with_tool(() => {
    for _ in 0..8 {
      run_valid_script(edit model, edit rng)
      if rng.below(3) == 0 {
        var discarded = copy model
        refused = run_command("run home", input: discarded.spoiled_script(edit rng))
        expect refused.exit_code == 1 and refused.stdout == ""
      }

      if rng.below(3) == 0 { power_loss() }
      expect saved_contents() == model.contents()
    }
  })
}

test "a script gives the same answers in one run as with a run for each step" (seed: u64)
    with scenarios {
  var rng = random.new(seed)
  var model = Model { tick: ticks[rng.below(ticks.size)] }
  steps = List.filled_by(60, _ => model.step(edit rng)).filter(move => not move.is_refused)
  scripts = steps.map(move => move.lines)
  with_tool(() => {
    runs: List<Text> = if each(true, false) { scripts } else { [scripts.join("")] }
    expect runs.map(input => run_command("run home", input: input).stdout).join("") == model.printed
    expect saved_contents() == model.contents()
  })
}

// Its lines end in LF or CR LF, and some have a comment.
fn Model.dressed_script(edit self, edit rng: random.Rng) -> Text {
  lines = @valid_script(edit rng).lines().map(line => {
    "{line}{["", "", " ", " # iná"][rng.below(4)]}{["\n", "\r\n"][rng.below(2)]}"
  })

  lines.join("")
}

test "a script that's cut off anywhere in a line changes nothing, and can then be sent whole" (
  seed: u64,
) with scenarios {
  var rng = random.new(seed), model = Model { tick: 1s }
  with_tool(() => {
    run_valid_script(edit model, edit rng)
    before = own_files.map(name => read_file_bytes("home/{name}"))
    whole = model.dressed_script(edit rng)
    lines = whole.bytes.split('\n').list()
    cut_line = rng.below(lines.size)
    start = lines[..cut_line].sum(line => line.size + 1)
    refusal = cut_off_at(cut_line + 1)
    for size in 1..=lines[cut_line].size {
      part = whole.bytes[..start + size]
      write_file("part", part)
      expect run_command(["run home part", "run home"][rng.below(2)], input: part) == refusal
      expect own_files.map(name => read_file_bytes("home/{name}")) == before
    }

    expect run_command("run home", input: whole) == CommandResult { stdout: model.printed }
    expect saved_contents() == model.contents()
  })
}

const own_files: List<Text> = ["manifest", "decisions", "readings-0", "readings-1"]

// A name that's like one of the store's own.
fn similar_name(edit rng: random.Rng) -> Text {
  stem = ["manifest", "decisions", "readings", "switches"][rng.below(4)]
  number = ["", "{rng.below(6)}", "0{rng.below(6)}", "{rng.below(100_000_000)}"][rng.below(4)]
  "{stem}{["-", "-", "."][rng.below(3)]}{number}{["", "", ".txt"][rng.below(3)]}"
}

test "runs leave alone every file in the folder but the store's own four" (seed: u64)
    with scenarios {
  var rng = random.new(seed), model = Model { tick: 1s }, others = Set<Text>()
  with_tool(() => {
    for _ in 0..8 {
      run_valid_script(edit model, edit rng)
      for name in others { expect read_file("home/{name}") == "my {name}" }

      for name in List.filled_by(8, _ => similar_name(edit rng)) {
        if own_files.has(name) { continue }
        write_file("home/{name}", "my {name}")
        others.add(name)
      }
    }

    expect saved_contents() == model.contents()
  })
}

test "whatever fails, any script is all or nothing, and the next one carries on from there" (
  seed: u64,
) with scenarios {
  var rng = random.new(seed), model = Model { tick: 1s }
  with_tool(() => {
    for _ in 0..2 { run_valid_script(edit model, edit rng) }

    var after = copy model
    input = after.valid_script(edit rng)
    result = simulate(() => run_command("run home", input: input))
    expect replace(edit after.printed, "").starts_with(result.stdout)

    // What a command has shown once has to outlast a power cut too.
    if rng.below(2) == 0 { power_loss() }
    seen = saved_contents()
    was_told = result.exit_code == 0 or result.stdout != ""
    if was_told or seen != model.contents() { model = after }
    expect seen == model.contents()
    power_loss()
    expect saved_contents() == seen

    run_valid_script(edit model, edit rng)
    expect saved_contents() == model.contents()
  })
}

test "among copies that are made of hard links, a run changes only its own" (seed: u64)
    with scenarios {
  var rng = random.new(seed)
  var models: List<Model> = [Model { tick: 1s }]
  with_tool(() => {
    for _ in 0..10 {
      index = rng.below(models.size)
      run_valid_script(edit models[index], edit rng, "store{index}")
      if rng.below(3) == 0 {
        link_copy("./store{index}", "./store{models.size}")
        models.push(models[index])
      }

      if rng.below(3) == 0 { power_loss() }
      for at, model in models { expect saved_contents("store{at}") == model.contents() }
    }
  })
}
