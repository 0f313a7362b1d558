// A slow, plain version of the engine, which shares none of its code. It has three sensors, moves
// the clock a second at a time, and tries every set of readings.
import random
import ./demand { Demand, Need, Needs }
import ./engine { Engine, Plan, Step }
import ./policy { Policy }
import ./samples { second }
import ./store { Question, Store }

const sensors: List<Text> = ["battery", "load", "grid"]

// Times are in seconds. A set is the times of its readings, in the order of `sensors`, and a job
// needs one sensor for each of its ages.
data Job {
  name: Text,
  ages: List<Int>,
  apart: Int,
  takes: Int,
  deadline: Int,
  set: List<Int>? = none,
  ends: Int = 0,
}

type Model {
  now: Int = 0,
  times: List<List<Int>> = [[], [], []],
  jobs: List<Job> = [],
  commits: List<(Text, Int, List<Int>)> = [],
}

fn Job.allows(self, set: [Int], now: Int) -> Bool {
  (every i in 0..set.size { now - set[i] <= @ages[i] })
    and set.all(a => set.all(b => a - b <= @apart))
}

fn Model.best_set(self, job: Job) -> List<Int>? {
  var sets: List<List<Int>> = [[]]
  for i in 0..job.ages.size {
    sets = sets.flat_map(set => @times[i].map(time => set + [time]))
  }

  sets
    .filter(set => job.allows(set, @now))
    .max_by(set => (set.min() else panic("no needs"), set.sum()))
}

// Returns whether the job is still open.
fn Model.work_on(edit self, edit job: Job) -> Bool {
  loop {
    if job.set is none { (job.set, job.ends) = (@best_set(job), @now + job.takes) }
    set = job.set else return @now < job.deadline
    if @now < job.ends { return @now < job.deadline }
    if job.allows(set, @now) {
      @commits.push((job.name, @now, set))
      return false
    }

    job.set = none
  }
}

fn Model.settle(edit self) {
  for waiting in replace(edit @jobs, []) {
    var job = waiting
    if @work_on(edit job) { @jobs.push(job) }
  }
}

fn Model.keeps(self, sensor: Int, time: Int, max_age: Int) -> Bool {
  @now - time <= max_age
    or @commits.any(commit => commit.2.get(sensor) == time)
    or @jobs.any(job => job.ages.get(sensor) is some(age) and @now - time <= age)
}

// Takes a random step, and returns the same step for the engine.
fn Model.step(edit self, edit rng: random.Rng, name: Str) -> Step {
  match rng.below(12) {
    0..=2 => {
      seconds = rng.below(5)
      for _ in 0..seconds {
        @now += 1
        @settle()
      }

      :wait(1s * seconds)
    }
    3..=8 => {
      (sensor, time) = (rng.below(3), @now - rng.below(2) * rng.below(8))
      _ = @times[sensor].push_unique(time)
      :reading(sensors[sensor], 1, second(time))
    }
    9..=10 => {
      ages = List.filled_by(1 + rng.below(3), _ => rng.below(12))
      job = Job {
        name,
        ages,
        apart: rng.below(4),
        takes: rng.below(4),
        deadline: @now + rng.below(15),
      }

      @jobs.push(job)
      :decide(job.plan(@now))
    }
    else => {
      max_age = rng.below(6)
      @times = List.filled_by(3, i => @times[i].filter(time => @keeps(i, time, max_age)))
      :cleanup(1s * max_age)
    }
  }
}

fn Job.plan(self, now: Int) -> Plan {
  needs: Needs =
    List.filled_by(@ages.size, i => Need { sensor: sensors[i], max_age: 1s * @ages[i] })
  demand = Demand { needs, max_apart: 1s * @apart }
  question = Question { name: @name, demand, policy: Policy { rules: [], otherwise: "run" } }
  Plan { question, takes: 1s * @takes, timeout: 1s * (@deadline - now) }
}

test "the engine agrees with the model after every step" (seed: u64) {
  var rng = random.new(seed), model = Model {}, engine = Engine(Store.new(), [])
  for number in 0..80 {
    engine.apply(model.step(edit rng, "job{number}"))
    model.settle()

    commits = engine.store.decisions.map((name, decision) => {
      (name, decision.committed.seconds(), decision.evidence.map(one => one.taken.seconds()))
    })

    expect commits == model.commits
    expect engine.open.map(open => open.question.name) == model.jobs.map(job => job.name)
    for i, sensor in sensors {
      expect engine.store.readings.of_sensor(sensor).map(one => one.taken.seconds())
        == model.times[i].sorted()
    }
  }
}
