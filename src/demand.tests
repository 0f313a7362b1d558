import ./samples { reading, second, stored }

const demand = Demand {
  needs: [Need { sensor: "battery", max_age: 60s }, Need { sensor: "load", max_age: 30s }],
  max_apart: 5s,
}

test "the search goes back to an older version that is close enough" {
  readings =
    stored([reading("battery", 80), reading("load", 78), reading("load", 84), reading("load", 99)])
  expect demand.search(readings, second(100)) == [reading("battery", 80), reading("load", 84)]
}

test "the search goes back through several sensors in turn" {
  batteries = [reading("battery", 71), reading("battery", 86), reading("battery", 100)]
  loads = [reading("load", 72), reading("load", 79), reading("load", 93)]
  expect demand.search(stored(batteries[..] + loads), second(100)) == [batteries[0], loads[0]]
}

test "both limits are inclusive" {
  set = [reading("battery", 75), reading("load", 70)]
  expect demand.search(stored(set), second(100)) == set and demand.accepts(set, second(100))
  expect demand.search(stored(set), second(100) + 1us) is none
  expect not demand.accepts(set, second(100) + 1us)

  narrower = Demand { ..demand, max_apart: 5s - 1us }
  expect narrower.search(stored(set), second(100)) is none
  expect not narrower.accepts(set, second(100))
}

test "the check refuses a missing sensor, a wrong one and a reading from the future" {
  expect not demand.accepts([reading("battery", 99)], second(100))
  expect not demand.accepts([reading("battery", 99), reading("grid", 99)], second(100))
  expect not demand.accepts([reading("battery", 99), reading("load", 101)], second(100))
}

type Tick = Int where 0 <= it <= 20

test "the search agrees with trying every set" (
  times: (List<Tick>, List<Tick>, List<Tick>),
  ages: (Tick, Tick, Tick),
  apart: Tick,
) {
  var best: Int? = none
  for a in times.0 {
    for b in times.1 {
      for c in times.2 {
        oldest = min(a, min(b, c))
        is_fresh = 20 - a <= ages.0 and 20 - b <= ages.1 and 20 - c <= ages.2
        if is_fresh and max(a, max(b, c)) - oldest <= apart { best = max(best else oldest, oldest) }
      }
    }
  }

  readings = stored(
    times.0.map(t => reading("a", t))
      + times.1.map(t => reading("b", t))
      + times.2.map(t => reading("c", t))
  )
  needs: Needs = [
    Need { sensor: "a", max_age: 1s * ages.0 },
    Need { sensor: "b", max_age: 1s * ages.1 },
    Need { sensor: "c", max_age: 1s * ages.2 },
  ]
  found = Demand { needs, max_apart: 1s * apart }.search(readings, second(20))
  expect found.map(set => oldest_time(set).seconds()) == best
}
