// Small values for the tests. Times are in seconds since 1970.
import ./demand { Demand, Need }
import ./engine { Engine }
import ./policy { Policy }
import ./readings { Reading, Readings, SensorRange, Value }
import ./store { Question, Store }
import ./watches { Watches }

pub const cut_off = "this line has no line ending, and may have been cut off"

pub fn second(n: Int) -> Moment { Moment.from_seconds(n) }

pub fn reading(sensor: Str, taken: Int, value: Value = 1) -> Reading {
  Reading { sensor, taken: second(taken), value }
}

pub fn range(sensor: Str, from: Int, to: Int) -> SensorRange {
  SensorRange { sensor, from: second(from), to: second(to) }
}

pub fn stored(all: [Reading]) -> Readings {
  var readings = Readings.new()
  for one in all { _ = readings.add(one) }
  readings
}

// Needs a battery reading of up to 60s and a load reading of up to 10s, at most 5s apart.
pub fn question(name: Str) -> Question {
  demand = Demand {
    needs: [Need { sensor: "battery", max_age: 60s }, Need { sensor: "load", max_age: 10s }],
    max_apart: 5s,
  }

  Question { name, demand, policy: Policy { rules: [], otherwise: "run" } }
}

pub fn new_engine() -> Engine {
  Engine.resume(Store.new(), [], Watches {}) else panic("nothing is open")
}
