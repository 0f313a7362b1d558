// Small values for the tests. Times are in seconds since 1970.
import ./readings { Reading, Readings, Value }

pub fn second(n: Int) -> Moment { Moment.from_seconds(n) }

pub fn reading(sensor: Str, taken: Int, value: Value = 1) -> Reading {
  Reading { sensor, taken: second(taken), value }
}

pub fn stored(all: [Reading]) -> Readings {
  var readings = Readings.new()
  for one in all { _ = readings.add(one) }
  readings
}
