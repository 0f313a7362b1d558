// What a transaction demands of its readings, and the search for readings that meet it.
import ./readings { Reading, Readings }

pub type Span = Duration where it >= 0s
pub data Need { sensor: Text, max_age: Span }
pub type Needs = List<Need> where it.size > 0
pub data Demand { needs: Needs, max_apart: Span }

// The definition of a compatible set, which has a reading for each need, in the same order.
pub spec fn Demand.is_compatible(self, set: [Reading], now: Moment) -> Bool {
  set.size == @needs.size
    and (every i in 0..set.size {
      set[i].sensor == @needs[i].sensor
        and 0 <= now.micros() - set[i].taken.micros() <= @needs[i].max_age.micros()
    })
    and every a in set {
      every b in set { a.taken.micros() - b.taken.micros() <= @max_apart.micros() }
    }
}

// Whether the reading is from the needed sensor, and is fresh.
fn Need.accepts(self, reading: Reading, now: Moment) -> Bool {
  reading.sensor == @sensor and reading.taken <= now and now - reading.taken <= @max_age
}

pub fn Demand.could_use(self, reading: Reading, now: Moment) -> Bool {
  @needs.any(need => need.accepts(reading, now))
}

// The check at commit, which relies on nothing that the search did.
pub fn Demand.accepts(self, set: [Reading], now: Moment) -> Bool {
  claim result == @is_compatible(set, now)

  set.size == @needs.size
    and (every i in 0..set.size { @needs[i].accepts(set[i], now) })
    and set.all(a => set.all(b => a.taken - b.taken <= @max_apart))
}

pub spec fn Demand.is_available(self, readings: Readings, set: [Reading], now: Moment) -> Bool {
  @is_compatible(set, now) and every reading in set { readings.stores(reading) }
}

pub spec fn Demand.has_no_set(self, readings: Readings, now: Moment) -> Bool {
  every set: List<Reading> { not @is_available(readings, set, now) }
}

// No compatible set has a newer reading of any sensor, so none has a newer oldest reading.
pub spec fn Demand.is_unbeaten(self, readings: Readings, set: [Reading], now: Moment) -> Bool {
  every rival: List<Reading> {
    if @is_available(readings, rival, now) { is_no_older(set, rival) }
  }
}

// Time alone makes no set compatible, since no stored reading is from the future.
pub proof fn Demand.waiting_adds_no_set(self, readings: Readings, now: Moment, later: Moment) {
  require readings.has_none_after(now) and now <= later
  claim every set: List<Reading> {
    if @is_available(readings, set, later) { @is_available(readings, set, now) }
  }
}

// Whether nothing but age is wrong with the set. Only a reading that has expired may be missing.
pub spec fn Demand.has_only_aged(self, readings: Readings, set: [Reading], now: Moment) -> Bool {
  set.size == @needs.size
    and (every i in 0..set.size {
      set[i].sensor == @needs[i].sensor
        and set[i].taken <= now
        and (readings.stores(set[i]) or now - set[i].taken > @needs[i].max_age)
    })
    and every a in set {
      every b in set { a.taken - b.taken <= @max_apart }
    }
}

// The check of a set that an earlier run picked.
pub fn Demand.can_resume(self, readings: Readings, set: [Reading], now: Moment) -> Bool {
  claim result == @has_only_aged(readings, set, now)

  if set.size != @needs.size { return false }
  for i, reading in set {
    if reading.sensor != @needs[i].sensor or reading.taken > now { return false }
    if @needs[i].accepts(reading, now) and not readings.has(reading) { return false }
  }

  set.all(a => set.all(b => a.taken - b.taken <= @max_apart))
}

pub fn Demand.expired(self, set: [Reading], now: Moment) -> List<Reading> {
  require set.size == @needs.size
  claim result.is_empty() == every i in 0..set.size { now - set[i].taken <= @needs[i].max_age }

  var expired = List<Reading>()
  for i, reading in set {
    if now - reading.taken > @needs[i].max_age { expired.push(reading) }
  }

  expired
}

// Finds the compatible set that has the newest reading of every sensor, and so also has the newest
// oldest reading.
pub fn Demand.search(self, readings: Readings, now: Moment) -> List<Reading>? {
  claim terminates
  claim if result is some(picked) { @is_available(readings, picked, now) }
  claim every rival: List<Reading> {
    if @is_available(readings, rival, now) { result is some(picked) and is_no_older(picked, rival) }
  }

  @search_between(readings, now, none, now)
}

// Whether there's a set near a new reading that stays fresh until a time, which may be still to
// come. This looks only at the versions near that reading, so a long wait doesn't go through the
// same ones again for each.
pub fn Demand.has_set_near(self, readings: Readings, new: Reading, until: Moment) -> Bool {
  claim every rival: List<Reading> {
    if @is_available(readings, rival, until) and rival.has(new) { result }
  }

  claim if result { not @has_no_set(readings, until) }

  @could_use(new, until)
    and @search_between(readings, until, new.taken - @max_apart, new.taken + @max_apart) is not none
}

spec fn is_no_older(picked: [Reading], rival: [Reading]) -> Bool {
  picked.size == rival.size and every i in 0..rival.size { rival[i].taken <= picked[i].taken }
}

spec fn lies_between(set: [Reading], earliest: Moment?, latest: Moment) -> Bool {
  every one in set { (earliest else one.taken) <= one.taken <= latest }
}

// Takes each sensor's newest reading up to a ceiling. If those lie too far apart, the oldest of
// them can't be bettered, so no compatible set reaches more than `max_apart` past it. That's the
// next ceiling. Each pass of the loop gets past at least one stored version.
fn Demand.search_between(
  self,
  readings: Readings,
  now: Moment,
  earliest: Moment?,
  latest: Moment,
) -> List<Reading>? {
  claim terminates
  claim if result is some(picked) { @is_available(readings, picked, now) }
  claim every rival: List<Reading> {
    if @is_available(readings, rival, now) and lies_between(rival, earliest, latest) {
      result is some(picked) and is_no_older(picked, rival)
    }
  }

  var ceiling = min(latest, now)
  loop {
    decreases ceiling.micros() + (1 << 59)
    invariant ceiling <= now
    invariant every rival: List<Reading> {
      if @is_available(readings, rival, now) and lies_between(rival, earliest, latest) {
        every one in rival { one.taken <= ceiling }
      }
    }

    set = try @newest_fresh(readings, ceiling, now)
    oldest = oldest_time(set)
    if earliest is some(floor) and oldest < floor { return none }
    if set.all(reading => reading.taken - oldest <= @max_apart) { return set }
    ceiling = oldest + @max_apart
  }
}

// Returns each sensor's newest reading up to the ceiling, unless one is missing or has expired.
fn Demand.newest_fresh(self, readings: Readings, ceiling: Moment, now: Moment) -> List<Reading>? {
  var set = List<Reading>()
  for need in @needs {
    reading = try readings.newest(need.sensor, ceiling)
    if not need.accepts(reading, now) { return none }
    set.push(reading)
  }

  set
}

fn oldest_time(set: [Reading]) -> Moment {
  require set.size > 0
  claim (any one in set { one.taken == result }) and every one in set { result <= one.taken }

  var oldest = set[0].taken
  for reading in set { oldest = min(oldest, reading.taken) }
  oldest
}

// The rule in the spec's own words.
pub proof fn oldest_reading_is_newest(
  demand: Demand,
  readings: Readings,
  now: Moment,
  rival: List<Reading>,
) {
  require demand.is_available(readings, rival, now)
  claim demand.search(readings, now) is some(picked) and oldest_time(rival) <= oldest_time(picked)
}

// The same, for the term that the engine's claims use.
pub proof fn unbeaten_set_has_newest_oldest_reading(
  demand: Demand,
  readings: Readings,
  now: Moment,
  set: List<Reading>,
  rival: List<Reading>,
) {
  require demand.is_unbeaten(readings, set, now) and demand.is_available(readings, rival, now)
  claim oldest_time(rival) <= oldest_time(set)
}
