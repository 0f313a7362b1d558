// The stored versions of every sensor. A reading is identified by its sensor and the time when it
// was taken, and may arrive after newer ones.
import bytes { Bytes }
import sorted { SortedMap }

pub type Value = Decimal(6)
pub data Reading { sensor: Text, taken: Moment, value: Value }
pub Reading is Bytes { is_saved = true }

// One sensor's readings that were taken from one time to another, with both ends included.
pub data SensorRange { sensor: Text, from: Moment, to: Moment } where from <= to

// One sensor's values, by the time when they were taken.
type History { versions: SortedMap<Moment, Value> }
  claim @versions.is_valid()

pub type Readings { histories: Map<Text, History> = Map() }

// A reading conflicts with one that has the same sensor and time, but another value.
pub type Addition = added | repeated | conflicting

pub fn SensorRange.covers(self, reading: Reading) -> Bool {
  reading.sensor == @sensor and @from <= reading.taken <= @to
}

fn History.new() -> History { History { versions: SortedMap.new() } }

spec fn History.stores(self, taken: Moment, value: Value) -> Bool {
  @versions.value_of(taken) == value
}

fn History.add(edit self, taken: Moment, value: Value) -> Addition {
  claim (result is :added) == ((old @versions).value_of(taken) is none)
  claim (result is :repeated) == (old self).stores(taken, value)
  claim every t: Moment {
    every v: Value {
      @stores(t, v) == ((old self).stores(t, v) or (result is :added and t == taken and v == value))
    }
  }

  if @versions.get(taken) is some(stored) {
    return if stored == value { :repeated } else { :conflicting }
  }

  _ = @versions.put(taken, value)
  :added
}

fn History.newest(self, limit: Moment) -> (Moment, Value)? {
  claim if result is some((taken, value)) { @stores(taken, value) and taken <= limit }
  claim every t: Moment {
    if @versions.value_of(t) is not none and t <= limit {
      result is some((taken, _)) and t <= taken
    }
  }

  var older = @versions.iter().at_most(limit).descending()
  entry = try older.next()
  (entry.key, entry.value)
}

fn History.filter(self, sensor: Str, keeps: fn(Reading) -> Bool) -> History {
  claim every taken: Moment {
    every value: Value {
      result.stores(taken, value)
        == (@stores(taken, value) and keeps(Reading { sensor, taken, value }))
    }
  }

  claim result.versions.size <= @versions.size
  claim if result.versions.size == @versions.size {
    result.versions.entries() == @versions.entries()
  }

  var versions = copy @versions
  versions.retain((taken, value) => keeps(Reading { sensor, taken, value }))
  History { versions }
}

pub fn Readings.new() -> Readings { Readings {} }

pub spec fn Readings.stores(self, reading: Reading) -> Bool {
  @histories.get(reading.sensor) is some(history) and history.stores(reading.taken, reading.value)
}

pub spec fn Readings.has_none_after(self, now: Moment) -> Bool {
  every reading: Reading {
    if @stores(reading) { reading.taken <= now }
  }
}

pub spec fn Readings.value_at(self, sensor: Text, taken: Moment) -> Value? {
  history = try @histories.get(sensor)
  history.versions.value_of(taken)
}

pub fn Readings.add(edit self, reading: Reading) -> Addition {
  claim (result is :repeated) == (old self).stores(reading)
  claim (result is :added) == ((old self).value_at(reading.sensor, reading.taken) is none)
  claim every other: Reading {
    @stores(other) == ((old self).stores(other) or (result is :added and other == reading))
  }

  edit history = @histories.get_or_insert(reading.sensor, History())
  history.add(reading.taken, reading.value)
}

// Returns the sensor's newest reading that was taken at the limit or before it.
pub fn Readings.newest(self, sensor: Str, limit: Moment) -> Reading? {
  claim if result is some(found) {
    @stores(found) and found.sensor == sensor and found.taken <= limit
  }

  claim every other: Reading {
    if @stores(other) and other.sensor == sensor and other.taken <= limit {
      result is some(found) and other.taken <= found.taken
    }
  }

  history = try @histories.get(sensor)
  (taken, value) = try history.newest(limit)
  Reading { sensor, taken, value }
}

pub fn Readings.has(self, reading: Reading) -> Bool {
  claim result == @stores(reading)

  @newest(reading.sensor, reading.taken) == reading
}

// Returns how many were removed.
pub fn Readings.retain(edit self, keeps: fn(Reading) -> Bool) -> Size {
  claim every other: Reading {
    @stores(other) == ((old self).stores(other) and keeps(other))
  }

  claim if result == 0 {
    every other: Reading { @stores(other) == (old self).stores(other) }
  }

  var kept = Map<Text, History>(), removed: Size = 0
  for sensor, history in @histories {
    invariant every other: Reading {
      Readings { histories: kept }.stores(other)
        == (@stores(other) and keeps(other) and not _rest.has(other.sensor))
    }

    invariant if removed == 0 {
      every other: Reading {
        if @stores(other) and not _rest.has(other.sensor) { keeps(other) }
      }
    }

    remaining = history.filter(sensor, keeps)
    removed += history.versions.size - remaining.versions.size
    if not remaining.versions.is_empty() { kept[sensor] = remaining }
  }

  @histories = kept
  removed
}

pub fn Readings.count(self) -> Int { @histories.map((_, history) => history.versions.size).sum() }

// In order of name.
pub fn Readings.sensors(self) -> List<Text> { @histories.keys().sorted() }

// Oldest first.
pub fn Readings.of_sensor(self, sensor: Str) -> List<Reading> {
  claim every reading: Reading {
    result.has(reading) == (@stores(reading) and reading.sensor == sensor)
  }

  history = @histories.get(sensor) else return []
  history.versions.iter().map((taken, value) => Reading { sensor, taken, value })
}

// In order of sensor, and then of time.
pub fn Readings.all(self) -> List<Reading> {
  claim every reading: Reading { result.has(reading) == @stores(reading) }

  @sensors().flat_map(sensor => @of_sensor(sensor))
}
