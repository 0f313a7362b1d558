// The stored versions of every sensor. A reading is identified by its sensor and the time when it
// was taken, and may arrive after newer ones.
import bytes { Bytes }

pub type Value = Decimal(6)
pub data Reading { sensor: Text, taken: Moment, value: Value }
pub Reading is Bytes { is_saved = true }

data Version { taken: Moment, value: Value }

// One sensor's versions, oldest first.
type History { versions: List<Version> = [] }
  claim every i in 0..@versions.size {
    every j in 0..i { @versions[j].taken < @versions[i].taken }
  }

pub type Readings { histories: Map<Text, History> = Map() }

// A reading conflicts with one that has the same sensor and time, but another value.
pub type Addition = added | repeated | conflicting

fn Version.of(self, sensor: Str) -> Reading { Reading { sensor, taken: @taken, value: @value } }

fn History.count_up_to(self, limit: Moment) -> Int {
  claim 0 <= result <= @versions.size
  claim every i in 0..@versions.size { (i < result) == (@versions[i].taken <= limit) }

  @versions.partition_point(version => version.taken <= limit)
}

fn History.add(edit self, version: Version) -> Addition {
  claim every other: Version {
    @versions.has(other) == ((old @versions).has(other) or (result is :added and other == version))
  }

  at = @count_up_to(version.taken)
  if at > 0 and @versions[at - 1].taken == version.taken {
    return if @versions[at - 1].value == version.value { :repeated } else { :conflicting }
  }

  @versions.insert(at, version)
  :added
}

fn History.filter(self, sensor: Str, keeps: fn(Reading) -> Bool) -> History {
  claim every version: Version {
    result.versions.has(version) == (@versions.has(version) and keeps(version.of(sensor)))
  }

  History { versions: @versions.filter(version => keeps(version.of(sensor))) }
}

pub fn Readings.new() -> Readings { Readings {} }

pub spec fn Readings.holds(self, reading: Reading) -> Bool {
  @histories.get(reading.sensor) is some(history)
    and history.versions.has(Version { taken: reading.taken, value: reading.value })
}

pub fn Readings.add(edit self, reading: Reading) -> Addition {
  claim every other: Reading {
    @holds(other) == ((old self).holds(other) or (result is :added and other == reading))
  }

  edit history = @histories.get_or_insert(reading.sensor, History {})
  history.add(Version { taken: reading.taken, value: reading.value })
}

// Returns the sensor's newest reading that was taken at the limit or before it.
pub fn Readings.newest(self, sensor: Str, limit: Moment) -> Reading? {
  claim if result is some(found) {
    @holds(found) and found.sensor == sensor and found.taken <= limit
  }

  claim every other: Reading {
    if @holds(other) and other.sensor == sensor and other.taken <= limit {
      result is some(found) and other.taken <= found.taken
    }
  }

  history = try @histories.get(sensor)
  version = try history.versions.get(history.count_up_to(limit) - 1)
  version.of(sensor)
}

pub fn Readings.has(self, reading: Reading) -> Bool {
  claim result == @holds(reading)

  @newest(reading.sensor, reading.taken) == reading
}

pub fn Readings.retain(edit self, keeps: fn(Reading) -> Bool) {
  claim every other: Reading { @holds(other) == ((old self).holds(other) and keeps(other)) }

  var kept = Map<Text, History>()
  for sensor, history in @histories {
    invariant every other: Reading {
      Readings { histories: kept }.holds(other)
        == (@holds(other) and keeps(other) and not _rest.has(other.sensor))
    }

    remaining = history.filter(sensor, keeps)
    if not remaining.versions.is_empty() { kept[sensor] = remaining }
  }

  @histories = kept
}

pub fn Readings.count(self) -> Int { @histories.map((_, history) => history.versions.size).sum() }

// In order of name.
pub fn Readings.sensors(self) -> List<Text> { @histories.keys().sorted() }

// Oldest first.
pub fn Readings.of_sensor(self, sensor: Str) -> List<Reading> {
  history = @histories.get(sensor) else return []
  history.versions.map(version => version.of(sensor))
}

// In order of sensor, and then of time.
pub fn Readings.all(self) -> List<Reading> { @sensors().flat_map(sensor => @of_sensor(sensor)) }
