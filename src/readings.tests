import ./samples { reading, second, stored }

test "a late reading goes in its place in time" {
  readings = stored([reading("load", 30), reading("grid", 5), reading("load", 10)])
  expect readings.sensors() == ["grid", "load"]
  expect readings.of_sensor("load") == [reading("load", 10), reading("load", 30)]
  expect readings.of_sensor("battery").is_empty()
}

test "the newest reading up to a limit may be exactly at the limit" {
  readings = stored([reading("load", 10), reading("load", 30)])
  expect readings.newest("load", second(30)) == reading("load", 30)
  expect readings.newest("load", second(29)) == reading("load", 10)
  expect readings.newest("load", second(9)) is none
  expect readings.newest("grid", second(30)) is none
}

test "a stored reading can be repeated, but not changed" {
  var readings = Readings.new()
  expect readings.add(reading("load", 10, 900)) == :added
  expect readings.add(reading("load", 10, 900)) == :repeated
  expect readings.add(reading("load", 10, 901)) == :conflicting
  expect readings.of_sensor("load") == [reading("load", 10, 900)]
  expect readings.has(reading("load", 10, 900)) and not readings.has(reading("load", 10, 901))
}
