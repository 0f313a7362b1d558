import ./samples { second }

fn to(action: Str, at: Moment, hold: Span = 0s, watch: Str = "gen") -> Switch {
  Switch { watch, at, action, hold, cause: :decision("gen#1") }
}

test "an action can be replaced once exactly its hold has passed" {
  var switches = Switches.new()
  expect switches.call_for(to("run", second(0), 60s)) == :switched
  expect switches.call_for(to("rest", second(60) - 1us)) == :holds("run")
  expect switches.call_for(to("rest", second(60))) == :switched
  expect switches.call_for(to("run", second(60))) == :switched
  expect switches.all.map(switch => switch.action) == ["run", "rest", "run"]
}

test "calling for the action in force doesn't renew, lengthen or shorten its hold" {
  var switches = Switches.new()
  _ = switches.call_for(to("run", second(0), 60s))
  expect switches.call_for(to("run", second(30), each(0s, 60s, 1h))) == :already_in_force
  expect switches.call_for(to("rest", second(59))) == :holds("run")
  expect switches.call_for(to("rest", second(60))) == :switched
}

test "a hold may outlast the year 9999, and binds only its own watch" {
  var switches = Switches.new()
  _ = switches.call_for(to("run", second(0), 24h * 365 * 30_000))
  expect switches.call_for(to("rest", second(253_402_300_799))) == :holds("run")
  expect switches.call_for(to("rest", second(1), watch: "pump")) == :switched
}

test "saved switches are restored only if they would all happen again" {
  first = to("run", second(0), 60s)
  saved = [first, to("rest", second(60))]
  expect Switches.restore(saved) is some(restored) and restored.all == saved
  expect Switches.restore([first, to("rest", second(59))]) is none
  expect Switches.restore([first, to("run", second(60))]) is none
}
