// Every change of a watch's action. Only this module can add one, so a hold lasts whatever happens
// to the watch that gave it.
import ./demand { Span }

pub type Cause = decision(name: Text) | fallback

// The action is held for `hold` from the switch.
pub data Switch { watch: Text, at: Moment, action: Text, hold: Span, cause: Cause }

pub type Switches {
  pub readonly all: List<Switch> = [],  // In the order in which they happened.
  latest: Map<Text, Switch> = Map(),    // By the watch's name.
}

pub type Answer = already_in_force | holds(action: Text) | switched

pub fn Switches.new() -> Switches { Switches {} }

// Returns the switch that brought in the watch's action.
pub fn Switches.in_force(self, watch: Str) -> read Switch? { @latest.get(watch) }

// Makes the switch, unless its action is already in force or another is still held.
pub fn Switches.call_for(edit self, switch: Switch) -> Answer {
  if @in_force(switch.watch) is some(current) {
    if current.action == switch.action { return :already_in_force }
    if switch.at - current.at < current.hold { return :holds(current.action) }
  }

  @all.push(switch)
  @latest[switch.watch] = switch
  :switched
}

// Makes each saved switch again, and returns none unless they all happen.
pub fn Switches.restore(saved: [Switch]) -> Switches? {
  var switches = Switches.new()
  for switch in saved {
    if switches.call_for(switch) is not :switched { return none }
  }

  switches
}
