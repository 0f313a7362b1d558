// Every change of a watch's action. Only this module can add one, so a hold lasts whatever happens
// to the watch that gave it.
import ./demand { Span }

pub type Cause = decision(name: Text) | fallback

// The action is held for `hold` from the switch.
pub data Switch { watch: Text, at: Moment, action: Text, hold: Span, cause: Cause }

pub type Switches {
  pub readonly all: List<Switch> = [],  // In the order in which they happened.
  latest: Map<Text, Switch> = Map(),    // By the watch's name.
}
  // No action is replaced before its hold has passed.
  claim every j, later in @all {
    every earlier in @all[..j] {
      if earlier.watch == later.watch { later.at - earlier.at >= earlier.hold }
    }
  }
  claim are_allowed(@all)
  claim every watch: Text { @latest.get(watch) == last_of(@all, watch) }

spec fn last_of(all: [Switch], watch: Text) -> Switch? {
  all.last_where(switch => switch.watch == watch)
}

// It changes the watch's action, and the one that it replaces is no longer held.
pub spec fn Switch.is_allowed_after(self, earlier: [Switch]) -> Bool {
  if last_of(earlier, @watch) is some(last) {
    last.action != @action and last.at.micros() + last.hold.micros() <= @at.micros()
  }
}

spec fn are_allowed(all: [Switch]) -> Bool {
  every i, switch in all { switch.is_allowed_after(all[..i]) }
}

pub type Answer = already_in_force | holds(action: Text) | switched

pub fn Switches.new() -> Switches { Switches {} }

// Returns the switch that brought in the watch's action.
pub fn Switches.in_force(self, watch: Str) -> read Switch? { @latest.get(watch) }

// Makes the switch, unless its action is already in force or another is still held.
pub fn Switches.call_for(edit self, switch: Switch) -> Answer {
  claim (result is :switched) == switch.is_allowed_after(old @all)
  claim @all == if result is :switched { old @all + [switch] } else { old @all }

  if @in_force(switch.watch) is some(current) {
    if current.action == switch.action { return :already_in_force }
    if switch.at - current.at < current.hold { return :holds(current.action) }
  }

  @all.push(switch)
  @latest[switch.watch] = switch
  :switched
}

// Makes each saved switch again, and returns none unless they all happen.
pub fn Switches.restore(saved: [Switch]) -> Switches? {
  claim (result is not none) == are_allowed(saved)
  claim if result is some(restored) { restored.all == saved }

  var switches = Switches.new()
  for at, switch in saved {
    invariant switches.all == saved[..at]

    if switches.call_for(switch) is not :switched { return none }
  }

  switches
}

// Whatever switches have been made, loading them again isn't refused.
pub proof fn all_switches_can_be_restored(switches: Switches) {
  claim Switches.restore(switches.all) is some(restored) and restored.all == switches.all
}
