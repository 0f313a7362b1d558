// What happens during a run. The events decide both what's printed and what's saved.
import ./readings { Reading }
import ./store { Decision }
import ./switches { Switch }

pub type Happening =
  | stored(Reading)
  | waiting(name: Text)
  | picked(name: Text, evidence: List<Reading>)
  | expired(name: Text, readings: List<Reading>)
  | committed(Decision)
  | timed_out(name: Text)
  | switched(Switch)
  | holds(watch: Text, action: Text)
  | cleaned(removed: Int, kept: Int)

pub data Event { at: Moment, happening: Happening }

// This isn't a method of the engine, whose claims don't hold between a change and its event.
pub fn note(edit events: List<Event>, at: Moment, take happening: Happening) {
  events.push(Event { at, happening })
}

pub spec fn readings_in(events: [Event]) -> [Reading] {
  events.flat_map(event => if event.happening is :stored(reading) { [reading] } else { [] })
}

pub spec fn decisions_in(events: [Event]) -> [Decision] {
  events.flat_map(event => if event.happening is :committed(decision) { [decision] } else { [] })
}

pub spec fn switches_in(events: [Event]) -> [Switch] {
  events.flat_map(event => if event.happening is :switched(switch) { [switch] } else { [] })
}

pub spec fn has_removals(events: [Event]) -> Bool {
  any event in events { event.happening is :cleaned(removed, _) and removed > 0 }
}
