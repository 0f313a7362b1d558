// The text that the commands print. Times are in UTC.
import time
import ./engine { Event }
import ./readings { Reading, Value }

// A reading that's stored prints nothing, since a script may have millions.
pub fn event_line(event: Event) -> Text? {
  words = match event.happening {
    :stored(_) => return none
    :waiting(name) => "{name} waiting"
    :picked(name, evidence) => "{name} picked {with_ages(evidence, event.at)}"
    :expired(name, readings) => "{name} expired {with_ages(readings, event.at)}"
    :committed(decision) => "{decision.question.name} committed {decision.action}"
    :timed_out(name) => "{name} timed out"
    :cleaned(removed, kept) =>
      "cleanup removed {removed.with_noun("reading", "readings")}, kept {kept}"
  }

  "{time_text(event.at)} {words}\n"
}

fn with_ages(readings: [Reading], now: Moment) -> Text {
  readings.map(one => "{one.sensor}={value_text(one.value)} ({now - one.taken} old)").join(", ")
}

fn time_text(moment: Moment) -> Text { "{time.Timestamp.of(moment)}" }

fn value_text(value: Value) -> Text { value.text().without_trailing_zeros() }
