// The text that the commands print. Times are in UTC.
import time
import ./engine { Engine }
import ./events { Event }
import ./policy { Condition }
import ./readings { Reading, Value }
import ./store { Decision }
import ./switches { Switch }

// A reading that's stored prints nothing, since a script may have millions.
pub fn event_line(event: Event) -> Text? {
  words = match event.happening {
    :stored(_) => return none
    :waiting(name) => "{name} waiting"
    :picked(name, evidence) => "{name} picked {with_ages(evidence, event.at)}"
    :expired(name, readings) => "{name} expired {with_ages(readings, event.at)}"
    :committed(decision) => "{decision.question.name} committed {decision.action}"
    :timed_out(name) => "{name} timed out"
    :switched(switch) => return switch_line(switch)
    :holds(watch, action) => "{watch} holds {action}"
    :cleaned(removed, kept) =>
      "cleanup removed {removed} {if removed == 1 { "reading" } else { "readings" }}, kept {kept}"
  }

  "{time_text(event.at)} {words}\n"
}

pub fn switch_line(switch: Switch) -> Text {
  cause = match switch.cause {
    :decision(name) => name
    :fallback => "fallback"
  }

  "{time_text(switch.at)} {switch.watch} switched to {switch.action} on {cause}\n"
}

pub fn reading_line(reading: Reading) -> Text {
  "{reading.sensor} {value_text(reading.value)} taken {time_text(reading.taken)}\n"
}

// Gives all that's needed to check the decision by hand.
pub fn decision_text(decision: Decision) -> Text {
  question = decision.question
  var text = "{question.name}: {decision.action}, committed {time_text(decision.committed)}\n"
  for index, reading in decision.evidence {
    (age, limit) = (decision.committed - reading.taken, question.demand.needs[index].max_age)
    text += "  {reading_line(reading).trim_end()}, {age} old, limit {limit}\n"
  }

  times = decision.evidence.map(reading => reading.taken).sorted()
  text += "  {times[times.size - 1] - times[0]} apart, limit {question.demand.max_apart}\n"
  for rule in question.policy.rules {
    text += "  if {rule.conditions.map(condition_text).join(" and ")} then {rule.action}\n"
  }

  text + "  otherwise {question.policy.otherwise}\n"
}

fn condition_text(condition: Condition) -> Text {
  "{condition.sensor} {condition.comparison.symbol} {value_text(condition.limit)}"
}

pub fn status_lines(engine: Engine) -> List<Text> {
  store = engine.store
  var lines: List<Text> = [
    "clock {time_text(store.now)}\n",
    "readings {store.readings.count()}\n",
    "decisions {store.decisions.size}\n",
  ]
  for transaction in engine.open {
    state = if transaction.attempt is some(attempt) {
      "working on {with_ages(attempt.evidence, store.now)}"
    } else {
      "waiting"
    }

    lines.push(
      "open {transaction.question.name}: {state}, times out {time_text(transaction.deadline)}\n"
    )
  }

  for running in engine.watches.running {
    state = if store.switches.in_force(running.name()) is some(switch) {
      "{switch.action} since {time_text(switch.at)}"
    } else {
      "no action yet"
    }

    lines.push("watch {running.name()}: {state}, next round {time_text(running.next_round)}\n")
  }

  lines
}

fn with_ages(readings: [Reading], now: Moment) -> Text {
  readings.map(one => "{one.sensor}={value_text(one.value)} ({now - one.taken} old)").join(", ")
}

fn time_text(moment: Moment) -> Text { "{time.Timestamp.of(moment)}" }

fn value_text(value: Value) -> Text { value.text().without_trailing_zeros() }
