// How a transaction turns its readings into an action.
import ./readings { Reading, Value }

pub table Comparison | symbol: Str {
  below              | "<"
  at_most            | "<="
  equal              | "="
  at_least           | ">="
  above              | ">"
}

pub data Condition { sensor: Text, comparison: Comparison, limit: Value }
pub data Rule { action: Text, conditions: List<Condition> }
pub data Policy { rules: List<Rule>, otherwise: Text }

fn Condition.is_met_by(self, reading: Reading) -> Bool {
  reading.sensor == @sensor and match @comparison {
    :below => reading.value < @limit
    :at_most => reading.value <= @limit
    :equal => reading.value == @limit
    :at_least => reading.value >= @limit
    :above => reading.value > @limit
  }
}

fn Rule.applies(self, set: [Reading]) -> Bool {
  @conditions.all(condition => set.any(reading => condition.is_met_by(reading)))
}

// The first rule that applies wins.
pub fn Policy.action(self, set: [Reading]) -> Text {
  rule = @rules.first_where(rule => rule.applies(set)) else return @otherwise
  rule.action
}
