// How a transaction turns its readings into an action.
import ./readings { Reading, Value }

pub table Comparison | symbol: Str {
  below              | "<"
  at_most            | "<="
  equal              | "="
  at_least           | ">="
  above              | ">"
}

pub data Condition { sensor: Text, comparison: Comparison, limit: Value }
pub data Rule { action: Text, conditions: List<Condition> }
pub data Policy { rules: List<Rule>, otherwise: Text }

// The meaning of a rule, which is written apart from the code below.
spec fn Rule.is_true_of(self, set: [Reading]) -> Bool {
  every condition in @conditions {
    any reading in set {
      reading.sensor == condition.sensor
        and if reading.value < condition.limit {
          condition.comparison is :below | :at_most
        } else if reading.value > condition.limit {
          condition.comparison is :above | :at_least
        } else {
          condition.comparison is :at_most | :equal | :at_least
        }
    }
  }
}

// The action is that of the first rule that holds, or `otherwise` if none does.
pub spec fn Policy.calls_for(self, set: [Reading], action: Text) -> Bool {
  first = @rules.find_where(rule => rule.is_true_of(set))
  action == if first is some(index) { @rules[index].action } else { @otherwise }
}

fn Condition.is_met_by(self, reading: Reading) -> Bool {
  reading.sensor == @sensor and match @comparison {
    :below => reading.value < @limit
    :at_most => reading.value <= @limit
    :equal => reading.value == @limit
    :at_least => reading.value >= @limit
    :above => reading.value > @limit
  }
}

fn Rule.applies(self, set: [Reading]) -> Bool {
  claim result == @is_true_of(set)

  @conditions.all(condition => set.any(reading => condition.is_met_by(reading)))
}

pub fn Policy.action(self, set: [Reading]) -> Text {
  claim @calls_for(set, result)

  rule = @rules.first_where(rule => rule.applies(set)) else return @otherwise
  rule.action
}
