import ./samples { reading }

fn generator_action(battery: Value, load: Value) -> Text {
  empty = Condition { sensor: "battery", comparison: :below, limit: 10 }
  low = Condition { sensor: "battery", comparison: :below, limit: 30 }
  busy = Condition { sensor: "load", comparison: :above, limit: 1000 }
  policy = Policy {
    rules: [
      Rule { action: "shed", conditions: [empty] },
      Rule { action: "run", conditions: [low, busy] },
    ],
    otherwise: "rest",
  }

  policy.action([reading("battery", 0, battery), reading("load", 0, load)])
}

test "the first rule whose conditions all hold gives the action" {
  expect generator_action(5, 2000) == "shed"
  expect generator_action(20, 2000) == "run"
  expect generator_action(20, 5) == "rest"
  expect generator_action(50, 2000) == "rest"
}

// Tries a value that's just below the limit, one that's at it, and one that's just above.
fn outcomes(comparison: Comparison) -> List<Bool> {
  condition = Condition { sensor: "load", comparison, limit: 5 }
  values: List<Value> = [4.999999, 5, 5.000001]
  values.map(value => condition.is_met_by(reading("load", 0, value)))
}

test "each comparison is exact at its limit" {
  expect outcomes(:below) == [true, false, false]
  expect outcomes(:at_most) == [true, true, false]
  expect outcomes(:equal) == [false, true, false]
  expect outcomes(:at_least) == [false, true, true]
  expect outcomes(:above) == [false, false, true]
}
