import /src/samples { by_ann, pump_after, pump_plan }

test "a release can rework what a unit owes only if that leaves it within 100 reworks" {
  (had, can_rework) = each((98, true), (99, false))
  var unit = pump_after(3)
  for number in 1..=had {
    unit.order_rework("motor", version: 1, "loose", by_ann())
    unit.record_rework(pump_plan(), number, by_ann())
  }

  fix = Plan(6, samples.pump(), ["motor", "base"])
  unit.switch_to(fix, 2)
  unit.owe(fix, 2)
  expect unit.can_rework_debts(fix) == can_rework
}

test "a debt is kept until its rework is recorded, or a newer debt takes its place" {
  var unit = samples.held_pump()
  unit.switch_to(pump_plan(), 3)
  unit.rework_debts(by_ann())
  expect unit.owes().is_empty()
  expect unit.debts_in_rework
    == [Debt { operation: "base", version: 2 }, Debt { operation: "motor", version: 2 }]

  unit.record_rework(pump_plan(), 1, by_ann())
  expect unit.debts_in_rework == [Debt { operation: "motor", version: 2 }]

  unit.owe(Plan(6, samples.pump(), ["motor"]), 4)
  expect unit.debts == [Debt { operation: "motor", version: 4 }] and unit.debts_in_rework.is_empty()
}
