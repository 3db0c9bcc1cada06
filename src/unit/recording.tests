import /src/samples { by_ann }

test "steps are recorded once each, in order, after a scan" {
  plan = Plan(2, [samples.operation("a", 1), samples.operation("b", 1), samples.operation("c", 2)])
  var unit = Unit("pumps", plan, 1)
  expect unit.record_step(plan, 1, by_ann()) fails :not_issued
  unit.scan(1)
  expect unit.record_step(
    plan,
    each(Int.min_value(), 0, 3, Int.max_value()),
    by_ann(),
  ) fails :not_issued
  expect unit.record_step(plan, 2, by_ann()) fails :out_of_turn
  unit.record_step(plan, 1, by_ann())
  expect unit.record_step(plan, 1, by_ann()) fails :already_recorded
}
