import ./samples { by_ann, pump, pump_after }

test "a unit goes through every station in turn" {
  var unit = Unit("pumps", Plan(6, pump()), 1)
  expect unit.scan(2) fails :wrong_station
  unit.scan(1)
  unit.scan(1)
  expect unit.scan(2) fails :work_left

  unit.sign_off(1, by_ann())
  expect unit.scan(3) fails :wrong_station
  unit.scan(2)
  expect unit.scan(1) fails :wrong_station
}

test "steps are recorded once each, in order, after a scan" {
  plan = Plan(2, [samples.operation("a", 1), samples.operation("b", 1), samples.operation("c", 2)])
  var unit = Unit("pumps", plan, 1)
  expect unit.sign_off(1, by_ann()) fails :not_issued
  unit.scan(1)
  expect unit.sign_off(each(Int.min_value(), 0, 3, Int.max_value()), by_ann()) fails :not_issued
  expect unit.sign_off(2, by_ann()) fails :out_of_turn
  unit.sign_off(1, by_ann())
  expect unit.sign_off(1, by_ann()) fails :already_recorded
}

test "a unit is finished once the last station's work is done" {
  var unit = pump_after(5)
  unit.scan(6)
  expect not unit.is_finished()
  unit.sign_off(4, by_ann())
  expect unit.is_finished()
  expect unit.scan(7) fails :wrong_station
}

test "only an operation that's done can be reworked, one order at a time" {
  var unit = pump_after(2)
  unit.scan(3)
  expect unit.order_rework(each("motor", "cover", "paint"), "loose", by_ann()) fails :not_done
  unit.order_rework("base", "loose", by_ann())
  expect unit.order_rework("base", "loose", by_ann()) fails :already_ordered
  expect unit.sign_off_rework(each(0, 2), by_ann()) fails :not_ordered

  waiting = copy unit
  unit.sign_off_rework(1, by_ann())
  expect unit.sign_off_rework(1, by_ann()) fails :already_recorded
  expect unit.has_history_of(waiting)
  expect not waiting.has_history_of(unit) and not pump_after(3).has_history_of(unit)
}

test "a finished unit can be reworked, up to 100 times" {
  var unit = pump_after(6)
  for number in 1..=100 {
    unit.order_rework("screw", "loose", by_ann())
    expect not unit.is_finished()
    unit.sign_off_rework(number, by_ann())
    expect unit.is_finished()
  }

  expect unit.order_rework("screw", "loose", by_ann()) fails :too_many_reworks
}
