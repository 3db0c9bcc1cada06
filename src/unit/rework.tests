import /src/samples { by_ann, pump_after, pump_plan }

test "only an operation that's done can be reworked, one order at a time" {
  var unit = pump_after(2)
  unit.scan(3)
  expect unit.order_rework(each("motor", "cover", "paint"), "loose", by_ann()) fails :not_done
  unit.order_rework("base", "loose", by_ann())
  expect unit.order_rework("base", "loose", by_ann()) fails :already_ordered
  expect unit.sign_off_rework(pump_plan(), each(0, 2), by_ann()) fails :not_ordered

  waiting = copy unit
  unit.sign_off_rework(pump_plan(), 1, by_ann())
  expect unit.sign_off_rework(pump_plan(), 1, by_ann()) fails :already_recorded
  expect unit.has_history_of(waiting)
  expect not waiting.has_history_of(unit) and not pump_after(3).has_history_of(unit)
}

test "a finished unit can be reworked, up to 100 times" {
  var unit = pump_after(6)
  for number in 1..=100 {
    unit.order_rework("screw", "loose", by_ann())
    expect not unit.is_finished()
    unit.sign_off_rework(pump_plan(), number, by_ann())
    expect unit.is_finished()
  }

  expect unit.order_rework("screw", "loose", by_ann()) fails :too_many_reworks
}
