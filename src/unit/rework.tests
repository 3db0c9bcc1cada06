import /src/samples { by_ann, pump_after, pump_plan }

test "only an operation that's done can be reworked, one order at a time" {
  var unit = pump_after(2)
  unit.scan(3)
  expect unit.order_rework(
    each("motor", "cover", "paint"),
    version: 1,
    "loose",
    by_ann(),
  ) fails :not_done
  unit.order_rework("base", version: 1, "loose", by_ann())
  expect unit.order_rework("base", version: 1, "loose", by_ann()) fails :already_ordered
  expect unit.record_rework(pump_plan(), each(0, 2), by_ann()) fails :not_ordered

  waiting = copy unit
  unit.record_rework(pump_plan(), 1, by_ann())
  expect unit.record_rework(pump_plan(), 1, by_ann()) fails :already_recorded
  expect unit.keeps_history(waiting)
  expect not waiting.keeps_history(unit) and not pump_after(3).keeps_history(unit)
}

test "a finished unit can be reworked, up to 100 times" {
  var unit = pump_after(6)
  for number in 1..=100 {
    unit.order_rework("screw", version: 1, "loose", by_ann())
    expect not unit.is_finished()
    unit.record_rework(pump_plan(), number, by_ann())
    expect unit.is_finished()
  }

  expect unit.order_rework("screw", version: 1, "loose", by_ann()) fails :too_many_reworks
}
