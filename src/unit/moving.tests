import /src/samples { busy_pump, by_ann, pump_after, pump_plan }

test "a unit goes through every station in turn" {
  var unit = Unit("pumps", pump_plan(), 1)
  expect unit.scan(2) fails :wrong_station
  unit.scan(1)
  unit.scan(1)
  expect unit.scan(2) fails :work_left

  unit.record_step(pump_plan(), 1, by_ann())
  expect unit.scan(3) fails :wrong_station
  unit.scan(2)
  expect unit.scan(1) fails :wrong_station
}

test "a unit is finished once the last station's work is done" {
  var unit = pump_after(5)
  unit.scan(6)
  expect not unit.is_finished()
  unit.record_step(pump_plan(), 4, by_ann())
  expect unit.is_finished()
  expect unit.scan(7) fails :wrong_station
}

test "a scrapped unit refuses everything" {
  var unit = busy_pump()
  unit.scrap(by_ann())
  expect unit.scan(3) fails :scrapped
  expect unit.record_step(pump_plan(), 2, by_ann()) fails :scrapped
  expect unit.order_rework("base", version: 1, "loose", by_ann()) fails :scrapped
  expect unit.record_rework(pump_plan(), 2, by_ann()) fails :scrapped
  expect unit.scrap(by_ann()) fails :scrapped
}
