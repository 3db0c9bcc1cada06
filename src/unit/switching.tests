import /src/samples { by_ann, pump_after, pump_plan }

test "a unit needs an old version until the last work in its wording is recorded" {
  var unit = pump_after(1)
  unit.order_rework("base", version: 1, "loose", by_ann())
  unit.switch_to(pump_plan(), 2)
  expect unit.versions_needed() == [2, 1]
  unit.record_rework(pump_plan(), 1, by_ann())
  expect unit.versions_needed() == [2]

  unit.scan(2)
  unit.scan(3)
  unit.switch_to(pump_plan(), 3)
  expect unit.versions_needed() == [3, 2]
  unit.record_step(pump_plan(), 2, by_ann())
  expect unit.versions_needed() == [3]
}
