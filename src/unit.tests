import ./samples { busy_pump, by_ann, pump_after, pump_plan }

test "a unit goes through every station in turn" {
  var unit = Unit("pumps", pump_plan(), 1)
  expect unit.scan(2) fails :wrong_station
  unit.scan(1)
  unit.scan(1)
  expect unit.scan(2) fails :work_left

  unit.sign_off(pump_plan(), 1, by_ann())
  expect unit.scan(3) fails :wrong_station
  unit.scan(2)
  expect unit.scan(1) fails :wrong_station
}

test "steps are recorded once each, in order, after a scan" {
  plan = Plan(2, [samples.operation("a", 1), samples.operation("b", 1), samples.operation("c", 2)])
  var unit = Unit("pumps", plan, 1)
  expect unit.sign_off(plan, 1, by_ann()) fails :not_issued
  unit.scan(1)
  expect unit.sign_off(
    plan,
    each(Int.min_value(), 0, 3, Int.max_value()),
    by_ann(),
  ) fails :not_issued
  expect unit.sign_off(plan, 2, by_ann()) fails :out_of_turn
  unit.sign_off(plan, 1, by_ann())
  expect unit.sign_off(plan, 1, by_ann()) fails :already_recorded
}

test "a unit is finished once the last station's work is done" {
  var unit = pump_after(5)
  unit.scan(6)
  expect not unit.is_finished()
  unit.sign_off(pump_plan(), 4, by_ann())
  expect unit.is_finished()
  expect unit.scan(7) fails :wrong_station
}

test "only an operation that's done can be reworked, one order at a time" {
  var unit = pump_after(2)
  unit.scan(3)
  expect unit.order_rework(each("motor", "cover", "paint"), "loose", by_ann()) fails :not_done
  unit.order_rework("base", "loose", by_ann())
  expect unit.order_rework("base", "loose", by_ann()) fails :already_ordered
  expect unit.sign_off_rework(pump_plan(), each(0, 2), by_ann()) fails :not_ordered

  waiting = copy unit
  unit.sign_off_rework(pump_plan(), 1, by_ann())
  expect unit.sign_off_rework(pump_plan(), 1, by_ann()) fails :already_recorded
  expect unit.has_history_of(waiting)
  expect not waiting.has_history_of(unit) and not pump_after(3).has_history_of(unit)
}

test "a finished unit can be reworked, up to 100 times" {
  var unit = pump_after(6)
  for number in 1..=100 {
    unit.order_rework("screw", "loose", by_ann())
    expect not unit.is_finished()
    unit.sign_off_rework(pump_plan(), number, by_ann())
    expect unit.is_finished()
  }

  expect unit.order_rework("screw", "loose", by_ann()) fails :too_many_reworks
}

type Tampering =
  | move_to_other_line
  | reword_issued_step
  | reword_recorded_step
  | issue_another_step_here
  | forge_sign_off
  | drop_rework
  | reword_open_rework
  | reopen_rework
  | forge_rework_sign_off

fn tampered(take unit: Unit, how: Tampering) -> Unit {
  by_bo = Stamp { ..by_ann(), by: "bo" }
  var (line, steps, issued) = (copy unit.line, copy unit.steps, unit.issued)
  var (sign_offs, reworks) = (copy unit.sign_offs, copy unit.reworks)
  match how {
    :move_to_other_line => line = "fans"
    :reword_issued_step => steps[1].version = 2
    :reword_recorded_step => steps[0].version = 2
    :issue_another_step_here => {
      steps[2].station = 3
      issued = 3
    }
    :forge_sign_off => sign_offs[0] = by_bo
    :drop_rework => reworks.truncate(1)
    :reword_open_rework => reworks[1].version = 2
    :reopen_rework => reworks[0].done = none
    :forge_rework_sign_off => reworks[0].done = by_bo
  }

  Unit { ..unit, line, steps, issued, sign_offs, reworks }
}

test "each way of tampering with a unit's history is noticed" {
  expect busy_pump().has_history_of(busy_pump())
  expect not tampered(busy_pump(), each(Tampering.all)).has_history_of(busy_pump())
}

test "a unit can't go back, even from a station that had no work for it" {
  expect pump_after(4).has_history_of(pump_after(3))
  expect not pump_after(3).has_history_of(pump_after(4))
}

test "a scrapped unit's record is final" {
  var scrapped = pump_after(3), scrapped_later = pump_after(4)
  scrapped.scrap(by_ann())
  scrapped_later.scrap(by_ann())
  expect scrapped.has_history_of(pump_after(3)) and scrapped.has_history_of(scrapped)
  expect not pump_after(3).has_history_of(scrapped) and not scrapped_later.has_history_of(scrapped)
}

test "a scrapped unit refuses everything" {
  var unit = busy_pump()
  unit.scrap(by_ann())
  expect unit.scan(3) fails :scrapped
  expect unit.sign_off(pump_plan(), 2, by_ann()) fails :scrapped
  expect unit.order_rework("base", "loose", by_ann()) fails :scrapped
  expect unit.sign_off_rework(pump_plan(), 2, by_ann()) fails :scrapped
  expect unit.scrap(by_ann()) fails :scrapped
}

test "a unit needs an old version until the last work in its wording is recorded" {
  var unit = pump_after(1)
  unit.order_rework("base", "loose", by_ann())
  unit.switch_to(pump_plan(), 2)
  expect unit.versions_needed() == [2, 1]
  unit.sign_off_rework(pump_plan(), 1, by_ann())
  expect unit.versions_needed() == [2]

  unit.scan(2)
  unit.scan(3)
  unit.switch_to(pump_plan(), 3)
  expect unit.versions_needed() == [3, 2]
  unit.sign_off(pump_plan(), 2, by_ann())
  expect unit.versions_needed() == [3]
}

test "a release can rework what a unit owes only if that leaves it within 100 reworks" {
  (had, can_rework) = each((98, true), (99, false))
  var unit = pump_after(3)
  for number in 1..=had {
    unit.order_rework("motor", "loose", by_ann())
    unit.sign_off_rework(pump_plan(), number, by_ann())
  }

  fix = Plan(6, samples.pump(), ["motor", "base"])
  unit.switch_to(fix, 2)
  unit.owe(fix, 2)
  expect unit.can_rework_debts(fix) == can_rework
}

test "a debt is kept until its rework is recorded, or a newer debt takes its place" {
  var unit = samples.held_pump()
  unit.switch_to(pump_plan(), 3)
  unit.rework_debts(by_ann())
  expect unit.owes().is_empty()
  expect unit.debts_in_rework
    == [Debt { operation: "base", version: 2 }, Debt { operation: "motor", version: 2 }]

  unit.sign_off_rework(pump_plan(), 1, by_ann())
  expect unit.debts_in_rework == [Debt { operation: "motor", version: 2 }]

  unit.owe(Plan(6, samples.pump(), ["motor"]), 4)
  expect unit.debts == [Debt { operation: "motor", version: 4 }] and unit.debts_in_rework.is_empty()
}

// The unit as it's read from the data of a build that couldn't cancel a rework.
pub fn as_old_data(unit: Unit) -> Unit {
  reworks = unit.reworks.map(rework => Rework { ..rework, is_tracked: false })
  Unit { ..unit, reworks, debts_in_rework: [] }
}
