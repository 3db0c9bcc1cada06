import ./samples { busy_pump, by_ann, pump_after }

type Tampering =
  | move_to_other_line
  | reword_issued_step
  | reword_recorded_step
  | issue_another_step_here
  | forge_sign_off
  | drop_rework
  | reword_open_rework
  | reopen_rework
  | forge_rework_sign_off

fn tampered(take unit: Unit, how: Tampering) -> Unit {
  by_bo = Stamp { ..by_ann(), by: "bo" }
  var (line, steps, issued) = (copy unit.line, copy unit.steps, unit.issued)
  var (sign_offs, reworks) = (copy unit.sign_offs, copy unit.reworks)
  match how {
    :move_to_other_line => line = "fans"
    :reword_issued_step => steps[1].version = 2
    :reword_recorded_step => steps[0].version = 2
    :issue_another_step_here => {
      steps[2].station = 3
      issued = 3
    }
    :forge_sign_off => sign_offs[0] = by_bo
    :drop_rework => reworks.truncate(1)
    :reword_open_rework => reworks[1].version = 2
    :reopen_rework => reworks[0].done = none
    :forge_rework_sign_off => reworks[0].done = by_bo
  }

  Unit { ..unit, line, steps, issued, sign_offs, reworks }
}

test "each way of tampering with a unit's history is noticed" {
  expect busy_pump().keeps_history(busy_pump())
  expect not tampered(busy_pump(), each(Tampering.all)).keeps_history(busy_pump())
}

test "a unit can't go back, even from a station that had no work for it" {
  expect pump_after(4).keeps_history(pump_after(3))
  expect not pump_after(3).keeps_history(pump_after(4))
}

test "a scrapped unit's record is final" {
  var scrapped = pump_after(3), scrapped_later = pump_after(4)
  scrapped.scrap(by_ann())
  scrapped_later.scrap(by_ann())
  expect scrapped.keeps_history(pump_after(3)) and scrapped.keeps_history(scrapped)
  expect not pump_after(3).keeps_history(scrapped) and not scrapped_later.keeps_history(scrapped)
}
