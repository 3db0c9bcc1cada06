// Before reworks could be cancelled, ordering one left no trace of the debt that it ended. This
// works that debt out again, from the line's versions and the times in the unit's record. Where
// those leave a doubt the unit owes, since a supervisor can waive a debt but can't see a lost one.
import ./routing
import ./state { State, Version }
import ./unit { Debt, Unit }

// The debt that an open rework is to pay, if it's too old for the unit to have kept that.
pub fn untracked_debt(state: State, unit: Unit, number: Int) -> Debt? {
  rework = try unit.reworks.get(try number.checked_sub(1))
  operation = rework.operation
  if rework.is_tracked or unit.owes().has(operation) { return none }

  var debt: Debt? = none, was_required_before = false, may_be_held = false
  for earlier in 1..=rework.version {
    state.versions.read((unit.line, earlier), version => {
      required = version.plan.required
      if required.is_empty() or was_finished_at(unit, version, earlier, may_be_held) { return }

      may_be_held = may_be_held or required.any(id => not has_step(unit, id, earlier))
      if not required.any(id => id == operation) { return }

      // A waiver can't be older than the first release that required it, whatever the clock said.
      is_waived = unit.waivers.any(it => {
        it.operation == operation
          and (not was_required_before or it.waived.at > version.released.at)
      })

      is_settled = is_waived or unit.is_getting(operation, earlier)
      debt = if is_settled { none } else { Debt { operation, version: earlier } }
      was_required_before = true
    }) else panic("a version is never removed")
  }

  debt
}

fn has_step(unit: Unit, id: Str, version: Int) -> Bool {
  unit.steps.any(step => step.operation == id and step.version >= version)
}

// Whether the record shows that the unit was finished, and so wasn't found, when this version was
// released. `may_be_held` says whether an earlier release could have left it owing something.
fn was_finished_at(unit: Unit, version: Version, number: Int, may_be_held: Bool) -> Bool {
  released = version.released.at
  had_done_all = unit.reached == unit.last_station
    and unit.sign_offs.size == unit.steps.size
    and unit.sign_offs.all(done => done.at < released)
    and unit.reworks.all(it => {
      it.ordered.at > released or (it.done is some(done) and done.at < released)
    })

  was_left_behind = unit.reworks.any(it => it.ordered.at > released and it.version < number)
  if not had_done_all or not was_left_behind { return false }

  // If it could have switched, the release can't have found it. Otherwise it may have stayed, while
  // it was held or had only idle stations ahead, since a scan leaves no time.
  _ = routing.route(unit.steps, unit.reached, version.plan, number) catch _ {
    return not may_be_held and unit.steps.last()?.station == unit.last_station
  }

  true
}
