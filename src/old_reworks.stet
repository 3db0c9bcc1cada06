// Before reworks could be cancelled, ordering one left no trace of the debt that it ended. This
// works that debt out again, from the line's versions and the times in the unit's record. Where
// those leave a doubt the unit owes, since a supervisor can waive a debt but can't see a lost one.
import ./routing
import ./state { State, Version }
import ./unit { Debt, Unit }

// The debt that an open rework is to pay, if it's too old for the unit to have kept that.
pub fn untracked_debt(state: State, unit: Unit, number: Int) -> Debt? {
  rework = try unit.reworks.get(try number.checked_sub(1))
  operation = rework.operation
  if rework.is_tracked or unit.owes().has(operation) { return none }

  var debt: Debt? = none, was_required_before = false, may_be_held = false
  for earlier in 1..=rework.version {
    state.versions.read((unit.line, earlier), version => {
      required = version.plan.required
      if required.is_empty() { return }

      was_found = not was_finished_at(unit, version, earlier, may_be_held)
      if was_found and required.any(id => not has_step(unit, id, earlier)) { may_be_held = true }
      if not required.any(id => id == operation) { return }

      // A waiver can't be older than the first release that required it, whatever the clock said.
      is_waived = unit.waivers.any(it => {
        it.operation == operation
          and (not was_required_before or it.waived.at > version.released.at)
      })

      if was_found and not is_waived and not unit.is_getting(operation, earlier) {
        debt = Debt { operation, version: earlier }
      }

      was_required_before = true
    }) else panic("a version is never removed")
  }

  debt
}

fn has_step(unit: Unit, id: Str, version: Int) -> Bool {
  unit.steps.any(step => step.operation == id and step.version >= version)
}

// Whether the record shows that the unit was finished, and so wasn't found, when this version was
// released. `may_be_held` says whether an earlier release could have left it owing something.
fn was_finished_at(unit: Unit, version: Version, number: Int, may_be_held: Bool) -> Bool {
  released = version.released.at

  // A scan leaves no time, so the unit may still have had idle stations ahead. That's no matter,
  // since it can only have passed them by settling all that it owed.
  was_built = unit.reached == unit.last_station
    and unit.sign_offs.size == unit.steps.size
    and unit.sign_offs.all(done => done.at < released)
  was_left_behind = unit.reworks.any(it => it.ordered.at > released and it.version < number)
  if not was_built or not was_left_behind { return false }

  // If it could have switched, the release can't have found it. Otherwise it may have stayed.
  _ = routing.route(unit.steps, unit.reached, version.plan, number) catch _ {
    return not may_be_held and unit.reworks.all(it => {
      it.ordered.at > released or (it.done is some(done) and done.at < released)
    })
  }

  true
}
