// Before reworks could be cancelled, ordering one left no trace of the debt that it ended, and old
// records can't always say. So such a rework is taken to be for the latest fix that it could have
// paid, since a supervisor can waive a debt but can't see a lost one.
import ./state { State }
import ./unit { Debt, Unit, gets }

// The debt that an open rework is to pay, if it's too old for the unit to have kept that.
pub fn untracked_debt(state: State, unit: Unit, number: Int) -> Debt? {
  // It's never for a new rework, or for a fix that nobody required or that the unit has had.
  claim if result is some(debt) {
    unit.reworks.get(number - 1) is some(rework)
      and not rework.is_tracked
      and debt.operation == rework.operation
      and debt.version <= rework.version
      and state.requires(unit.line, debt.version, debt.operation)
      and not gets(unit, debt.operation, debt.version)
  }

  rework = try unit.reworks.get(try number.checked_sub(1))
  if rework.is_tracked { return none }

  operation = rework.operation
  version = try state.last_to_require(unit.line, operation, 1, rework.version)
  if unit.owes_or_gets(operation, version) { return none }

  Debt { operation, version }
}
