// An old rework is one from before cancelling existed. Ordering it left no trace of the debt that
// it ended, and the unit's record can't always say. So it's assumed to be for the latest fix that
// it could have paid, since a supervisor can waive a debt but can't see a lost one.
import ./state { State }
import ./unit { Debt, Unit, gets, predates_cancelling }

// The debt that cancelling this rework brings back, if it's an old one.
pub fn assumed_debt(state: State, unit: Unit, number: Int) -> Debt? {
  // It's never for a new rework, or for a fix that nobody required or that the unit has had.
  claim if result is some(debt) {
    unit.reworks.get(number - 1) is some(rework)
      and predates_cancelling(rework)
      and debt.operation == rework.operation
      and debt.version <= rework.version
      and state.requires(unit.line, debt.version, debt.operation)
      and not gets(unit, debt.operation, debt.version)
  }

  rework = try unit.reworks.get(try number.checked_sub(1))
  if not rework.predates_cancelling() { return none }

  operation = rework.operation
  version = try state.last_to_require(unit.line, operation, 1, rework.version)
  if unit.owes_or_gets(operation, version) { return none }

  Debt { operation, version }
}
