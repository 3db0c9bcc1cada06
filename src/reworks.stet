// The changes to a unit's rework that depend on its line's versions, which a Unit can't see.
import error
import ./stamp { Stamp }
import ./state { State }
import ./unit { Debt, Unit, gets, predates_cancelling }

// The version whose wording a new rework takes. That's the unit's own, unless a later one required
// the operation. Then it's the latest that did, whether or not the unit owes it.
fn wording_version(state: State, unit: Unit, operation: Text) -> Int {
  current = state.current_version(unit.line)
  state.last_to_require(unit.line, operation, unit.version, current) else unit.version
}

pub fn order_on_unit(
  edit state: State,
  serial: Str,
  operation: Text,
  reason: Str,
  stamp: Stamp,
) -> Unit {
  // The wording is that of the unit's own version, or else of one that required the operation.
  claim if succeeds {
    result.reworks.last() is some(rework)
      and rework.operation == operation
      and rework.version >= result.version
      and (rework.version == result.version
        or state.requires(result.line, rework.version, rework.operation))
  }

  version = wording_version(state, error.found(state.units.get(serial)), operation)
  state.change_unit(serial, (it, _) => it.order_rework(operation, version, reason, stamp))
}

// The debt that cancelling this rework brings back, if it's from before cancelling existed. The
// unit's record can't always say which that was, so it's assumed to be the latest fix that the
// rework could have paid. A supervisor can waive a debt, but can't see a lost one.
fn assumed_debt(state: State, unit: Unit, number: Int) -> Debt? {
  // It's never for a new rework, or for a fix that nobody required or that the unit has had.
  claim if result is some(debt) {
    unit.reworks.get(number - 1) is some(rework)
      and predates_cancelling(rework)
      and debt.operation == rework.operation
      and debt.version <= rework.version
      and state.requires(unit.line, debt.version, debt.operation)
      and not gets(unit, debt.operation, debt.version)
  }

  rework = try unit.reworks.get(try number.checked_sub(1))
  if not rework.predates_cancelling() { return none }

  operation = rework.operation
  version = try state.last_to_require(unit.line, operation, 1, rework.version)
  if unit.owes_or_gets(operation, version) { return none }

  Debt { operation, version }
}

pub fn cancel_on_unit(edit state: State, serial: Str, number: Int, stamp: Stamp) {
  assumed = assumed_debt(state, error.found(state.units.get(serial)), number)
  _ = state.change_unit(serial, (it, _) => it.cancel_rework(number, assumed, stamp))
}
