// The changes to a unit's rework that depend on its line's versions, which a Unit can't see.
import error
import ./old_reworks
import ./stamp { Stamp }
import ./state { State }
import ./unit { Unit }

// The version whose wording a new rework takes. That's the unit's own, unless a later one required
// the operation. Then it's the latest that did, whether or not the unit owes it.
fn wording_version(state: State, unit: Unit, operation: Text) -> Int {
  current = state.current_version(unit.line)
  state.last_to_require(unit.line, operation, unit.version, current) else unit.version
}

pub fn order_on_unit(
  edit state: State,
  serial: Str,
  operation: Text,
  reason: Str,
  stamp: Stamp,
) -> Unit {
  // The wording is that of the unit's own version, or else of one that required the operation.
  claim if succeeds {
    result.reworks.last() is some(rework)
      and rework.operation == operation
      and rework.version >= result.version
      and (rework.version == result.version
        or state.requires(result.line, rework.version, rework.operation))
  }

  version = wording_version(state, error.found(state.units.get(serial)), operation)
  state.change_unit(serial, (it, _) => it.order_rework(operation, version, reason, stamp))
}

pub fn cancel_on_unit(edit state: State, serial: Str, number: Int, stamp: Stamp) {
  assumed_debt = old_reworks.assumed_debt(state, error.found(state.units.get(serial)), number)
  _ = state.change_unit(serial, (it, _) => it.cancel_rework(number, assumed_debt, stamp))
}
