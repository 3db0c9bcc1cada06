// What `State.rules` proves of the whole of the stored data. None of this runs.
part of state

// The unit's version is stored, and the unit has each of its operations once, in a valid order.
pub spec fn follows_its_version(unit: Unit, versions: store.Table<(Text, Int), Version>) -> Bool {
  versions.row((unit.line, unit.version)) is some(version)
    and has_each_once(unit.steps, version.plan)
    and is_in_order(unit.steps, version.plan)
}

// Each step and rework, however old, names a stored version that has its operation. That version
// allows the step at its station, and is the unit's own if the step hasn't been issued.
pub spec fn has_its_wording(unit: Unit, versions: store.Table<(Text, Int), Version>) -> Bool {
  (every step in unit.steps {
    versions.row((unit.line, step.version)) is some(version)
      and is_at_allowed_station(step, version.plan)
  })
    and (every i in unit.issued..unit.steps.size { unit.steps[i].version == unit.version })
    and every rework in unit.reworks {
      versions.row((unit.line, rework.version)) is some(version)
        and version.plan.operations.has(rework.operation)
    }
}

// Every stored unit agrees with the stored versions.
pub spec fn State.is_valid(self) -> Bool {
  every serial: Text {
    if @units.row(serial) is some(unit) {
      follows_its_version(unit, @versions) and has_its_wording(unit, @versions)
    }
  }
}

// No version comes after its line's current one, so a search that stops there misses no fix. It's
// apart from `is_valid` so that each proof assumes only what it needs: those about a unit's steps
// don't depend on how versions are numbered, and the one about wording needs no fact about units.
spec fn State.ends_at_current(self) -> Bool {
  every line: Text, number: Int {
    if @versions.row((line, number)) is not none { number <= @versions.count_in(:under(line)) }
  }
}

pub proof fn new_state_is_valid() { claim State {}.is_valid() and State {}.ends_at_current() }

// Each new version is just what an engineer had drafted, as a revision of the version before it.
spec fn releases_only_drafts(before: State, after: State) -> Bool {
  every line: Text, number: Int {
    if after.versions.row((line, number)) is some(version)
        and before.versions.row((line, number)) is none {
      any id: Text {
        before.drafts.row((line, id)) is some(draft)
          and draft.based_on + 1 == number
          and draft.drafted == version.drafted
          and identical(draft.plan, version.plan)
      }
    }
  }
}

// Nothing is recorded on a unit while something that it depends on, in the version that the unit
// is on, is owed or waiting for rework. This is about a change, so older records needn't have kept
// to it.
spec fn waits_for_prerequisites(before: State, after: State) -> Bool {
  every serial: Text {
    if before.units.row(serial) is some(earlier)
        and after.units.row(serial) is some(later)
        and before.versions.row((earlier.line, earlier.version)) is some(version) {
      records_in_order(earlier, later, version.plan)
    }
  }
}

// No version after that of the rework's wording has required its operation.
spec fn State.is_up_to_date(self, line: Text, rework: Rework) -> Bool {
  every number: Int {
    if @requires(line, number, rework.operation) { number <= rework.version }
  }
}

// No rework is ordered in a wording that a required fix has replaced, whoever orders it.
spec fn orders_no_stale_rework(before: State, after: State) -> Bool {
  every serial: Text {
    if after.units.row(serial) is some(unit) {
      every i in (before.units.row(serial)?.reworks.size else 0)..unit.reworks.size {
        after.is_up_to_date(unit.line, unit.reworks[i])
      }
    }
  }
}

// No change lets a unit off a required operation, except by a waiver or a version without it.
pub spec fn keeps_units_bound(before: State, after: State) -> Bool {
  every serial: Text {
    if before.units.row(serial) is some(earlier) {
      after.units.row(serial) is some(later) and stays_bound(earlier, later)
    }
  }
}

// A rework from before cancelling existed may have been for any fix of its operation, up to its own
// version. Cancelling it lets the unit off none of those.
spec fn cancels_no_old_fix(before: State, after: State) -> Bool {
  every serial: Text {
    if before.units.row(serial) is some(earlier) and after.units.row(serial) is some(later) {
      every i, was in earlier.reworks {
        if predates_cancelling(was)
            and is_open(was)
            and later.reworks.get(i)?.cancelled is not none {
          every number in 1..=was.version {
            if before.requires(earlier.line, number, was.operation) {
              is_bound_to(later, was.operation, number)
            }
          }
        }
      }
    }
  }
}
