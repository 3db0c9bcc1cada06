// The stored data, and the rules that every change to it has to pass.
import error
import server/saved_state { Tx }
import server/store
import ./access
import ./names { Station }
import ./plan { Plan }
import ./routing { has_each_once, is_at_allowed_station, is_in_order }
import ./stamp { Stamp }
import ./unit {
  Refusal, Rework, Unit, is_bound_to, is_open, needs_version, predates_cancelling, records_in_order,
  stays_bound,
}

// A release goes through all of a line's unfinished units in one change, which the store holds to
// about a second and 64 MiB. This many fit, with the largest plan and the longest records.
const max_units_on_line = 500

pub data Line { stations: Station }

// `based_on` is the version that it revises, or 0 for a line's first.
pub data Draft { based_on: Int, note: Text, drafted: Stamp, plan: Plan }

// Released instructions. A line's versions are numbered from 1.
pub data Version { note: Text, drafted: Stamp, released: Stamp, plan: Plan }

// `on_line` finds a line's unfinished units, and `needs` finds them by line and version.
pub data UnitIndexes { on_line: store.Index<Text>, needs: store.Index<(Text, Int)> }

pub UnitIndexes is store.Indexes<Text, Unit> {
  fn add_keys(edit self, _serial: Text, unit: Unit) {
    claim every line: Text {
      @on_line.has(line) == ((old @on_line).has(line) or (unit.is_on_line() and line == unit.line))
    }

    claim every line: Text, version: Int {
      @needs.has((line, version))
        == ((old @needs).has((line, version))
          or (unit.is_on_line() and line == unit.line and needs_version(unit, version)))
    }

    if not unit.is_on_line() { return }

    @on_line.add(unit.line)

    // The loop is counted in a spec, since an edit of its code has the store index every unit
    // again.
    spec versions = unit.versions_needed()
    spec var done = 0
    for version in unit.versions_needed() {
      invariant every line: Text, number: Int {
        @needs.has((line, number))
          == ((old @needs).has((line, number))
            or (line == unit.line and versions[..done].has(number)))
      }

      @needs.add((unit.line, version))
      spec done += 1
    }
  }
}

pub type State {
  pub lines: store.Table<Text, Line> = store.Table(),               // by name
  pub drafts: store.Table<(Text, Text), Draft> = store.Table(),     // by line and id
  pub versions: store.Table<(Text, Int), Version> = store.Table(),  // by line and number
  // By serial number. They're on disk because a finished unit's record is kept for good.
  pub units: store.Table<Text, Unit, store.OnDisk, UnitIndexes> = store.Table(),
}

pub State is store.Tables

pub const database = saved_state.Database<State>.new()

// The version that new units get, or 0 if the line has none yet.
pub fn State.current_version(self, line: Str) -> Int { @versions.count_under(line) }

// A revision of an older version would silently undo the releases since.
pub fn State.check_is_current(self, line: Str, based_on: Int) {
  current = @current_version(line)
  if based_on != current {
    fail error.conflict("The draft has to be based on version {current}.", code: "stale_draft")
  }
}

// The serial numbers of the line's unfinished units, in order.
pub fn State.serials_on(self, line: Str) -> List<Text> {
  @units.all_with_key(it => it.on_line, line).keys()
}

pub fn State.is_overfull(self, line: Str) -> Bool {
  @units.count_by(it => it.on_line, line) > max_units_on_line
}

pub fn State.count_units_needing(self, line: Str, version: Int) -> Int {
  @units.count_by(it => it.needs, (line, version))
}

// Saves an edit of a unit and returns the result, or fails with 409 if the unit refuses it. The
// edit is given the plan of the version that the unit is on.
pub fn State.change_unit(
  edit self,
  serial: Str,
  change: fn(edit Unit, Plan) fails Refusal,
) -> Unit {
  var changed = error.found(@units.get(serial))
  @versions.read((changed.line, changed.version), version => {
    change(edit changed, version.plan) catch refusal {
      fail error.conflict("{refusal.words}", code: "{refusal}")
    }
  }) else panic("a version is never removed")

  @units.put(serial, changed)
  changed
}

// The line's version with this number gives the operation this wording.
pub spec fn State.words(self, line: Str, number: Int, id: Str, instruction: Str) -> Bool {
  @versions.row((line, number)) is some(version)
    and version.plan.operations.get(id) is some(operation)
    and operation.instruction == instruction
}

// The wording of an operation in the version that a unit's step names.
pub fn State.instruction(self, line: Str, number: Int, id: Str) -> Text {
  claim @words(line, number, id, result)

  @versions.read((line, number), version => {
    operation = version.plan.operations.get(id) else panic("a step's version has its operation")
    copy operation.instruction
  }) else panic("a version is never removed")
}

// The line's version with this number required the operation.
pub spec fn State.requires(self, line: Text, number: Int, id: Text) -> Bool {
  @versions.row((line, number)) is some(version)
    and any other in version.plan.required { other == id }
}

// The latest of the line's versions from `first` through `last` that required the operation.
pub fn State.last_to_require(self, line: Text, id: Text, first: Int, last: Int) -> Int? {
  claim if result is some(found) { first <= found <= last and @requires(line, found, id) }
  claim every number in first..=last {
    if @requires(line, number, id) { result is some(found) and number <= found }
  }

  for number in reverse first..last + 1 {
    is_required = @versions.read((line, number), it => it.plan.required.any(other => other == id))
      else panic("a version is never removed")
    if is_required { return number }
  }

  none
}

// The unit's version is stored, and the unit has each of its operations once, in a valid order.
pub spec fn follows_its_version(unit: Unit, versions: store.Table<(Text, Int), Version>) -> Bool {
  versions.row((unit.line, unit.version)) is some(version)
    and has_each_once(unit.steps, version.plan)
    and is_in_order(unit.steps, version.plan)
}

// Each step and rework, however old, names a stored version that has its operation. That version
// allows the step at its station, and is the unit's own if the step hasn't been issued.
pub spec fn has_its_wording(unit: Unit, versions: store.Table<(Text, Int), Version>) -> Bool {
  (every step in unit.steps {
    versions.row((unit.line, step.version)) is some(version)
      and is_at_allowed_station(step, version.plan)
  })
    and (every i in unit.issued..unit.steps.size { unit.steps[i].version == unit.version })
    and every rework in unit.reworks {
      versions.row((unit.line, rework.version)) is some(version)
        and version.plan.operations.has(rework.operation)
    }
}

pub spec fn State.is_valid(self) -> Bool {
  every serial: Text {
    if @units.row(serial) is some(unit) {
      follows_its_version(unit, @versions) and has_its_wording(unit, @versions)
    }
  }
}

// No version comes after its line's current one.
spec fn State.ends_at_current(self) -> Bool {
  every line: Text, number: Int {
    if @versions.row((line, number)) is not none { number <= @versions.count_in(:under(line)) }
  }
}

// Each new version is just what an engineer had drafted, as a revision of the version before it.
spec fn releases_only_drafts(before: State, after: State) -> Bool {
  every line: Text, number: Int {
    if after.versions.row((line, number)) is some(version)
        and before.versions.row((line, number)) is none {
      any id: Text {
        before.drafts.row((line, id)) is some(draft)
          and draft.based_on + 1 == number
          and draft.drafted == version.drafted
          and identical(draft.plan, version.plan)
      }
    }
  }
}

// Nothing is recorded on a unit while something that it depends on, in the version that the unit
// is on, is owed or waiting for rework. This is about a change, so older records needn't have kept
// to it.
spec fn waits_for_prerequisites(before: State, after: State) -> Bool {
  every serial: Text {
    if before.units.row(serial) is some(earlier)
        and after.units.row(serial) is some(later)
        and before.versions.row((earlier.line, earlier.version)) is some(version) {
      records_in_order(earlier, later, version.plan)
    }
  }
}

// No version after that of the rework's wording has required its operation.
spec fn State.is_up_to_date(self, line: Text, rework: Rework) -> Bool {
  every number: Int {
    if @requires(line, number, rework.operation) { number <= rework.version }
  }
}

// No rework is ordered in a wording that a required fix has replaced, whoever orders it.
spec fn orders_no_stale_rework(before: State, after: State) -> Bool {
  every serial: Text {
    if after.units.row(serial) is some(unit) {
      every i in (before.units.row(serial)?.reworks.size else 0)..unit.reworks.size {
        after.is_up_to_date(unit.line, unit.reworks[i])
      }
    }
  }
}

// No change lets a unit off a required operation, except by a waiver or a version without it.
pub spec fn keeps_units_bound(before: State, after: State) -> Bool {
  every serial: Text {
    if before.units.row(serial) is some(earlier) {
      after.units.row(serial) is some(later) and stays_bound(earlier, later)
    }
  }
}

// A rework from before cancelling existed may have been for any fix of its operation, up to its own
// version. Cancelling it lets the unit off none of those.
spec fn cancels_no_old_fix(before: State, after: State) -> Bool {
  every serial: Text {
    if before.units.row(serial) is some(earlier) and after.units.row(serial) is some(later) {
      every i, was in earlier.reworks {
        if predates_cancelling(was)
            and is_open(was)
            and later.reworks.get(i)?.cancelled is not none {
          every number in 1..=was.version {
            if before.requires(earlier.line, number, was.operation) {
              is_bound_to(later, was.operation, number)
            }
          }
        }
      }
    }
  }
}

pub proof fn new_state_is_valid() { claim State {}.is_valid() and State {}.ends_at_current() }

pub State is saved_state.Stored {
  keeps_members = true

  fn rules(before: State, after: State, edit tx: Tx) {
    // A new table won't compile until it's listed here.
    State { lines, drafts, versions, units } = after

    lines_stay = lines.all_old_rows(before.lines, _ => false)
    kept_lines_stay = tx.keeps_rule("a line never changes", lines_stay)
    proved require kept_lines_stay

    by_engineer = drafts.all_changes(before.drafts, (_, was, now) => {
      now is none or (was is none and access.allows(tx, :draft))
    })

    kept_by_engineer =
      tx.keeps_rule("only an engineer adds a draft, and nobody edits one", by_engineer)
    proved require kept_by_engineer

    by_supervisor = versions.all_changes(before.versions, (_, _, _) => access.allows(tx, :release))
    kept_by_supervisor = tx.keeps_rule("only a supervisor releases a version", by_supervisor)
    proved require kept_by_supervisor

    by_two_people = versions.all_changes(before.versions, (_, was, now) => {
      version = now else return true
      was is not none or version.released.by != version.drafted.by
    })

    kept_by_two_people = tx.keeps_rule("nobody releases their own draft", by_two_people)
    proved require kept_by_two_people

    versions_stay = versions.all_old_rows(before.versions, _ => false)
    kept_versions_stay = tx.keeps_rule("a version is never changed or removed", versions_stay)
    proved require kept_versions_stay

    history_stays = units.all_changes(before.units, (_, was, now) => {
      earlier = was else return true
      now is some(later) and later.keeps_history(earlier)
    })

    kept_history_stays =
      tx.keeps_rule("work that was issued or recorded never changes", history_stays)
    proved require kept_history_stays

    held_stay = units.all_changes(before.units, (_, was, now) => {
      earlier = was else return true
      not earlier.is_held() or now?.reached == earlier.reached
    })

    kept_held_stay = tx.keeps_rule("a held unit never moves on", held_stay)
    proved require kept_held_stay

    waived_by_supervisor = units.all_changes(before.units, (_, was, now) => {
      (now?.waivers.size else 0) <= (was?.waivers.size else 0) or access.allows(tx, :waive)
    })

    kept_waived_by_supervisor = tx.keeps_rule("only a supervisor waives", waived_by_supervisor)
    proved require kept_waived_by_supervisor

    cancelled_by_supervisor = units.all_changes(before.units, (_, was, now) => {
      later = now else return true
      access.allows(tx, :cancel) or every i in 0..later.reworks.size {
        later.reworks[i].cancelled is none or was?.reworks.get(i)?.cancelled is not none
      }
    })

    kept_cancelled_by_supervisor =
      tx.keeps_rule("only a supervisor cancels a rework", cancelled_by_supervisor)
    proved require kept_cancelled_by_supervisor

    // This one is only guarded, since a proof can't count by a disk table's index.
    has_room = units.all_changes(before.units, (_, was, now) => {
      later = now else return true
      was_on_line = was is some(earlier) and earlier.is_on_line()
      was_on_line or not later.is_on_line() or not after.is_overfull(later.line)
    })

    tx.guard_rule("no unit joins a line that's full", has_room)

    if not tx.skips_proof {
      proved require if before.is_valid() { after.is_valid() }
      proved require if before.ends_at_current() { after.ends_at_current() }
      proved require releases_only_drafts(before, after)
      proved require waits_for_prerequisites(before, after)
      proved require if before.ends_at_current() { orders_no_stale_rework(before, after) }
      proved require if before.is_valid() { keeps_units_bound(before, after) }
      proved require cancels_no_old_fix(before, after)
    }
  }
}
