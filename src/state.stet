// The stored data: its tables, and the ways to look things up in them.
part state/rules, state/specs

import error
import server/saved_state { Tx }
import server/store
import ./access
import ./names { Station }
import ./plan { Plan }
import ./routing { has_each_once, is_at_allowed_station, is_in_order }
import ./stamp { Stamp }
import ./unit {
  Refusal, Rework, Unit, is_bound_to, is_open, needs_version, predates_cancelling, records_in_order,
  stays_bound,
}

// A release goes through all of a line's unfinished units in one change, which the store holds to
// about a second and 64 MiB. This many fit with the largest plan and the most reworks, but waivers
// have no limit, and enough of them make a release too large. README.md has the figures.
const max_units_on_line = 500

pub data Line { stations: Station }

// `based_on` is the version that it revises, or 0 for a line's first.
pub data Draft { based_on: Int, note: Text, drafted: Stamp, plan: Plan }

// Released instructions. A line's versions are numbered from 1.
pub data Version { note: Text, drafted: Stamp, released: Stamp, plan: Plan }

// `on_line` finds a line's unfinished units, and `needs` finds them by line and version.
pub data UnitIndexes { on_line: store.Index<Text>, needs: store.Index<(Text, Int)> }

pub UnitIndexes is store.Indexes<Text, Unit> {
  fn add_keys(edit self, _serial: Text, unit: Unit) {
    claim every line: Text {
      @on_line.has(line) == ((old @on_line).has(line) or (unit.is_on_line() and line == unit.line))
    }

    claim every line: Text, version: Int {
      @needs.has((line, version))
        == ((old @needs).has((line, version))
          or (unit.is_on_line() and line == unit.line and needs_version(unit, version)))
    }

    if not unit.is_on_line() { return }

    @on_line.add(unit.line)

    // The loop is counted in a spec, since an edit of its code has the store index every unit
    // again.
    spec versions = unit.versions_needed()
    spec var done = 0
    for version in unit.versions_needed() {
      invariant every line: Text, number: Int {
        @needs.has((line, number))
          == ((old @needs).has((line, number))
            or (line == unit.line and versions[..done].has(number)))
      }

      @needs.add((unit.line, version))
      spec done += 1
    }
  }
}

pub type State {
  pub lines: store.Table<Text, Line> = store.Table(),               // by name
  pub drafts: store.Table<(Text, Text), Draft> = store.Table(),     // by line and id
  pub versions: store.Table<(Text, Int), Version> = store.Table(),  // by line and number
  // By serial number. They're on disk because a finished unit's record is kept for good.
  pub units: store.Table<Text, Unit, store.OnDisk, UnitIndexes> = store.Table(),
}

pub State is store.Tables

pub const database = saved_state.Database<State>.new()

// The version that new units get, or 0 if the line has none yet.
pub fn State.current_version(self, line: Str) -> Int { @versions.count_under(line) }

// A revision of an older version would silently undo the releases since.
pub fn State.check_is_current(self, line: Str, based_on: Int) {
  current = @current_version(line)
  if based_on != current {
    fail error.conflict("The draft has to be based on version {current}.", code: "stale_draft")
  }
}

// The serial numbers of the line's unfinished units, in order.
pub fn State.serials_on(self, line: Str) -> List<Text> {
  @units.all_with_key(it => it.on_line, line).keys()
}

pub fn State.is_overfull(self, line: Str) -> Bool {
  @units.count_by(it => it.on_line, line) > max_units_on_line
}

pub fn State.count_units_needing(self, line: Str, version: Int) -> Int {
  @units.count_by(it => it.needs, (line, version))
}

// Saves an edit of a unit and returns the result, or fails with 409 if the unit refuses it. The
// edit is given the plan of the version that the unit is on.
pub fn State.change_unit(
  edit self,
  serial: Str,
  change: fn(edit Unit, Plan) fails Refusal,
) -> Unit {
  var changed = error.found(@units.get(serial))
  @versions.read((changed.line, changed.version), version => {
    change(edit changed, version.plan) catch refusal {
      fail error.conflict("{refusal.words}", code: "{refusal}")
    }
  }) else panic("a version is never removed")

  @units.put(serial, changed)
  changed
}

// The line's version with this number gives the operation this wording.
pub spec fn State.words(self, line: Str, number: Int, id: Str, instruction: Str) -> Bool {
  @versions.row((line, number)) is some(version)
    and version.plan.operations.get(id) is some(operation)
    and operation.instruction == instruction
}

// The wording of an operation in the version that a unit's step names.
pub fn State.instruction(self, line: Str, number: Int, id: Str) -> Text {
  claim @words(line, number, id, result)

  @versions.read((line, number), version => {
    operation = version.plan.operations.get(id) else panic("a step's version has its operation")
    copy operation.instruction
  }) else panic("a version is never removed")
}

// The line's version with this number required the operation.
pub spec fn State.requires(self, line: Text, number: Int, id: Text) -> Bool {
  @versions.row((line, number)) is some(version)
    and any other in version.plan.required { other == id }
}

// The latest of the line's versions from `first` through `last` that required the operation.
pub fn State.last_to_require(self, line: Text, id: Text, first: Int, last: Int) -> Int? {
  claim if result is some(found) { first <= found <= last and @requires(line, found, id) }
  claim every number in first..=last {
    if @requires(line, number, id) { result is some(found) and number <= found }
  }

  for number in reverse first..last + 1 {
    is_required = @versions.read((line, number), it => it.plan.required.any(other => other == id))
      else panic("a version is never removed")
    if is_required { return number }
  }

  none
}
