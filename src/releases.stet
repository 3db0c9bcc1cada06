// The routes that say what a draft would do to the units on the line, and that release it.
import error
import json { Json }
import server/http { Created, Reply, Request, Response, SignedIn }
import server/verbs { Verbs }
import ./access
import ./plan { Plan }
import ./routing { Obstacle, continues, has_each_once, is_in_order }
import ./stamp { Stamp }
import ./state { database, Draft, State, Version, keeps_units_bound }
import ./unit { Unit, can_switch, is_bound_to, is_open, keeps_history, stays_bound }

pub fn add_routes(edit router: http.Router<Text>) {
  router.with(http.Options { cpu: 10s }, group => {
    group.read("GET /lines/:line/drafts/:id/impact", preview)
    group.write("POST /lines/:line/drafts/:id/release", release)
  })
}

// Each unfinished unit is in one of the first three lists, and may be in one of the last two.
data Impact is Json {
  version: Int,
  switches: List<Switch> = [],
  catches_up: List<SwitchWithCatchUp> = [],
  stays: List<Stay> = [],
  reworked: List<Owing> = [],
  held: List<Owing> = [],
}

data Switch { serial: Text, station: Int }
data SwitchWithCatchUp { serial: Text, station: Int, catch_ups: List<CatchUp> }
data CatchUp { operation: Text, station: Int }
data Stay { serial: Text, station: Int, version: Int, obstacle: Obstacle }
data Owing { serial: Text, operations: List<Text> }

spec fn needs_catch_up(unit: Unit) -> Bool {
  any step in unit.steps[unit.issued..] { step.is_catch_up }
}

// Switches the unit if it can be switched, lists the outcome, and returns whether it switched.
fn Impact.try_switch(edit self, serial: Str, edit unit: Unit, plan: Plan) -> Bool {
  proved require unit.is_on_line()
  claim result == can_switch(old unit, plan, @version)
  claim if result { unit.version == @version } else { unit == old unit }

  // The unit is added to one list, which is the one for what became of it.
  claim @stays.size == (old @stays).size + Int(not result)
  claim @catches_up.size == (old @catches_up).size + Int(result and needs_catch_up(unit))
  claim @switches.size == (old @switches).size + Int(result and not needs_catch_up(unit))

  station = unit.reached
  unit.switch_to(plan, @version) catch obstacle {
    @stays.push(Stay { serial, station, version: unit.version, obstacle })
    return false
  }

  catch_ups = unit.steps[unit.issued..]
    .filter(step => step.is_catch_up)
    .map(step => CatchUp { operation: step.operation, station: step.station })
  if catch_ups.is_empty() {
    @switches.push(Switch { serial, station })
  } else {
    @catches_up.push(SwitchWithCatchUp { serial, station, catch_ups })
  }

  true
}

// Does all that the release does to one unit, lists that, and returns whether the unit needs
// saving.
fn Impact.apply(edit self, serial: Str, edit unit: Unit, plan: Plan, released: Stamp) -> Bool {
  proved require unit.is_on_line()
  claim @version == old @version
    and keeps_history(old unit, unit)
    and unit.sign_offs == (old unit).sign_offs
  claim if not result { unit == old unit }
  claim if can_switch(old unit, plan, @version) {
    (old unit).version < unit.version
      and unit.version == @version
      and has_each_once(unit.steps, plan)
      and is_in_order(unit.steps, plan)
      and continues(
        unit.steps,
        (old unit).steps[..unit.issued],
        unit.reached,
        unit.last_station,
        plan,
        @version,
      )
  } else {
    unit.version == (old unit).version
      and unit.steps == (old unit).steps
      and unit.reworks == (old unit).reworks
      and not can_switch(unit, plan, @version)
  }

  claim (old unit).reworks.is_prefix_of(unit.reworks)
  claim every i in (old unit).reworks.size..unit.reworks.size {
    rework = unit.reworks[i]
    rework.version == @version and plan.operations.has(rework.operation) and is_open(rework)
  }

  claim every id in plan.required { is_bound_to(unit, id, @version) }
  claim unit.waivers == (old unit).waivers
  claim if (old unit).has_fresh_steps_ahead() { stays_bound(old unit, unit) }

  // It's listed as reworked or held exactly when it is.
  claim @reworked.size == (old @reworked).size + Int(unit.reworks.size > (old unit).reworks.size)
  claim @held.size == (old @held).size + Int(unit.is_held())

  has_switched = @try_switch(serial, edit unit, plan)
  unit.owe(plan, @version)
  owing = Owing { serial, operations: unit.owes() }
  if has_switched and unit.can_rework_debts(plan) {
    unit.rework_debts(released)
    @reworked.push(owing)
  } else if unit.is_held() {
    @held.push(owing)
  }

  has_switched or not plan.required.is_empty()
}

fn releasable_draft(state: State, line: Str, id: Str) -> Draft {
  draft = error.found(state.drafts.get((line, id)))
  state.check_is_current(line, draft.based_on)
  draft
}

// Returns a unit that `serials_on` listed. A proof can't see into a disk table's index, so this
// tests what the index promises.
fn indexed_unit(state: State, line: Str, serial: Str) -> Unit {
  unit = state.units.get(serial) else panic("an indexed unit exists")
  if unit.line != line { panic("a unit is indexed under its own line") }
  if not unit.is_on_line() { panic("only an unfinished unit is indexed") }
  unit
}

// This works on copies of the units, so it reports just what a release would do at this moment. The
// copies are thrown away, so any stamp will do for their reworks.
fn preview(_: SignedIn<Text>, request: Request, line: Str, id: Str) -> Impact {
  database.read(request, state => {
    draft = releasable_draft(state, line, id)
    var impact = Impact { version: draft.based_on + 1 }
    for serial in state.serials_on(line) {
      var unit = indexed_unit(state, line, serial)
      _ = impact.apply(serial, edit unit, draft.plan, draft.drafted)
    }

    impact
  })
}

// The version and all that it does to the units are one change, so no scan can fall between them.
fn release(caller: SignedIn<Text>, request: Request, line: Str, id: Str) -> Response {
  database.write(request, caller, (state, tx) => {
    access.permit(tx, :release)
    draft = releasable_draft(state, line, id)
    number = draft.based_on + 1
    Draft { note, drafted, plan, .. } = draft
    released = Stamp(tx)
    if released.by == drafted.by {
      fail error.forbidden("Another supervisor has to release your draft.", code: "own_draft")
    }

    state.drafts.remove((line, id))
    state.versions.insert((line, number), Version { note, drafted, released, plan })
    serials = state.serials_on(line)
    Created(switch_units(edit state, line, serials, number, plan, released)).respond()
  })
}

fn switch_units(
  edit state: State,
  line: Str,
  serials: [Text],
  number: Int,
  plan: Plan,
  released: Stamp,
) -> Impact {
  proved require state.versions.row((line, number)) is some(version)
    and identical(version.plan, plan)
  claim if (old state).is_valid() { state.is_valid() }

  // Each of these units is saved on the new version, unless there's no way for it to switch.
  claim every serial in serials {
    state.units.row(serial) is some(unit)
      and (unit.version == number or not can_switch(unit, plan, number))
  }

  // Each gets all that the version requires, or is held for it, and isn't let off an earlier fix.
  claim every serial in serials {
    state.units.row(serial) is some(unit)
      and every id in plan.required { is_bound_to(unit, id, number) }
  }

  claim if (old state).is_valid() { keeps_units_bound(old state, state) }

  // It records and cancels nothing, and any rework that it orders is in the new wording.
  claim every serial: Text {
    if (old state).units.row(serial) is some(was) {
      state.units.row(serial) is some(now)
        and now.sign_offs == was.sign_offs
        and was.reworks.is_prefix_of(now.reworks)
        and every i in was.reworks.size..now.reworks.size {
          is_open(now.reworks[i]) and now.reworks[i].version == number
        }
    }
  }

  var impact = Impact { version: number }
  for serial in serials {
    invariant every other: Text {
      if (old state).units.row(other) is some(was) {
        state.units.row(other) is some(now)
          and now.waivers == was.waivers
          and (now.version == was.version or was.version < now.version == number)
      }
    }

    invariant if (old state).is_valid() { state.is_valid() and keeps_units_bound(old state, state) }

    var unit = indexed_unit(state, line, serial)
    if impact.apply(serial, edit unit, plan, released) { state.units.put(serial, unit) }
  }

  impact
}
