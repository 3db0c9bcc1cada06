// The routes for the factory floor, where units are started, scanned and worked on.
import error
import json { Json }
import server/http { Created, Reply, Request, Response, SignedIn }
import server/rules
import server/verbs { Verbs }
import ./access
import ./names { Name, Station }
import ./stamp { Stamp }
import ./state { database, State }
import ./unit { Unit }
import ./unit_views { UnitView, WorkView }

// A release goes through all of a line's unfinished units in one change.
const max_units_on_line = 1_000

pub fn add_routes(edit router: http.Router<Text>) {
  router.write("POST /lines/:line/units", start)
  router.read("GET /units/:serial", show)
  router.write("POST /units/:serial/scan", scan)
  router.write("POST /units/:serial/steps/:number/done", record_step)
}

// Saves an edit of a unit and returns the result, or fails with 409 if the unit refuses it.
fn change_unit(edit state: State, serial: Str, change: fn(edit Unit) fails unit.Refusal) -> Unit {
  var changed = error.found(state.units.get(serial))
  change(edit changed) catch refusal { fail error.conflict("{refusal.words}", code: "{refusal}") }
  state.units.put(serial, changed)
  changed
}

data NewUnit is Json { serial: Name }

fn start(caller: SignedIn<Text>, request: Request, line: Str, new: NewUnit) -> Response {
  database.write(request, caller, (state, tx) => {
    access.permit(tx, :build)
    _ = error.found(state.lines.get(line))
    if state.units.has(new.serial) {
      fail error.conflict("A unit has that serial number.", code: "taken")
    }

    if state.units.count_by(it => it.on_line, line) >= max_units_on_line {
      fail error.conflict("The line has too many unfinished units.", code: "line_full")
    }

    number = state.current_version(line)
    version = state.versions.get((line, number))
      else fail error.conflict("The line has no released instructions.", code: "no_version")
    started = Unit(line, version.plan, number)
    state.units.insert(new.serial, started)
    Created(UnitView(new.serial, started)).respond()
  })
}

fn show(_: SignedIn<Text>, request: Request, serial: Str) -> UnitView {
  database.read(request, state => UnitView(serial, error.found(state.units.get(serial))))
}

data Scan is Json { station: Station }

fn scan(caller: SignedIn<Text>, request: Request, serial: Str, scanned: Scan) -> Response {
  // A stored reply could list work that has been done since, so a scan is never replayed.
  database.write(request, rules.caller(caller).ignore_idempotency_key(), (state, tx) => {
    access.permit(tx, :build)
    arrived = change_unit(edit state, serial, it => it.scan(scanned.station))
    http.json_of(200, WorkView(state, serial, arrived))
  })
}

fn record_step(caller: SignedIn<Text>, request: Request, serial: Str, number: Int) -> Response {
  database.write(request, caller, (state, tx) => {
    access.permit(tx, :build)
    _ = change_unit(edit state, serial, it => it.sign_off(number, Stamp(tx)))
    http.empty(204)
  })
}
