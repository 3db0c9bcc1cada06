// The routes for the factory floor, where units are started, scanned and worked on.
import error
import json { Json }
import server/http { Created, Reply, Request, Response, SignedIn }
import server/rules
import server/verbs { Verbs }
import ./access
import ./names { Name, Station }
import ./reworks
import ./stamp { Stamp }
import ./state { database, State }
import ./unit { Unit }
import ./unit_views { UnitSummary, UnitView, WorkView }

pub fn add_routes(edit router: http.Router<Text>) {
  router.write("POST /lines/:line/units", start)
  router.read("GET /lines/:line/units", list)
  router.read("GET /units/:serial", show)
  router.write("POST /units/:serial/scan", scan)
  router.write("POST /units/:serial/steps/:number/done", record_step)
  router.write("POST /units/:serial/reworks", order_rework)
  router.write("POST /units/:serial/reworks/:number/done", record_rework)
  router.write("POST /units/:serial/reworks/:number/cancel", cancel_rework)
  router.write("POST /units/:serial/waivers", waive)
  router.write("POST /units/:serial/scrap", scrap)
}

fn check_not_overfull(state: State, line: Str) {
  if state.is_overfull(line) {
    fail error.conflict("The line has too many unfinished units.", code: "line_full")
  }
}

data NewUnit is Json { serial: Name }

fn start(caller: SignedIn<Text>, request: Request, line: Str, new: NewUnit) -> Response {
  database.write(request, caller, (state, tx) => {
    access.permit(tx, :build)
    _ = error.found(state.lines.get(line))
    if state.units.has(new.serial) {
      fail error.conflict("A unit has that serial number.", code: "taken")
    }

    number = state.current_version(line)
    version = state.versions.get((line, number))
      else fail error.conflict("The line has no released instructions.", code: "no_version")
    started = Unit(line, version.plan, number)
    state.units.insert(new.serial, started)
    check_not_overfull(state, line)
    Created(UnitView(new.serial, started)).respond()
  })
}

data UnitList is Json { units: List<UnitSummary> }

fn list(_: SignedIn<Text>, request: Request, line: Str) -> UnitList {
  database.read(request, state => {
    _ = error.found(state.lines.get(line))
    units = state.units
      .all_with_key(it => it.on_line, line)
      .map(row => UnitSummary(row.key(), row.value()))
    UnitList { units }
  })
}

fn show(_: SignedIn<Text>, request: Request, serial: Str) -> UnitView {
  database.read(request, state => UnitView(serial, error.found(state.units.get(serial))))
}

data Scan is Json { station: Station }

fn scan(caller: SignedIn<Text>, request: Request, serial: Str, scanned: Scan) -> Response {
  // A stored reply could list work that has been done since, so a scan is never replayed.
  database.write(request, rules.caller(caller).ignore_idempotency_key(), (state, tx) => {
    access.permit(tx, :build)
    http.json_of(200, scan_unit(edit state, serial, scanned.station))
  })
}

fn scan_unit(edit state: State, serial: Str, station: Station) -> WorkView {
  // An operator is shown the work of the unit as it's saved, at the station that they scanned.
  claim if succeeds {
    state.units.row(serial) is some(saved)
      and saved.reached == station
      and result.shows(state, serial, saved)
  }

  // They can record the first thing that they're shown, unless it waits for a debt.
  claim if succeeds and (old state).is_valid() {
    state.units.row(serial) is some(saved)
      and state.versions.row((saved.line, saved.version)) is some(version)
      and result.first_waits_only_for_debt(saved, version.plan)
  }

  arrived = state.change_unit(serial, (it, _) => it.scan(station))
  WorkView(state, serial, arrived)
}

fn record_step(caller: SignedIn<Text>, request: Request, serial: Str, number: Int) -> Response {
  database.write(request, caller, (state, tx) => {
    access.permit(tx, :build)
    _ = state.change_unit(serial, (it, plan) => it.record_step(plan, number, Stamp(tx)))
    http.empty(204)
  })
}

type Reason = Text
  where not it.is_blank() and it.size <= 200, "must have 1 to 200 bytes, and not be blank"

// What a supervisor sends to order a rework or to waive a debt.
data Decision is Json { operation: Name, reason: Reason }
data Numbered is Json { number: Int }

fn order_rework(caller: SignedIn<Text>, request: Request, serial: Str, new: Decision) -> Response {
  database.write(request, caller, (state, tx) => {
    access.permit(tx, :rework)
    changed = reworks.order_on_unit(edit state, serial, new.operation, new.reason, Stamp(tx))
    check_not_overfull(state, changed.line)  // Rework puts a finished unit back on its line.
    Created(Numbered { number: changed.reworks.size }).respond()
  })
}

fn record_rework(caller: SignedIn<Text>, request: Request, serial: Str, number: Int) -> Response {
  database.write(request, caller, (state, tx) => {
    access.permit(tx, :build)
    _ = state.change_unit(serial, (it, plan) => it.record_rework(plan, number, Stamp(tx)))
    http.empty(204)
  })
}

fn cancel_rework(caller: SignedIn<Text>, request: Request, serial: Str, number: Int) -> Response {
  database.write(request, caller, (state, tx) => {
    access.permit(tx, :cancel)
    reworks.cancel_on_unit(edit state, serial, number, Stamp(tx))
    http.empty(204)
  })
}

fn waive(caller: SignedIn<Text>, request: Request, serial: Str, new: Decision) -> Response {
  database.write(request, caller, (state, tx) => {
    access.permit(tx, :waive)
    changed = state.change_unit(serial, (it, _) => it.waive(new.operation, new.reason, Stamp(tx)))
    Created(Numbered { number: changed.waivers.size }).respond()
  })
}

fn scrap(caller: SignedIn<Text>, request: Request, serial: Str) -> Response {
  database.write(request, caller, (state, tx) => {
    access.permit(tx, :scrap)
    _ = state.change_unit(serial, (it, _) => it.scrap(Stamp(tx)))
    http.empty(204)
  })
}
