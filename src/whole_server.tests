// Tests that cut across the routes: roles, failures and long random runs.
import json { Json }
import random
import tasks
import server/access_test { Customer }
import server/request_search
import server/scenarios
import ./plan { Operation }
import ./samples { pump, pump_with_early_screw, random_operations }
import ./scenes {
  Crew, add_line, build, cancel, done_by, draft_and_release, draft_path, hire, hire_crew, line_with,
  logged_in, open_line, record, release_draft, rework, scan_at, start_unit, unit_record,
  units_needing, waive, with_server,
}
import ./unit_views { UnitView, WorkView }

// Gives a shift its own line and unit, both named after it, and sends each route a request that
// works.
fn set_up_shift(name: Str) -> Customer {
  crew = add_line(hire_crew(name), name)
  Crew { engineer, supervisor, operator, .. } = crew
  admin = logged_in("admin")
  _ = hire(admin, "{name}-leaver", :operator)
  _ = admin.delete("/people/{name}-leaver")
  required: List<Text> = ["base", "motor"]
  _ = draft_and_release(crew, 0, pump(), required)
  _ = units_needing(crew, 1)
  _ = start_unit(crew, name)
  _ = build(crew, name, 1, 1)
  _ = rework(crew, name, "base", "Loose")
  _ = record(crew, name, "reworks", 1)
  _ = rework(crew, name, "base", "A mistake")
  _ = cancel(crew, name, 2)

  // The unit is held, since this release finds its motor under way.
  for station in 2..=3 { _ = scan_at(crew, name, station) }
  _ = draft_and_release(crew, 1, pump(), required)
  _ = waive(crew, name, "motor")
  _ = draft_path(crew, 2, pump(), required)

  operators_may = "/login /logout /lines/:line/units /units/:serial/scan"
    + " /units/:serial/steps/:number/done /units/:serial/reworks/:number/done"
  supervisors_may = "/login /logout /lines/:line/units /lines/:line/drafts/:id/release /units/*"
  engineers_may = "/login /logout /lines /lines/:line/drafts /lines/:line/drafts/:id"
  Customer {
    people: [admin, supervisor, engineer, operator],
    refused: [
      (operator, "POST PUT DELETE /* except {operators_may}"),
      (supervisor, "POST PUT DELETE /* except {supervisors_may}"),
      (engineer, "POST PUT DELETE /* except {engineers_may}"),
      (admin, "POST PUT DELETE /* except /login /logout /people/*"),
      (operator, "GET /people"),
      (supervisor, "GET /people"),
      (engineer, "GET /people"),
    ],
  }
}

// Everyone works in the same factory, so all of its data is shared among those who are signed in.
test "each route refuses strangers, and the roles that it isn't for" with scenarios {
  set_time_limit(5m)
  access_test.run(with_server, set_up_shift, [:shared("/*")])
}

test "no sequence of requests breaks a rule" (seed: request_search.Seed) with scenarios {
  request_search.run(with_server, seed, set_up_shift)
}

test "whatever fails, a release is all or nothing and recorded work is kept" with scenarios {
  with_server(() => {
    crew = line_with(pump(), [("P1", 2), ("P2", 2)])
    _ = scan_at(crew, "P1", 3)
    path = draft_path(crew, 1, pump_with_early_screw([4]))
    retrying = done_by(crew, crew.supervisor.with_header("idempotency-key", "release"))

    // `record` won't do here, since a request may get no reply at all.
    (released, recorded) = simulate(
      () => tasks.all(
        () => release_draft(retrying, path),
        () => crew.operator.post("/units/P1/steps/2/done", ""),
      )
    )

    version = crew.operator.get("/lines").int_at("items.0.version")
    units = ["P1", "P2"].map(serial => record_of(crew, serial))
    expect units.all(unit => unit.version == version)
    if released.end is :status(201) { expect version == 2 }
    if recorded.end is :status(204) { expect units[0].steps[1].done is not none }

    expect release_draft(retrying, path).int_at("version") == 2
    expect build(crew, "P2", 3, 6) == ["motor@3", "screw@4", "cover@6"]
  })
}

fn record_of(crew: Crew, serial: Str) -> UnitView {
  json.decode<UnitView>(unit_record(crew, serial).body)
}

// A physical unit. Its operator does all that a scan says at once, and records it later.
data Workpiece {
  serial: Text,
  station: Int = 0,
  fitted: List<Text> = [],
  unrecorded: List<Int> = [],
}

fn Workpiece.is_built(self) -> Bool { @station == 6 and @unrecorded.is_empty() }

fn Workpiece.advance(edit self, crew: Crew, versions: [List<Operation>]) {
  if not @unrecorded.is_empty() {
    number = @unrecorded.remove(0)
    expect record(crew, @serial, "steps", number) == "204"
    return
  }

  @station += 1
  for step in json.decode<WorkView>(scan_at(crew, @serial, @station).body).steps {
    expect versions[step.version - 1].any(it => {
      can_do = if step.is_catch_up { it.catch_up_at.has(@station) } else { it.station == @station }
      it.id == step.operation and it.instruction == step.instruction and can_do
    })

    @fitted.push(step.operation)
    @unrecorded.push(step.number)
  }
}

test "through many random releases, each unit is built just as its last version says"
    with scenarios {
  seed = each(0..12)
  with_server(() => {
    crew = open_line()
    var rng = random.new(u64(seed)), versions = List<List<Operation>>(), pieces = List<Workpiece>()
    for round in 0..10 {
      versions.push(random_operations(edit rng))
      _ = draft_and_release(crew, round, versions[round])
      _ = start_unit(crew, "P{round}")
      pieces.push(Workpiece { serial: "P{round}" })
      for edit piece in pieces {
        while not piece.is_built() and rng.below(3) > 0 { piece.advance(crew, versions) }
      }
    }

    for edit piece in pieces {
      while not piece.is_built() { piece.advance(crew, versions) }

      required = versions[record_of(crew, piece.serial).version - 1]
      expect piece.fitted.size == required.size
      for operation in required {
        expect piece.fitted.find(operation.id) is some(at)
          and operation.after.all(id => piece.fitted[..at].has(id))
      }
    }
  })
}
