import tasks
import server/scenarios
import ./names { Station }
import ./samples { pump, pump_with_early_screw }
import ./scenes {
  Crew, build, done_by, draft_and_release, draft_path, hire, hire_crew, line_with, logged_in,
  open_line, outcome, post_draft, preview_draft, record, release_draft, rework, scan_at, scrap_unit,
  shown, start_unit, units_needing, with_server,
}

test "an old version can still be read after a new one is released" with scenarios {
  with_server(() => {
    crew = open_line()
    expect draft_and_release(crew, 0, pump()).int_at("version") == 1
    expect draft_and_release(crew, 1, pump_with_early_screw([5])).int_at("version") == 2

    first = crew.operator.get("/lines/pumps/versions/1")
    expect first.json_at("operations") == json.encode(pump())
    expect first.text_at("released.by") == "day-supervisor"
    expect crew.operator.get("/lines/pumps/versions/3").status() == 404
    expect crew.operator.get("/lines").int_at("items.0.version") == 2

    newest = crew.operator.get("/lines/pumps/versions?limit=1")
    older = crew.operator.get("/lines/pumps/versions?from=" + newest.text_at("next"))
    expect newest.int_at("items.0.version") == 2 and older.int_at("items.0.version") == 1
  })
}

test "a version keeps its draft's note, and says who drafted and released it, and when"
    with scenarios {
  with_server(() => {
    crew = open_line()
    body = json.object().put("based_on", 0).put("note", "First").put("operations", pump()).finish()
    draft = crew.engineer.post("/lines/pumps/drafts", body)
    scenarios.wait(2h)
    _ = release_draft(crew, "/lines/pumps/drafts/" + draft.text_at("id"))

    version = crew.operator.get("/lines/pumps/versions/1")
    expect version.text_at("note") == "First"
    expect version.text_at("drafted.by") == "day-engineer"
    expect version.text_at("released.by") == "day-supervisor"
    expect version.is_time_near("drafted.at", -2h) and version.is_time_near("released.at", 0s)
  })
}

test "an engineer can't release their own draft, and nobody can release it twice" with scenarios {
  with_server(() => {
    crew = open_line()
    path = draft_path(crew, 0, pump())
    expect release_draft(done_by(crew, crew.engineer), path).status() == 403
    expect release_draft(crew, path).status() == 201
    expect release_draft(crew, path).status() == 404
  })
}

test "an engineer who is made a supervisor needs another to release their draft" with scenarios {
  spelling = each("eve", "EVE")
  with_server(() => {
    var crew = open_line(stations: 3)
    operations = [samples.operation("screw", 1)]
    _ = draft_and_release(crew, 0, operations)
    _ = start_unit(crew, "P1")
    crew.engineer = hire(logged_in("admin"), "eve", :engineer)
    path = draft_path(crew, 1, operations)
    scenarios.start([])

    eve = hire(logged_in("admin"), spelling, :supervisor)
    expect preview_draft(done_by(crew, eve), path).status() == 200
    expect outcome(release_draft(done_by(crew, eve), path)) == "403 own_draft"
    expect eve.get("/lines/pumps/drafts").int_at("drafts.size") == 1
    expect eve.get("/lines").int_at("items.0.version") == 1
    expect shown(crew, "P1", "version") == "1"

    expect release_draft(crew, path).status() == 201
  })
}

test "a release's other refusals come before the one for its author" with scenarios {
  with_server(() => {
    crew = open_line()
    path = draft_path(crew, 0, pump())
    expect release_draft(done_by(crew, crew.engineer), path).text_at("error") == "not_allowed"

    // They can release what someone else wrote, which leaves their own draft stale.
    others = draft_path(hire_crew("night"), 0, pump())
    promoted = done_by(crew, hire(logged_in("admin"), "day-engineer", :supervisor))
    expect release_draft(promoted, others).status() == 201
    expect release_draft(promoted, path).text_at("error") == "stale_draft"
  })
}

test "of two revisions of the same version, only one is released" with scenarios {
  with_server(() => {
    crew = open_line()
    paths = [draft_path(crew, 0, pump()), draft_path(crew, 0, pump_with_early_screw([]))]
    statuses = simulate(only: [], () => {
      tasks.map_index(2, i => release_draft(crew, paths[i]).status())
    })

    expect statuses.has(201) and statuses.has(409)
    for based_on in [-1, 0, 2] {
      expect post_draft(crew, based_on, pump()).text_at("error") == "stale_draft"
    }
  })
}

// Releases `pump`, and starts the units P0 to P6, each built as far as the station in its name.
fn busy_line() -> Crew {
  line_with(pump(), [("P0", 0), ("P1", 1), ("P2", 2), ("P3", 3), ("P4", 4), ("P5", 5), ("P6", 6)])
}

test "units between the screw's new station and its old one catch up" with scenarios {
  with_server(() => {
    crew = busy_line()
    path = draft_path(crew, 1, pump_with_early_screw([5]))
    previewed = preview_draft(crew, path)
    expect shown(crew, "P1", "version") == "1"
    expect release_draft(crew, path).body == previewed.body

    impact = json.decode<Impact>(previewed.body)
    expect impact.switches.map(it => copy it.serial) == ["P0", "P1", "P5"]
    expect impact.catches_up.map(it => copy it.serial) == ["P2", "P3", "P4"]
    expect impact.catches_up[0].catch_ups == [CatchUp { operation: "screw", station: 5 }]
    expect impact.stays.is_empty()

    expect scan_at(crew, "P4", 5).json_at("steps.0.is_catch_up") == "true"
    expect build(crew, "P1", 2, 6) == ["screw@2", "motor@3", "cover@6"]
    expect build(crew, "P2", 3, 6) == ["motor@3", "screw@5", "cover@6"]
    expect build(crew, "P5", 6, 6) == ["cover@6"]
    expect shown(crew, "P6", "version") == "1"
    expect start_unit(crew, "P7").int_at("version") == 2
  })
}

test "with no catch-up station, those units finish under the old version" with scenarios {
  with_server(() => {
    crew = busy_line()
    impact = json.decode<Impact>(draft_and_release(crew, 1, pump_with_early_screw([])).body)
    expect impact.stays.map(it => copy it.serial) == ["P2", "P3", "P4"]
    expect impact.stays[0].obstacle == Obstacle { reason: :no_catch_up, operation: "screw" }

    // They're looked at again for each release.
    expect draft_and_release(crew, 2, pump_with_early_screw([4])).text_at("stays.0.serial") == "P4"
    expect build(crew, "P3", 4, 6) == ["screw@4", "cover@6"]

    scanned = scan_at(crew, "P4", 5)
    expect scanned.int_at("steps.0.version") == 1
    expect scanned.text_at("steps.0.instruction") == "Fit the screw at station 5."
  })
}

test "an operator who is partway through a station keeps their instructions" with scenarios {
  with_server(() => {
    crew = busy_line()
    scanned = scan_at(crew, "P4", 5)
    _ = draft_and_release(crew, 1, pump_with_early_screw([6]))

    expect shown(crew, "P4", "version") == "2"
    expect scan_at(crew, "P4", 5).body == scanned.body
    expect build(crew, "P4", 5, 6) == ["screw@5", "cover@6"]
  })
}

test "each unit gets one screw, however a release falls among the scans" with scenarios {
  catch_up_at: List<Station> = if each(true, false) { [5] } else { [] }
  with_server(() => {
    crew = line_with(pump(), [("P0", 0), ("P1", 1), ("P2", 2)])
    path = draft_path(crew, 1, pump_with_early_screw(catch_up_at))
    (released, work) = simulate(
      only: [],
      () => tasks.all(
        () => release_draft(crew, path),
        () => tasks.map_index(3, i => build(crew, "P{i}", i + 1, 6)),
      ),
    )

    expect released.status() == 201
    for done in work { expect done.count(it => it.starts_with("screw")) == 1 }
  })
}

test "an old version is needed until its last unit is done with it" with scenarios {
  with_server(() => {
    crew = busy_line()
    _ = scan_at(crew, "P4", 5)
    _ = draft_and_release(crew, 1, pump_with_early_screw([]))

    // P2 and P3 stay. P4 switches, but is partway through a step in the old wording.
    expect units_needing(crew, 1) == 3
    expect units_needing(crew, 2) == 4

    _ = build(crew, "P4", 5, 5)
    _ = build(crew, "P3", 4, 6)
    expect units_needing(crew, 1) == 1
    _ = scrap_unit(crew, "P2")
    expect units_needing(crew, 1) == 0
  })
}

test "a release goes by where units are now, and not where its preview found them" with scenarios {
  with_server(() => {
    crew = busy_line()
    path = draft_path(crew, 1, pump_with_early_screw([]))
    expect preview_draft(done_by(crew, crew.supervisor), path).text_at("switches.1.serial") == "P1"

    _ = scan_at(crew, "P1", 2)
    expect release_draft(crew, path).text_at("stays.0.serial") == "P1"
    expect build(crew, "P1", 2, 6) == ["motor@3", "screw@5", "cover@6"]
  })
}

test "a finished unit that's back for rework is treated as any other" with scenarios {
  with_server(() => {
    crew = busy_line()
    _ = rework(crew, "P6", "screw")
    impact = draft_and_release(crew, 1, pump_with_early_screw([5]))
    expect impact.text_at("switches.3.serial") == "P6"
    expect shown(crew, "P6", "version") == "2"

    // Its rework is now all that needs the old version.
    expect scan_at(crew, "P6", 6).text_at("reworks.0.instruction") == "Fit the screw at station 5."
    expect units_needing(crew, 1) == 1
    expect record(crew, "P6", "reworks", 1) == "204"
    expect units_needing(crew, 1) == 0
  })
}
