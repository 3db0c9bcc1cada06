import tasks
import server/scenarios
import ./samples { pump, pump_with_early_screw }
import ./scenes { build, draft_and_release, open_line, scan_at, start_unit, with_server }

test "a unit is built by scanning it at each station" with scenarios {
  with_server(() => {
    crew = open_line()
    expect start_unit(crew, "P1").text_at("error") == "no_version"
    _ = draft_and_release(crew, 0, pump())
    expect start_unit(crew, "P1").status() == 201
    expect build(crew, "P1", 1, 6) == ["base@1", "motor@3", "screw@5", "cover@6"]

    record = crew.engineer.get("/units/P1")
    expect record.json_at("is_finished") == "true"
    expect record.text_at("steps.3.done.by") == "day-operator"
    expect start_unit(crew, "P1").text_at("error") == "taken"
  })
}

test "a scan shows only the work that's left, and only at the right station" with scenarios {
  with_server(() => {
    var crew = open_line()
    _ = draft_and_release(crew, 0, pump())
    _ = start_unit(crew, "P1")
    expect scan_at(crew, "P2", 1).status() == 404
    expect scan_at(crew, "P1", 2).text_at("error") == "wrong_station"

    crew.operator = crew.operator.with_header("idempotency-key", "same")
    expect scan_at(crew, "P1", 1).text_at("steps.0.instruction") == "Fit the base at station 1."
    expect scan_at(crew, "P1", 2).text_at("error") == "work_left"
    expect crew.supervisor.post("/units/P1/steps/1/done", "").status() == 204
    expect scan_at(crew, "P1", 1).int_at("steps.size") == 0
  })
}

test "when two people record the same step, only one succeeds" with scenarios {
  with_server(() => {
    crew = open_line()
    _ = draft_and_release(crew, 0, pump())
    _ = start_unit(crew, "P1")
    _ = scan_at(crew, "P1", 1)
    people = [crew.operator, crew.supervisor]
    statuses = simulate(only: [], () => {
      tasks.map_index(2, i => people[i].post("/units/P1/steps/1/done", "").status())
    })

    expect statuses.has(204) and statuses.has(409)
  })
}

test "rework holds a unit until it's done, even across a release" with scenarios {
  with_server(() => {
    crew = open_line()
    _ = draft_and_release(crew, 0, pump())
    _ = start_unit(crew, "P1")
    _ = build(crew, "P1", 1, 5)
    order = `{"operation":"screw","reason":"Cross-threaded"}`
    expect crew.operator.post("/units/P1/reworks", order).status() == 403
    expect crew.supervisor.post("/units/P1/reworks", order).int_at("number") == 1
    _ = draft_and_release(crew, 1, pump_with_early_screw([]))

    expect scan_at(crew, "P1", 6).text_at("error") == "work_left"
    expect scan_at(crew, "P1", 5).text_at("reworks.0.instruction") == "Fit the screw at station 5."
    expect crew.operator.post("/units/P1/reworks/1/done", "").status() == 204
    expect scan_at(crew, "P1", 5).int_at("reworks.size") == 0
    expect build(crew, "P1", 6, 6) == ["cover@6"]
    expect crew.operator.get("/units/P1").text_at("reworks.0.ordered.by") == "day-supervisor"
  })
}

test "a scrapped unit keeps its record, and takes no more part in anything" with scenarios {
  with_server(() => {
    crew = open_line()
    _ = draft_and_release(crew, 0, pump())
    _ = start_unit(crew, "P1")
    _ = scan_at(crew, "P1", 1)
    expect crew.operator.post("/units/P1/scrap", "").status() == 403
    expect crew.supervisor.post("/units/P1/scrap", "").status() == 204

    expect scan_at(crew, "P1", 1).text_at("error") == "scrapped"
    expect crew.operator.post("/units/P1/steps/1/done", "").text_at("error") == "scrapped"
    expect not draft_and_release(crew, 1, pump_with_early_screw([])).body.contains("P1")
    expect crew.operator.get("/units/P1").text_at("scrapped.by") == "day-supervisor"
  })
}

test "a full line takes no new unit and no finished one back, until a unit leaves" with scenarios {
  set_time_limit(120s)
  with_server(() => {
    crew = open_line()
    _ = draft_and_release(crew, 0, pump())
    _ = start_unit(crew, "finished")
    _ = build(crew, "finished", 1, 6)
    for number in 1..=500 { expect start_unit(crew, "P{number}").status() == 201 }

    order = `{"operation":"base","reason":"Loose"}`
    expect start_unit(crew, "P501").text_at("error") == "line_full"
    expect crew.supervisor.post("/units/finished/reworks", order).text_at("error") == "line_full"
    expect crew.supervisor.get("/units/finished").int_at("reworks.size") == 0

    expect crew.operator.get("/lines/pumps/units").int_at("units.size") == 500

    // A unit that's already on the line takes no more room.
    _ = build(crew, "P1", 1, 1)
    expect crew.supervisor.post("/units/P1/reworks", order).status() == 201

    _ = crew.supervisor.post("/units/P2/scrap", "")
    statuses = simulate(only: [], () => {
      tasks.all(
        () => crew.supervisor.post("/units/finished/reworks", order).status(),
        () => start_unit(crew, "P501").status(),
      )
    })

    expect statuses == (201, 409) or statuses == (409, 201)
  })
}

test "a serial number is never used again, on any line" with scenarios {
  with_server(() => {
    crew = open_line()
    _ = draft_and_release(crew, 0, pump())
    _ = start_unit(crew, "P1")
    _ = crew.supervisor.post("/units/P1/scrap", "")

    _ = crew.engineer.post("/lines", `{"name":"fans","stations":6}`)
    body = json.object().put("based_on", 0).put("operations", pump()).finish()
    id = crew.engineer.post("/lines/fans/drafts", body).text_at("id")
    _ = crew.supervisor.post("/lines/fans/drafts/{id}/release", "")
    expect start_unit(crew, "P1").text_at("error") == "taken"
    expect crew.operator.post("/lines/fans/units", `{"serial":"P1"}`).text_at("error") == "taken"
    expect crew.operator.post("/lines/fans/units", `{"serial":"p1"}`).status() == 201
  })
}

test "a rework needs a reason of up to 200 bytes, and a retry doesn't order another"
    with scenarios {
  with_server(() => {
    crew = open_line()
    _ = draft_and_release(crew, 0, pump())
    _ = start_unit(crew, "P1")
    _ = build(crew, "P1", 1, 1)
    for reason in ["", " ", "x".repeat(201)] {
      order = json.object().put("operation", "base").put("reason", reason).finish()
      expect crew.supervisor.post("/units/P1/reworks", order).status() == 400
    }

    supervisor = crew.supervisor.with_header("idempotency-key", "once")
    order = json.object().put("operation", "base").put("reason", "x".repeat(200)).finish()
    expect supervisor.post("/units/P1/reworks", order).int_at("number") == 1
    expect crew.operator.post("/units/P1/reworks/1/done", "").status() == 204
    expect supervisor.post("/units/P1/reworks", order).int_at("number") == 1

    record = crew.operator.get("/units/P1")
    expect record.int_at("reworks.size") == 1
    expect record.text_at("reworks.0.reason") == "x".repeat(200)
    expect record.text_at("reworks.0.done.by") == "day-operator"
  })
}
