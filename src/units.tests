import tasks
import server/scenarios
import ./chain_line { chain, torque_fix }
import ./samples { pump, pump_with_early_screw }
import ./scenes {
  add_line, build, done_by, draft_and_release, line_with, open_line, outcome, record, rework,
  scan_at, scrap_unit, shown, start_unit, unit_record, units_on_line, with_server,
}

test "a unit is built by scanning it at each station" with scenarios {
  with_server(() => {
    crew = open_line()
    expect start_unit(crew, "P1").text_at("error") == "no_version"
    _ = draft_and_release(crew, 0, pump())
    expect start_unit(crew, "P1").status() == 201
    expect build(crew, "P1", 1, 6) == ["base@1", "motor@3", "screw@5", "cover@6"]

    built = unit_record(done_by(crew, crew.engineer), "P1")
    expect built.json_at("is_finished") == "true"
    expect built.text_at("steps.3.done.by") == "day-operator"
    expect start_unit(crew, "P1").text_at("error") == "taken"
  })
}

test "a scan shows only the work that's left, and only at the right station" with scenarios {
  with_server(() => {
    var crew = line_with(pump(), [("P1", 0)])
    expect scan_at(crew, "P2", 1).status() == 404
    expect scan_at(crew, "P1", 2).text_at("error") == "wrong_station"

    crew.operator = crew.operator.with_header("idempotency-key", "same")
    expect scan_at(crew, "P1", 1).text_at("steps.0.instruction") == "Fit the base at station 1."
    expect scan_at(crew, "P1", 2).text_at("error") == "work_left"
    expect record(done_by(crew, crew.supervisor), "P1", "steps", 1) == "204"
    expect scan_at(crew, "P1", 1).int_at("steps.size") == 0
  })
}

test "when two people record the same step, only one succeeds" with scenarios {
  with_server(() => {
    crew = line_with(pump(), [("P1", 0)])
    _ = scan_at(crew, "P1", 1)
    people = [crew.operator, crew.supervisor]
    outcomes = simulate(only: [], () => {
      tasks.map_index(2, i => record(done_by(crew, people[i]), "P1", "steps", 1))
    })

    expect outcomes.sorted() == ["204", "409 already_recorded"]
  })
}

test "a scrapped unit keeps its record, and takes no more part in anything" with scenarios {
  with_server(() => {
    crew = line_with(pump(), [("P1", 0)])
    _ = scan_at(crew, "P1", 1)
    expect scrap_unit(done_by(crew, crew.operator), "P1") == "403 not_allowed"
    expect scrap_unit(crew, "P1") == "204"

    expect scan_at(crew, "P1", 1).text_at("error") == "scrapped"
    expect record(crew, "P1", "steps", 1) == "409 scrapped"
    expect not draft_and_release(crew, 1, pump_with_early_screw([])).body.contains("P1")
    expect unit_record(crew, "P1").text_at("scrapped.by") == "day-supervisor"
  })
}

test "a finished unit can be scrapped, once, and still shows that it was finished" with scenarios {
  with_server(() => {
    crew = line_with(chain(), [("A", 4)])
    expect scrap_unit(crew, "A") == "204"
    expect shown(crew, "A", "is_finished") == "true"
    expect outcome(rework(crew, "A", "screw")) == "409 scrapped"
    expect scrap_unit(crew, "A") == "409 scrapped"
  })
}

test "a full line takes no new unit and no finished one back, until a unit leaves" with scenarios {
  set_time_limit(120s)
  with_server(() => {
    crew = line_with(pump(), [("finished", 6)])
    for number in 1..=500 { expect start_unit(crew, "P{number}").status() == 201 }

    expect start_unit(crew, "P501").text_at("error") == "line_full"
    expect rework(crew, "finished", "base").text_at("error") == "line_full"
    expect shown(crew, "finished", "reworks") == "[]"
    expect units_on_line(crew).size == 500

    // A unit that's already on the line takes no more room.
    _ = build(crew, "P1", 1, 1)
    expect rework(crew, "P1", "base").status() == 201

    _ = scrap_unit(crew, "P2")
    statuses = simulate(only: [], () => {
      tasks.all(
        () => rework(crew, "finished", "base").status(),
        () => start_unit(crew, "P501").status(),
      )
    })

    expect statuses == (201, 409) or statuses == (409, 201)
  })
}

test "a serial number is never used again, on any line" with scenarios {
  with_server(() => {
    crew = line_with(pump(), [("P1", 0)])
    _ = scrap_unit(crew, "P1")

    fans = add_line(crew, "fans")
    _ = draft_and_release(fans, 0, pump())
    expect start_unit(crew, "P1").text_at("error") == "taken"
    expect start_unit(fans, "P1").text_at("error") == "taken"
    expect start_unit(fans, "p1").status() == 201
  })
}

test "a line lists its unfinished units, and what each owes" with scenarios {
  with_server(() => {
    crew = line_with(chain(), [("C", 3), ("A", 1), ("B", 2), ("D", 4)])
    _ = torque_fix(crew)
    expect units_on_line(crew) == ["A", "B", "C"]
    expect crew.engineer.get("/lines/pumps/units").json_at("units.2")
      == `{"serial":"C","station":3,"version":2,"owes":["screw"]}`
    expect crew.engineer.get("/lines/fans/units").status() == 404
  })
}
