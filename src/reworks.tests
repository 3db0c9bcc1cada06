// A supervisor has an operation done again.
import server/scenarios
import ./samples { pump, pump_with_early_screw }
import ./scenes {
  build, done_by, draft_and_release, line_with, record, rework, rows, scan_at, unit_record,
  with_server,
}

test "rework holds a unit until it's done, even across a release" with scenarios {
  with_server(() => {
    crew = line_with(pump(), [("P1", 5)])
    expect rework(done_by(crew, crew.operator), "P1", "screw").status() == 403
    expect rework(crew, "P1", "screw").int_at("number") == 1
    _ = draft_and_release(crew, 1, pump_with_early_screw([]))

    expect scan_at(crew, "P1", 6).text_at("error") == "work_left"
    expect scan_at(crew, "P1", 5).text_at("reworks.0.instruction") == "Fit the screw at station 5."
    expect record(crew, "P1", "reworks", 1) == "204"
    expect scan_at(crew, "P1", 5).int_at("reworks.size") == 0
    expect build(crew, "P1", 6, 6) == ["cover@6"]
    expect unit_record(crew, "P1").text_at("reworks.0.ordered.by") == "day-supervisor"
  })
}

test "a rework needs a reason of up to 200 bytes, and a retry doesn't order another"
    with scenarios {
  with_server(() => {
    crew = line_with(pump(), [("P1", 1)])
    for reason in ["", " ", "x".repeat(201)] {
      expect rework(crew, "P1", "base", reason).status() == 400
    }

    retrying = done_by(crew, crew.supervisor.with_header("idempotency-key", "once"))
    longest = "x".repeat(200)
    expect rework(retrying, "P1", "base", longest).int_at("number") == 1
    expect record(crew, "P1", "reworks", 1) == "204"
    expect rework(retrying, "P1", "base", longest).int_at("number") == 1

    expect rows(unit_record(crew, "P1"), "reworks", ["reason", "done.by"])
      == ["{longest} day-operator"]
  })
}
