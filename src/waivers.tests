// A supervisor lets a unit off what it owes.
import tasks
import server/scenarios { kill, start }
import ./chain_line { chain, seal_fix, sealed, torque_fix }
import ./scenes {
  done_by, draft_and_release, hire_crew, line_with, outcome, owing, record, rows, scan_at,
  scrap_unit, shown, unit_record, units_needing, units_on_line, waive, with_server,
}

test "a held unit isn't finished until a supervisor waives what it owes" with scenarios {
  with_server(() => {
    crew = line_with(chain(), [("A", 3)])
    _ = scan_at(crew, "A", 4)
    expect owing(seal_fix(crew), "held") == ["A [seal]"]
    expect record(crew, "A", "steps", 4) == "204"
    expect shown(crew, "A", "is_finished") == "false"
    expect units_needing(crew, 1) == 1
    expect units_on_line(crew) == ["A"]

    expect waive(done_by(crew, crew.operator), "A", "seal").status() == 403
    expect outcome(waive(crew, "A", "screw")) == "409 not_owed"
    waived = waive(crew, "A", "seal")
    expect (waived.status(), waived.body) == (201, `{"number":1}`)
    for _ in 0..2 {
      unit = unit_record(crew, "A")
      expect unit.json_at("is_finished") == "true" and units_on_line(crew).is_empty()
      expect rows(unit, "waivers", ["number", "operation", "reason", "waived.by"])
        == ["1 seal Checked day-supervisor"]
      expect unit.is_time_near("waivers.0.waived.at", 0s)
      kill()
      start([])
    }
  })
}

test "a waiver lasts until the operation is required again, and a scrapped unit gets none"
    with scenarios {
  with_server(() => {
    crew = line_with(chain(), [("A", 3)])
    _ = torque_fix(crew)
    expect waive(crew, "A", "screw").status() == 201
    expect owing(draft_and_release(crew, 2, chain(["screw"])), "held").is_empty()
    expect owing(draft_and_release(crew, 3, chain(["screw"]), ["screw"]), "held") == ["A [screw]"]

    _ = scrap_unit(crew, "A")
    expect owing(draft_and_release(crew, 4, sealed([]), ["seal"]), "held").is_empty()
    expect shown(crew, "A", "owes") == `["screw"]` and units_on_line(crew).is_empty()
    expect outcome(waive(crew, "A", each("screw", "nut"))) == "409 scrapped"
  })
}

test "a waiver needs a reason, ends one debt, and isn't repeated by a retry" with scenarios {
  with_server(() => {
    var crew = line_with(chain(), [("A", 4), ("B", 3)])
    _ = draft_and_release(crew, 1, chain(), ["screw", "base"])
    for reason in ["", " ", "x".repeat(201)] {
      expect waive(crew, "B", "base", reason).status() == 400
    }

    expect waive(crew, "C", "screw").status() == 404
    expect outcome(waive(crew, "A", "screw")) == "409 not_owed"
    expect waive(crew, "B", "screw").int_at("number") == 1
    expect outcome(scan_at(crew, "B", 4)) == "409 held"

    crew.supervisor = crew.supervisor.with_header("idempotency-key", "once")
    for _ in 0..2 { expect waive(crew, "B", "base").int_at("number") == 2 }
    expect outcome(scan_at(crew, "B", 4)) == "200"
  })
}

test "when two supervisors waive the same debt, one waiver is kept" with scenarios {
  with_server(() => {
    crews = [line_with(chain(), [("C", 3)]), hire_crew("night")]
    _ = torque_fix(crews[0])
    outcomes =
      simulate(only: [], () => tasks.map_index(2, i => outcome(waive(crews[i], "C", "screw"))))

    expect outcomes.sorted() == ["201", "409 not_owed"]
    expect rows(unit_record(crews[0], "C"), "waivers", ["waived.by"])
      == [if outcomes[0] == "201" { "day-supervisor" } else { "night-supervisor" }]
  })
}
