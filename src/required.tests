// A required fix reaches every unit on the line, or holds it.
import tasks
import server/scenarios { Reply, kill, start }
import ./chain_line { chain, seal_fix, sealed, torque_fix }
import ./samples { operation }
import ./scenes {
  done_by, draft_and_release, draft_path, hire_crew, line_with, outcome, owing, preview_draft,
  record, release_draft, rework, rows, scan_at, scrap_unit, shown, start_unit, unit_record,
  units_needing, units_on_line, waive, with_server,
}

test "a unit whose screw is under its cover is held until a supervisor has it reworked"
    with scenarios {
  with_server(() => {
    crew = line_with(chain(), [("C", 3)])
    expect owing(torque_fix(crew), "held") == ["C [screw]"]
    expect outcome(scan_at(crew, "C", 4)) == "409 held"
    kill()
    start([])
    expect outcome(scan_at(crew, "C", 4)) == "409 held"
    expect outcome(scan_at(crew, "C", 2)) == "409 wrong_station"
    here = scan_at(crew, "C", 3)
    expect (here.status(), here.json_at("owes")) == (200, `["screw"]`)

    expect rework(crew, "C", "screw").status() == 201
    expect shown(crew, "C", "owes") == "[]"
    expect outcome(scan_at(crew, "C", 4)) == "409 work_left"
    expect record(crew, "C", "reworks", 1) == "204"
    expect outcome(scan_at(crew, "C", 4)) == "200"
  })
}

test "a unit that missed a seal owes it until a version catches it up or drops it" with scenarios {
  is_dropped = each(false, true)
  with_server(() => {
    crew = line_with(chain(), [("A", 1), ("B", 2)])
    fix = seal_fix(crew)
    expect rows(fix, "catches_up", ["serial"]) == ["A"] and shown(crew, "A", "owes") == "[]"
    expect rows(fix, "stays", ["serial"]) == ["B"] and owing(fix, "held") == ["B [seal]"]

    next = draft_and_release(crew, 2, if is_dropped { chain() } else { sealed([2, 3]) })
    expect rows(next, if is_dropped { "switches" } else { "catches_up" }, ["serial"]) == ["A", "B"]
    expect shown(crew, "B", "owes") == "[]" and owing(next, "held").is_empty()
    expect rows(scan_at(crew, "B", 3), "steps", ["operation"]).has("seal") == not is_dropped
  })
}

test "a debt outlasts a version without the operation, if the unit can't switch to it"
    with scenarios {
  with_server(() => {
    crew = line_with(chain(), [("B", 2)])
    _ = seal_fix(crew)
    next = draft_and_release(crew, 2, [operation("base", 1)])
    expect rows(next, "stays", ["serial"]) == ["B"] and owing(next, "held") == ["B [seal]"]
  })
}

test "a unit that stays owes even what's ahead, which no rework can pay" with scenarios {
  with_server(() => {
    crew = line_with(chain(), [("B", 2)])
    _ = draft_and_release(crew, 1, sealed([]), ["test", "screw"])
    expect rework(crew, "B", "screw").status() == 201
    expect record(crew, "B", "reworks", 1) == "204"
    expect outcome(rework(crew, "B", "test")) == "409 not_done"
    expect shown(crew, "B", "owes") == `["test"]`
    expect outcome(scan_at(crew, "B", 3)) == "409 held"
  })
}

test "rework has to be in the wording of the latest version that required it" with scenarios {
  with_server(() => {
    crew = line_with(chain(), [("C", 3)])
    _ = torque_fix(crew)
    expect owing(draft_and_release(crew, 2, sealed([]), ["screw"]), "held") == ["C [screw]"]
    _ = rework(crew, "C", "screw")
    expect rows(scan_at(crew, "C", 3), "reworks", ["version"]) == ["3"]
    expect (shown(crew, "C", "version"), shown(crew, "C", "owes")) == ("2", "[]")
  })
}

test "a unit that was finished, or starts later, owes nothing" with scenarios {
  with_server(() => {
    crew = line_with(chain(), [("D", 4)])
    _ = seal_fix(crew)
    _ = start_unit(crew, "E")
    _ = rework(crew, "D", "test")
    expect owing(draft_and_release(crew, 2, sealed([2])), "held").is_empty()
    expect record(crew, "D", "reworks", 1) == "204"
    expect shown(crew, "D", "is_finished") == "true" and shown(crew, "E", "owes") == "[]"
  })
}

test "a unit that's scanned as a fix is released is held, wherever that finds it" with scenarios {
  with_server(() => {
    crew = line_with(chain(), [("C", 3)])
    path = draft_path(crew, 1, chain(["screw"]), ["screw"])
    (fix, scanned) = simulate(only: [], () => {
      tasks.all(() => release_draft(crew, path), () => scan_at(crew, "C", 4))
    })

    found_at = fix.int_at("switches.0.station")
    expect outcome(scanned) == if found_at == 4 { "200" } else { "409 held" }
    expect (shown(crew, "C", "station"), shown(crew, "C", "owes")) == ("{found_at}", `["screw"]`)
  })
}

test "a held unit isn't finished until a supervisor waives what it owes" with scenarios {
  with_server(() => {
    crew = line_with(chain(), [("A", 3)])
    _ = scan_at(crew, "A", 4)
    expect owing(seal_fix(crew), "held") == ["A [seal]"]
    expect record(crew, "A", "steps", 4) == "204"
    expect shown(crew, "A", "is_finished") == "false"
    expect units_needing(crew, 1) == 1
    expect units_on_line(crew) == ["A"]

    expect waive(done_by(crew, crew.operator), "A", "seal").status() == 403
    expect outcome(waive(crew, "A", "screw")) == "409 not_owed"
    waived = waive(crew, "A", "seal")
    expect (waived.status(), waived.body) == (201, `{"number":1}`)
    for _ in 0..2 {
      unit = unit_record(crew, "A")
      expect unit.json_at("is_finished") == "true" and units_on_line(crew).is_empty()
      expect rows(unit, "waivers", ["number", "operation", "reason", "waived.by"])
        == ["1 seal Checked day-supervisor"]
      expect unit.is_time_near("waivers.0.waived.at", 0s)
      kill()
      start([])
    }
  })
}

test "a waiver lasts until the operation is required again, and a scrapped unit gets none"
    with scenarios {
  with_server(() => {
    crew = line_with(chain(), [("A", 3)])
    _ = torque_fix(crew)
    expect waive(crew, "A", "screw").status() == 201
    expect owing(draft_and_release(crew, 2, chain(["screw"])), "held").is_empty()
    expect owing(draft_and_release(crew, 3, chain(["screw"]), ["screw"]), "held") == ["A [screw]"]

    _ = scrap_unit(crew, "A")
    expect owing(draft_and_release(crew, 4, sealed([]), ["seal"]), "held").is_empty()
    expect shown(crew, "A", "owes") == `["screw"]` and units_on_line(crew).is_empty()
    expect outcome(waive(crew, "A", each("screw", "nut"))) == "409 scrapped"
  })
}

test "a waiver needs a reason, ends one debt, and isn't repeated by a retry" with scenarios {
  with_server(() => {
    var crew = line_with(chain(), [("A", 4), ("B", 3)])
    _ = draft_and_release(crew, 1, chain(), ["screw", "base"])
    for reason in ["", " ", "x".repeat(201)] {
      expect waive(crew, "B", "base", reason).status() == 400
    }

    expect waive(crew, "C", "screw").status() == 404
    expect outcome(waive(crew, "A", "screw")) == "409 not_owed"
    expect waive(crew, "B", "screw").int_at("number") == 1
    expect outcome(scan_at(crew, "B", 4)) == "409 held"

    crew.supervisor = crew.supervisor.with_header("idempotency-key", "once")
    for _ in 0..2 { expect waive(crew, "B", "base").int_at("number") == 2 }
    expect outcome(scan_at(crew, "B", 4)) == "200"
  })
}

test "when two supervisors waive the same debt, one waiver is kept" with scenarios {
  with_server(() => {
    crews = [line_with(chain(), [("C", 3)]), hire_crew("night")]
    _ = torque_fix(crews[0])
    outcomes =
      simulate(only: [], () => tasks.map_index(2, i => outcome(waive(crews[i], "C", "screw"))))

    expect outcomes.sorted() == ["201", "409 not_owed"]
    expect rows(unit_record(crews[0], "C"), "waivers", ["waived.by"])
      == [if outcomes[0] == "201" { "day-supervisor" } else { "night-supervisor" }]
  })
}

test "a torque fix reworks a screw that's in the open, and holds one that's covered"
    with scenarios {
  with_server(() => {
    crew = line_with(chain(), [("C", 3), ("A", 1), ("B", 2), ("D", 4)])
    path = draft_path(crew, 1, chain(["screw"]), ["screw"])
    preview = preview_draft(done_by(crew, crew.operator), path)
    expect rows(preview, "switches", ["serial"]) == ["A", "B", "C"]
    expect preview.json_at("reworked") == `[{"serial":"B","operations":["screw"]}]`
    expect preview.json_at("held") == `[{"serial":"C","operations":["screw"]}]`
    expect shown(crew, "B", "reworks") == "[]" and shown(crew, "C", "owes") == "[]"

    expect release_draft(crew, path).body == preview.body
    scanned = scan_at(crew, "B", 2)
    expect rows(scanned, "reworks", ["number", "version", "reason", "instruction"])
      == ["1 2 required Fit the screw with care."]
    expect scanned.json_at("owes") == "[]"
    expect shown(crew, "B", "reworks.0.ordered.by") == `"day-supervisor"`
    expect shown(crew, "D", "is_finished") == "true"
  })
}

test "a screw that was under way is held, and reworked by the next release" with scenarios {
  with_server(() => {
    crew = line_with(chain(), [("A", 1)])
    _ = scan_at(crew, "A", 2)
    fix = torque_fix(crew)
    expect owing(fix, "held") == ["A [screw]"] and owing(fix, "reworked").is_empty()
    expect rows(scan_at(crew, "A", 2), "steps", ["number", "version"]) == ["2 1"]
    expect outcome(scan_at(crew, "A", 3)) == "409 work_left"
    expect record(crew, "A", "steps", 2) == "204"
    expect outcome(scan_at(crew, "A", 3)) == "409 held"

    next = draft_and_release(crew, 2, chain(["screw"]))
    expect owing(next, "reworked") == ["A [screw]"] and owing(next, "held").is_empty()
    expect rows(scan_at(crew, "A", 2), "reworks", ["operation", "version"]) == ["screw 3"]
  })
}

test "a release reworks all that a unit owes, in the order it was built, or none" with scenarios {
  with_server(() => {
    crew = line_with(chain(), [("A", 3), ("B", 3)])
    _ = scan_at(crew, "B", 4)
    fix = draft_and_release(crew, 1, chain(["screw", "cover"]), ["cover", "screw"])
    expect owing(fix, "reworked") == ["A [cover,screw]"]
    expect rows(unit_record(crew, "A"), "reworks", ["number", "operation"])
      == ["1 screw", "2 cover"]
    expect owing(fix, "held") == ["B [cover,screw]"] and shown(crew, "B", "reworks") == "[]"
  })
}

test "a release reworks a unit that catches up, and not one that stays" with scenarios {
  can_catch_up = each(true, false)
  with_server(() => {
    crew = line_with(chain(), [("B", 2)])
    fix = draft_and_release(crew, 1, sealed(if can_catch_up { [3] } else { [] }), ["screw"])
    expect owing(fix, if can_catch_up { "reworked" } else { "held" }) == ["B [screw]"]
    expect shown(crew, "B", "reworks.size") == if can_catch_up { "1" } else { "0" }
  })
}

test "an open rework in the old wording doesn't pay, and stops a release from ordering any"
    with scenarios {
  with_server(() => {
    crew = line_with(chain(), [("B", 2)])
    _ = rework(crew, "B", "screw")
    expect owing(draft_and_release(crew, 1, chain(), ["base", "screw"]), "held")
      == ["B [base,screw]"]
    expect record(crew, "B", "reworks", 1) == "409 held"
    _ = waive(crew, "B", "base")
    expect record(crew, "B", "reworks", 1) == "204"
    expect outcome(scan_at(crew, "B", 3)) == "409 held"
  })
}

test "a line lists its unfinished units, and what each owes" with scenarios {
  with_server(() => {
    crew = line_with(chain(), [("C", 3), ("A", 1), ("B", 2), ("D", 4)])
    _ = torque_fix(crew)
    expect units_on_line(crew) == ["A", "B", "C"]
    expect crew.engineer.get("/lines/pumps/units").json_at("units.2")
      == `{"serial":"C","station":3,"version":2,"owes":["screw"]}`
    expect crew.engineer.get("/lines/fans/units").status() == 404
  })
}
