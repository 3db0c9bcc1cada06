// A required fix reaches every unit on the line, or holds it.
import tasks
import server/scenarios { Reply, kill, start }
import ./chain_line { chain, seal_fix, sealed, torque_fix }
import ./samples { operation }
import ./scenes {
  done_by, draft_and_release, draft_path, line_with, outcome, owing, preview_draft, record,
  release_draft, rework, rows, scan_at, shown, start_unit, unit_record, waive, with_server,
}

test "a unit whose screw is under its cover is held until a supervisor has it reworked"
    with scenarios {
  with_server(() => {
    crew = line_with(chain(), [("C", 3)])
    expect owing(torque_fix(crew), "held") == ["C [screw]"]
    expect outcome(scan_at(crew, "C", 4)) == "409 held"
    kill()
    start([])
    expect outcome(scan_at(crew, "C", 4)) == "409 held"
    expect outcome(scan_at(crew, "C", 2)) == "409 wrong_station"
    here = scan_at(crew, "C", 3)
    expect (here.status(), here.json_at("owes")) == (200, `["screw"]`)

    expect rework(crew, "C", "screw").status() == 201
    expect shown(crew, "C", "owes") == "[]"
    expect outcome(scan_at(crew, "C", 4)) == "409 work_left"
    expect record(crew, "C", "reworks", 1) == "204"
    expect outcome(scan_at(crew, "C", 4)) == "200"
  })
}

test "a unit that missed a seal owes it until a version catches it up or drops it" with scenarios {
  is_dropped = each(false, true)
  with_server(() => {
    crew = line_with(chain(), [("A", 1), ("B", 2)])
    fix = seal_fix(crew)
    expect rows(fix, "catches_up", ["serial"]) == ["A"] and shown(crew, "A", "owes") == "[]"
    expect rows(fix, "stays", ["serial"]) == ["B"] and owing(fix, "held") == ["B [seal]"]

    next = draft_and_release(crew, 2, if is_dropped { chain() } else { sealed([2, 3]) })
    expect rows(next, if is_dropped { "switches" } else { "catches_up" }, ["serial"]) == ["A", "B"]
    expect shown(crew, "B", "owes") == "[]" and owing(next, "held").is_empty()
    expect rows(scan_at(crew, "B", 3), "steps", ["operation"]).has("seal") == not is_dropped
  })
}

test "a debt outlasts a version without the operation, if the unit can't switch to it"
    with scenarios {
  with_server(() => {
    crew = line_with(chain(), [("B", 2)])
    _ = seal_fix(crew)
    next = draft_and_release(crew, 2, [operation("base", 1)])
    expect rows(next, "stays", ["serial"]) == ["B"] and owing(next, "held") == ["B [seal]"]
  })
}

test "a unit that stays owes even what's ahead, which no rework can pay" with scenarios {
  with_server(() => {
    crew = line_with(chain(), [("B", 2)])
    _ = draft_and_release(crew, 1, sealed([]), ["test", "screw"])
    expect rework(crew, "B", "screw").status() == 201
    expect record(crew, "B", "reworks", 1) == "204"
    expect outcome(rework(crew, "B", "test")) == "409 not_done"
    expect shown(crew, "B", "owes") == `["test"]`
    expect outcome(scan_at(crew, "B", 3)) == "409 held"
  })
}

test "a unit that was finished, or starts later, owes nothing" with scenarios {
  with_server(() => {
    crew = line_with(chain(), [("D", 4)])
    _ = seal_fix(crew)
    _ = start_unit(crew, "E")
    _ = rework(crew, "D", "test")
    expect owing(draft_and_release(crew, 2, sealed([2])), "held").is_empty()
    expect record(crew, "D", "reworks", 1) == "204"
    expect shown(crew, "D", "is_finished") == "true" and shown(crew, "E", "owes") == "[]"
  })
}

test "a unit that's scanned as a fix is released is held, wherever that finds it" with scenarios {
  with_server(() => {
    crew = line_with(chain(), [("C", 3)])
    path = draft_path(crew, 1, chain(["screw"]), ["screw"])
    (fix, scanned) = simulate(only: [], () => {
      tasks.all(() => release_draft(crew, path), () => scan_at(crew, "C", 4))
    })

    found_at = fix.int_at("switches.0.station")
    expect outcome(scanned) == if found_at == 4 { "200" } else { "409 held" }
    expect (shown(crew, "C", "station"), shown(crew, "C", "owes")) == ("{found_at}", `["screw"]`)
  })
}

test "a torque fix reworks a screw that's in the open, and holds one that's covered"
    with scenarios {
  with_server(() => {
    crew = line_with(chain(), [("C", 3), ("A", 1), ("B", 2), ("D", 4)])
    path = draft_path(crew, 1, chain(["screw"]), ["screw"])
    preview = preview_draft(done_by(crew, crew.operator), path)
    expect rows(preview, "switches", ["serial"]) == ["A", "B", "C"]
    expect preview.json_at("reworked") == `[{"serial":"B","operations":["screw"]}]`
    expect preview.json_at("held") == `[{"serial":"C","operations":["screw"]}]`
    expect shown(crew, "B", "reworks") == "[]" and shown(crew, "C", "owes") == "[]"

    expect release_draft(crew, path).body == preview.body
    scanned = scan_at(crew, "B", 2)
    expect rows(scanned, "reworks", ["number", "version", "reason", "instruction"])
      == ["1 2 required Fit the screw with care."]
    expect scanned.json_at("owes") == "[]"
    expect shown(crew, "B", "reworks.0.ordered.by") == `"day-supervisor"`
    expect shown(crew, "D", "is_finished") == "true"
  })
}

test "a screw that was under way is held, and reworked by the next release" with scenarios {
  with_server(() => {
    crew = line_with(chain(), [("A", 1)])
    _ = scan_at(crew, "A", 2)
    fix = torque_fix(crew)
    expect owing(fix, "held") == ["A [screw]"] and owing(fix, "reworked").is_empty()
    expect rows(scan_at(crew, "A", 2), "steps", ["number", "version"]) == ["2 1"]
    expect outcome(scan_at(crew, "A", 3)) == "409 work_left"
    expect record(crew, "A", "steps", 2) == "204"
    expect outcome(scan_at(crew, "A", 3)) == "409 held"

    next = draft_and_release(crew, 2, chain(["screw"]))
    expect owing(next, "reworked") == ["A [screw]"] and owing(next, "held").is_empty()
    expect rows(scan_at(crew, "A", 2), "reworks", ["operation", "version"]) == ["screw 3"]
  })
}

test "a release reworks all that a unit owes, in the order it was built, or none" with scenarios {
  with_server(() => {
    crew = line_with(chain(), [("A", 3), ("B", 3)])
    _ = scan_at(crew, "B", 4)
    fix = draft_and_release(crew, 1, chain(["screw", "cover"]), ["cover", "screw"])
    expect owing(fix, "reworked") == ["A [cover,screw]"]
    expect rows(unit_record(crew, "A"), "reworks", ["number", "operation"])
      == ["1 screw", "2 cover"]
    expect owing(fix, "held") == ["B [cover,screw]"] and shown(crew, "B", "reworks") == "[]"
  })
}

test "a release reworks a unit that catches up, and not one that stays" with scenarios {
  can_catch_up = each(true, false)
  with_server(() => {
    crew = line_with(chain(), [("B", 2)])
    fix = draft_and_release(crew, 1, sealed(if can_catch_up { [3] } else { [] }), ["screw"])
    expect owing(fix, if can_catch_up { "reworked" } else { "held" }) == ["B [screw]"]
    expect shown(crew, "B", "reworks.size") == if can_catch_up { "1" } else { "0" }
  })
}

test "an open rework in the old wording doesn't pay, and stops a release from ordering any"
    with scenarios {
  with_server(() => {
    crew = line_with(chain(), [("B", 2)])
    _ = rework(crew, "B", "screw")
    expect owing(draft_and_release(crew, 1, chain(), ["base", "screw"]), "held")
      == ["B [base,screw]"]
    expect record(crew, "B", "reworks", 1) == "409 held"
    _ = waive(crew, "B", "base")
    expect record(crew, "B", "reworks", 1) == "204"
    expect outcome(scan_at(crew, "B", 3)) == "409 held"
  })
}
