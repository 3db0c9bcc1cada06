// A supervisor takes back a rework.
import tasks
import server/scenarios { kill, start }
import ./chain_line { chain, sealed, torque_fix }
import ./scenes {
  cancel, done_by, draft_and_release, hire_crew, line_with, logged_in, outcome, owing, record,
  rework, rows, scan_at, scrap_unit, shown, unit_record, units_needing, units_on_line, waive,
  with_server,
}

test "a cancelled rework stays on record, and no longer keeps the unit" with scenarios {
  with_server(() => {
    crew = line_with(chain(), [("A", 2)])
    _ = rework(crew, "A", "screw")
    expect rows(scan_at(crew, "A", 2), "reworks", ["number"]) == ["1"]
    expect outcome(scan_at(crew, "A", 3)) == "409 work_left"

    expect cancel(crew, "A", 1) == "204"
    here = scan_at(crew, "A", 2)
    expect (here.json_at("reworks"), here.json_at("steps")) == ("[]", "[]")
    expect rows(scan_at(crew, "A", 3), "steps", ["number"]) == ["3"]
    for _ in 0..2 {
      unit = unit_record(crew, "A")
      expect rows(unit, "reworks", ["number", "operation", "reason", "ordered.by", "cancelled.by"])
        == ["1 screw Checked day-supervisor day-supervisor"]
      expect unit.is_time_near("reworks.0.cancelled.at", 0s)
      expect not unit.json_at("reworks.0").contains(`"done"`)
      kill()
      start([])
    }
  })
}

test "only a supervisor cancels a rework, and only once" with scenarios {
  with_server(() => {
    crew = line_with(chain(), [("A", 2)])
    _ = rework(crew, "A", "screw")
    for other in [crew.operator, crew.engineer, logged_in("admin")] {
      expect cancel(done_by(crew, other), "A", 1) == "403 not_allowed"
    }

    for number in [Int.min_value(), 0, 2, Int.max_value()] {
      expect cancel(crew, "A", number) == "409 not_ordered"
    }

    expect cancel(crew, "B", 1) == "404 not_found"
    expect cancel(crew, "A", 1) == "204"
    expect cancel(crew, "A", 1) == "409 already_cancelled"
    expect record(crew, "A", "reworks", 1) == "409 already_cancelled"

    // It says so even when it would otherwise have to wait.
    _ = rework(crew, "A", "base")
    expect record(crew, "A", "reworks", 1) == "409 already_cancelled"
  })
}

test "it can be ordered again, but not cancelled once it's recorded or the unit is scrapped"
    with scenarios {
  with_server(() => {
    crew = line_with(chain(), [("A", 2)])
    _ = rework(crew, "A", "screw")
    expect cancel(crew, "A", 1) == "204"
    again = rework(crew, "A", "screw")
    expect (again.status(), again.body) == (201, `{"number":2}`)
    expect record(crew, "A", "reworks", 2) == "204"
    expect cancel(crew, "A", 2) == "409 already_recorded"

    _ = rework(crew, "A", "base")
    _ = scrap_unit(crew, "A")
    for number in 0..=4 { expect cancel(crew, "A", number) == "409 scrapped" }
    expect record(crew, "A", "reworks", 1) == "409 scrapped"
  })
}

test "a finished unit leaves the line again when its rework is cancelled" with scenarios {
  with_server(() => {
    crew = line_with(chain(), [("A", 4)])
    _ = rework(crew, "A", "test")
    expect units_on_line(crew) == ["A"] and units_needing(crew, 1) == 1
    expect cancel(crew, "A", 1) == "204"
    expect shown(crew, "A", "is_finished") == "true"
    expect units_on_line(crew).is_empty() and units_needing(crew, 1) == 0
  })
}

test "a cancelled rework doesn't need the version of its wording" with scenarios {
  with_server(() => {
    crew = line_with(chain(), [("A", 2)])
    _ = rework(crew, "A", "screw")
    expect rows(draft_and_release(crew, 1, chain(["test"])), "switches", ["serial"]) == ["A"]
    expect (units_needing(crew, 1), units_needing(crew, 2)) == (1, 1)
    expect cancel(crew, "A", 1) == "204"
    expect (units_needing(crew, 1), units_needing(crew, 2)) == (0, 1)
  })
}

test "cancelled reworks count toward the limit of 100" with scenarios {
  with_server(() => {
    crew = line_with(chain(), [("A", 1)])
    for number in 1..=100 {
      expect rework(crew, "A", "base").int_at("number") == number
      expect cancel(crew, "A", number) == "204"
    }

    expect outcome(rework(crew, "A", "base")) == "409 too_many_reworks"
    expect outcome(scan_at(crew, "A", 2)) == "200"
  })
}

test "cancelling a required fix holds the unit again, whoever ordered it" with scenarios {
  with_server(() => {
    crew = line_with(chain(), [("B", 2), ("C", 3)])
    _ = torque_fix(crew)
    _ = rework(crew, "C", "screw")
    kill()
    start([])
    for (serial, next) in [("B", 3), ("C", 4)] {
      expect cancel(crew, serial, 1) == "204"
      expect shown(crew, serial, "owes") == `["screw"]`
      expect outcome(scan_at(crew, serial, next)) == "409 held"
    }

    // The cancelled reworks pay nothing when the units next switch.
    next = draft_and_release(crew, 2, chain(["screw"]))
    expect rows(next, "reworked", ["serial"]) == ["B"] and rows(next, "held", ["serial"]) == ["C"]
    expect record(crew, "B", "reworks", 2) == "204" and waive(crew, "C", "screw").status() == 201
    expect scan_at(crew, "B", 3).status() == 200 and scan_at(crew, "C", 4).status() == 200
  })
}

test "cancelling brings back no debt that was paid or waived, or that the unit never had"
    with scenarios {
  with_server(() => {
    crew = line_with(chain(), [("paid", 2), ("waived", 3), ("finished", 4)])
    _ = torque_fix(crew)
    _ = record(crew, "paid", "reworks", 1)
    _ = waive(crew, "waived", "screw")
    _ = rework(crew, "finished", "base")
    _ = draft_and_release(crew, 2, chain(["screw"]))
    for serial in ["paid", "waived", "finished"] {
      expect cancel(crew, serial, rework(crew, serial, "screw").int_at("number")) == "204"
      expect shown(crew, serial, "owes") == "[]"
    }
  })
}

test "a fix that's required again is owed once, and its waiver outlasts the cancellation"
    with scenarios {
  (is_waived, operations) = (each(false, true), each(chain(), sealed([])))
  with_server(() => {
    crew = line_with(chain(), [("B", 2)])
    _ = torque_fix(crew)
    _ = draft_and_release(crew, 2, operations, ["screw"])
    if is_waived { _ = waive(crew, "B", "screw") }
    expect cancel(crew, "B", 1) == "204"
    expect shown(crew, "B", "owes") == if is_waived { "[]" } else { `["screw"]` }
  })
}

test "when a rework is recorded as two supervisors cancel it, just one of them succeeds"
    with scenarios {
  with_server(() => {
    (day, night) = (line_with(chain(), [("B", 2)]), hire_crew("night"))
    _ = torque_fix(day)
    outcomes = simulate(only: [], () => tasks.map_index(3, i => match i {
      0 => record(day, "B", "reworks", 1)
      1 => cancel(day, "B", 1)
      else => cancel(night, "B", 1)
    }))

    unit = unit_record(day, "B")
    if outcomes[0] == "204" {
      expect outcomes[1..] == ["409 already_recorded", "409 already_recorded"]
      expect not unit.body.contains(`"cancelled"`) and unit.json_at("owes") == "[]"
    } else {
      expect outcomes.sorted() == ["204", "409 already_cancelled", "409 already_cancelled"]
      expect unit.text_at("reworks.0.cancelled.by")
        == if outcomes[1] == "204" { "day-supervisor" } else { "night-supervisor" }
      expect not unit.json_at("reworks").contains(`"done"`) and unit.json_at("owes") == `["screw"]`
    }
  })
}

test "cancelling doesn't undo what a release did while the rework was open" with scenarios {
  with_server(() => {
    crew = line_with(chain(), [("A", 4)])
    _ = rework(crew, "A", "test")
    fix = draft_and_release(crew, 1, chain(["screw"]), ["screw", "cover"])
    expect owing(fix, "held") == ["A [cover,screw]"]

    expect cancel(crew, "A", 1) == "204"
    expect (shown(crew, "A", "version"), shown(crew, "A", "is_finished")) == ("2", "false")
    expect shown(crew, "A", "owes") == `["cover","screw"]`
  })
}

test "a retried cancellation doesn't bring back a debt that's been waived since" with scenarios {
  with_server(() => {
    crew = line_with(chain(), [("A", 2)])
    expect owing(torque_fix(crew), "reworked") == ["A [screw]"]
    retrying = done_by(crew, crew.supervisor.with_header("idempotency-key", "once"))
    expect cancel(retrying, "A", 1) == "204"
    expect outcome(waive(crew, "A", "screw")) == "201"

    expect cancel(retrying, "A", 1) == "204"
    expect shown(crew, "A", "owes") == "[]"
    expect cancel(crew, "A", 1) == "409 already_cancelled"
  })
}
