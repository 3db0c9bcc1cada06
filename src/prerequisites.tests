// Work waits for its prerequisites, while any of them has an open rework or is owed.
import tasks
import server/scenarios { kill, start }
import ./chain_line { chain, sealed, torque_fix, with_torque }
import ./plan { Operation, Prerequisites }
import ./samples { busy_pump, by_ann, operation, pump_after, pump_plan }
import ./scenes {
  cancel, draft_and_release, draft_path, line_with, outcome, record, release_draft, rework, rows,
  scan_at, shown, unit_record, waive, with_server,
}

fn gasket_pump(take cover_after: Prerequisites = ["gasket"]) -> List<Operation> {
  [
    operation("screw", 1),
    operation("label", 1),
    operation("gasket", 1, after: ["screw"]),
    operation("cover", 2, after: cover_after),
    operation("test", 3, after: ["cover"]),
  ]
}

// Waiting for rework

test "a cover waits for the rework of a screw that's under its gasket" with scenarios {
  with_server(() => {
    crew = line_with(gasket_pump(), [("P1", 1)])
    expect scan_at(crew, "P1", 2).status() == 200
    _ = rework(crew, "P1", "screw")
    scanned = scan_at(crew, "P1", 2)
    expect rows(scanned, "reworks", ["number"]) == ["1"]
    expect rows(scanned, "steps", ["number"]) == ["4"]

    before = unit_record(crew, "P1").body
    expect record(crew, "P1", "steps", 4) == "409 rework_first"
    kill()
    start([])
    expect record(crew, "P1", "steps", 4) == "409 rework_first"
    expect unit_record(crew, "P1").body == before

    expect record(crew, "P1", "reworks", 1) == "204"
    expect record(crew, "P1", "steps", 4) == "204"
  })
}

test "a cover doesn't wait for the rework of a label, though the unit does" with scenarios {
  with_server(() => {
    crew = line_with(gasket_pump(), [("P1", 1)])
    expect scan_at(crew, "P1", 2).status() == 200
    _ = rework(crew, "P1", "label")
    expect record(crew, "P1", "steps", 4) == "204"
    expect scan_at(crew, "P1", 3).text_at("error") == "work_left"
    expect record(crew, "P1", "reworks", 1) == "204"
    expect scan_at(crew, "P1", 3).status() == 200
  })
}

test "a scan lists reworks in the order that the unit was built" with scenarios {
  with_server(() => {
    crew = line_with(gasket_pump(), [("P1", 3)])
    expect scan_at(crew, "P1", 3).status() == 200
    for index, id in ["cover", "label", "screw"] {
      expect rework(crew, "P1", id).int_at("number") == index + 1
    }

    expect rows(scan_at(crew, "P1", 3), "reworks", ["number", "operation"])
      == ["3 screw", "2 label", "1 cover"]
    expect rows(unit_record(crew, "P1"), "reworks", ["number", "operation"])
      == ["1 cover", "2 label", "3 screw"]

    expect record(crew, "P1", "reworks", 1) == "409 rework_first"
    for number in [2, 3, 1] { expect record(crew, "P1", "reworks", number) == "204" }
    expect shown(crew, "P1", "is_finished") == "true"
  })
}

test "a step's other refusals come before the one about rework" with scenarios {
  with_server(() => {
    crew = line_with(gasket_pump(), [("P1", 0)])
    expect scan_at(crew, "P1", 1).status() == 200
    expect record(crew, "P1", "steps", 1) == "204"
    _ = rework(crew, "P1", "screw")
    expect record(crew, "P1", "steps", 4) == "409 not_issued"
    expect record(crew, "P1", "steps", 3) == "409 out_of_turn"
    expect record(crew, "P1", "steps", 2) == "204"
    expect record(crew, "P1", "steps", 3) == "409 rework_first"
  })
}

test "prerequisites come from the unit's version, and not from a step's wording" with scenarios {
  with_server(() => {
    crew = line_with(gasket_pump(), [("P1", 1)])
    expect scan_at(crew, "P1", 2).status() == 200
    _ = rework(crew, "P1", "label")
    impact = draft_and_release(crew, 1, gasket_pump(cover_after: ["gasket", "label"]))
    expect rows(impact, "switches", ["serial"]) == ["P1"]
    expect rows(scan_at(crew, "P1", 2), "steps", ["number", "version"]) == ["4 1"]

    expect record(crew, "P1", "steps", 4) == "409 rework_first"
    expect record(crew, "P1", "reworks", 1) == "204"
    expect record(crew, "P1", "steps", 4) == "204"
  })
}

test "a step doesn't wait for a prerequisite that only its wording's version has" with scenarios {
  with_server(() => {
    crew = line_with(gasket_pump(), [("P1", 1)])
    expect scan_at(crew, "P1", 2).status() == 200
    _ = rework(crew, "P1", "screw")
    _ = draft_and_release(crew, 1, gasket_pump(cover_after: []))
    expect record(crew, "P1", "steps", 4) == "204"
  })
}

test "a unit that stays on its version keeps that version's prerequisites" with scenarios {
  with_server(() => {
    crew = line_with(gasket_pump(), [("P1", 1)])
    expect scan_at(crew, "P1", 2).status() == 200
    _ = rework(crew, "P1", "screw")
    impact = draft_and_release(crew, 1, [operation("cover", 2)])
    expect rows(impact, "stays", ["serial"]) == ["P1"]
    expect record(crew, "P1", "steps", 4) == "409 rework_first"
  })
}

test "a cover that's recorded as its screw's rework is ordered comes first, or is refused"
    with scenarios {
  with_server(() => {
    crew = line_with(gasket_pump(), [("P1", 1)])
    expect scan_at(crew, "P1", 2).status() == 200
    (cover, recorded) = simulate(
      only: [],
      () => tasks.all(
        () => {
          _ = rework(crew, "P1", "screw")
          shown(crew, "P1", "steps.3")
        },
        () => record(crew, "P1", "steps", 4),
      ),
    )

    expect recorded == if cover.contains(`"done"`) { "204" } else { "409 rework_first" }
    expect shown(crew, "P1", "steps.3") == cover
  })
}

test "a step can be recorded during a rework that it doesn't need, which still holds the unit" {
  var unit = pump_after(4)
  unit.scan(5)
  unit.order_rework("motor", version: 1, "loose", by_ann())
  unit.record_step(pump_plan(), 3, by_ann())
  expect unit.scan(6) fails :work_left
  unit.record_rework(pump_plan(), 1, by_ann())
  expect unit.scan(6) succeeds
}

test "a step waits for its prerequisite's rework, even if an earlier one was recorded" {
  var unit = busy_pump()
  expect unit.record_step(pump_plan(), 2, by_ann()) fails :rework_first
  unit.record_rework(pump_plan(), 2, by_ann())
  expect unit.record_step(pump_plan(), 2, by_ann()) succeeds
}

test "a rework that's been recorded says so, even if it would now have to wait" {
  var unit = pump_after(6)
  unit.order_rework("cover", version: 1, "loose", by_ann())
  unit.record_rework(pump_plan(), 1, by_ann())
  unit.order_rework("base", version: 1, "loose", by_ann())
  expect unit.record_rework(pump_plan(), 1, by_ann()) fails :already_recorded
  expect unit.record_step(pump_plan(), 4, by_ann()) fails :already_recorded
}

test "no work waits for a cancelled rework, and the other reworks stay" with scenarios {
  with_server(() => {
    crew = line_with(chain(), [("A", 2)])
    _ = scan_at(crew, "A", 3)
    for id in ["base", "screw"] { _ = rework(crew, "A", id) }
    expect record(crew, "A", "reworks", 2) == "409 rework_first"

    expect cancel(crew, "A", 1) == "204"
    here = scan_at(crew, "A", 3)
    expect rows(here, "reworks", ["number"]) == ["2"] and rows(here, "steps", ["number"]) == ["3"]
    expect record(crew, "A", "steps", 3) == "409 rework_first"
    expect record(crew, "A", "reworks", 2) == "204"
    expect record(crew, "A", "steps", 3) == "204"

    second = shown(crew, "A", "reworks.1")
    expect second.contains(`"done"`) and not second.contains(`"cancelled"`)
  })
}

// Waiting for a debt

test "a cover isn't recorded over a screw that's owed" with scenarios {
  with_server(() => {
    crew = line_with(chain(), [("A", 2)])
    _ = scan_at(crew, "A", 3)
    _ = torque_fix(crew)
    here = scan_at(crew, "A", 3)
    expect rows(here, "steps", ["number"]) == ["3"] and here.json_at("owes") == `["screw"]`

    before = unit_record(crew, "A").body
    expect record(crew, "A", "steps", 3) == "409 held"
    kill()
    start([])
    expect record(crew, "A", "steps", 3) == "409 held"
    expect unit_record(crew, "A").body == before

    _ = rework(crew, "A", "screw")
    expect record(crew, "A", "steps", 3) == "409 rework_first"
    expect record(crew, "A", "reworks", 1) == "204"
    expect record(crew, "A", "steps", 3) == "204"
  })
}

test "the owed step itself can be recorded, but not work on top of it, however far" with scenarios {
  with_server(() => {
    crew = line_with(chain(), [("A", 1), ("B", 3)])
    _ = scan_at(crew, "A", 2)
    _ = scan_at(crew, "B", 4)
    expect rows(torque_fix(crew), "held", ["serial", "operations"]) == ["A [screw]", "B [screw]"]
    expect record(crew, "A", "steps", 2) == "204"

    expect record(crew, "B", "steps", 3) == "409 already_recorded"
    expect record(crew, "B", "steps", 4) == "409 held"
    _ = waive(crew, "B", "screw")
    expect record(crew, "B", "steps", 4) == "204"
  })
}

test "a cover's rework waits for a screw whose rework was cancelled" with scenarios {
  with_server(() => {
    crew = line_with(chain(), [("A", 3)])
    _ = draft_and_release(crew, 1, chain(["screw"]), ["screw", "cover"])
    expect rows(scan_at(crew, "A", 3), "reworks", ["number", "operation"]) == ["1 screw", "2 cover"]
    expect cancel(crew, "A", 1) == "204"
    expect record(crew, "A", "reworks", 2) == "409 held"

    _ = rework(crew, "A", "base")
    expect record(crew, "A", "reworks", 2) == "409 rework_first"
    expect record(crew, "A", "reworks", 3) == "204"
    expect record(crew, "A", "reworks", 2) == "409 held"

    _ = rework(crew, "A", "screw")
    expect record(crew, "A", "reworks", 4) == "204"
    expect record(crew, "A", "reworks", 2) == "204"
  })
}

test "a unit that stays waits only for what its own version puts first" with scenarios {
  (owed, expected) = each(("seal", "204"), ("screw", "409 held"))
  with_server(() => {
    crew = line_with(chain(), [("A", 2)])
    _ = scan_at(crew, "A", 3)
    listed = [operation("seal", 1), operation("screw", 2), operation("cover", 3, after: ["seal"])]
    _ = draft_and_release(crew, 1, listed, [owed])
    expect (shown(crew, "A", "version"), shown(crew, "A", "owes.0")) == ("1", "\"{owed}\"")
    expect record(crew, "A", "steps", 3) == expected
  })
}

test "a cover that's recorded as its screw's fix is released comes first, or is refused"
    with scenarios {
  with_server(() => {
    crew = line_with(chain(), [("A", 2)])
    _ = scan_at(crew, "A", 3)
    path = draft_path(crew, 1, chain(["screw"]), ["screw"])
    (cover, recorded) = simulate(
      only: [],
      () => tasks.all(
        () => {
          _ = release_draft(crew, path)
          shown(crew, "A", "steps.2")
        },
        () => record(crew, "A", "steps", 3),
      ),
    )

    expect recorded == if cover.contains(`"done"`) { "204" } else { "409 held" }
    expect shown(crew, "A", "steps.2") == cover
  })
}

test "a cover waits until the last of its owed prerequisites is waived" with scenarios {
  with_server(() => {
    crew = line_with(chain(), [("A", 2)])
    _ = scan_at(crew, "A", 3)
    _ = draft_and_release(crew, 1, chain(["screw"]), ["screw", "base"])
    expect shown(crew, "A", "owes") == `["base","screw"]`

    _ = waive(crew, "A", "screw")
    expect record(crew, "A", "steps", 3) == "409 held"
    _ = waive(crew, "A", "base")
    expect record(crew, "A", "steps", 3) == "204"
  })
}

test "a fix's rework doesn't wait for a prerequisite that only the fix's version has"
    with scenarios {
  with_server(() => {
    crew = line_with(with_torque(chain(), "9 Nm"), [("A", 2)])
    var listed = with_torque(sealed([]), "3 Nm")
    listed[2].after = ["base", "seal"]  // This is the screw.
    fix = draft_and_release(crew, 1, listed, ["screw", "seal"])
    expect rows(fix, "stays", ["serial", "obstacle.reason", "obstacle.operation"])
      == ["A out_of_order screw"]
    expect shown(crew, "A", "owes") == `["screw","seal"]`

    _ = rework(crew, "A", "screw")
    expect rows(scan_at(crew, "A", 2), "reworks", ["number", "instruction"]) == ["1 3 Nm"]
    expect record(crew, "A", "reworks", 1) == "204"

    expect outcome(rework(crew, "A", "seal")) == "409 not_done"
    expect outcome(scan_at(crew, "A", 3)) == "409 held"
    _ = waive(crew, "A", "seal")
    expect outcome(scan_at(crew, "A", 3)) == "200"
  })
}
