// Work has to wait for the rework of anything that it depends on.
import tasks
import server/scenarios { kill, start }
import ./plan { Operation, Prerequisites }
import ./samples { operation }
import ./scenes {
  draft_and_release, line_with, record, rework, rows, scan_at, shown, unit_record, with_server,
}

fn gasket_pump(take cover_after: Prerequisites = ["gasket"]) -> List<Operation> {
  [
    operation("screw", 1),
    operation("label", 1),
    operation("gasket", 1, after: ["screw"]),
    operation("cover", 2, after: cover_after),
    operation("test", 3, after: ["cover"]),
  ]
}

test "a cover waits for the rework of a screw that's under its gasket" with scenarios {
  with_server(() => {
    crew = line_with(gasket_pump(), [("P1", 1)])
    expect scan_at(crew, "P1", 2).status() == 200
    _ = rework(crew, "P1", "screw")
    scanned = scan_at(crew, "P1", 2)
    expect rows(scanned, "reworks", ["number"]) == ["1"]
    expect rows(scanned, "steps", ["number"]) == ["4"]

    before = unit_record(crew, "P1").body
    expect record(crew, "P1", "steps", 4) == "409 rework_first"
    kill()
    start([])
    expect record(crew, "P1", "steps", 4) == "409 rework_first"
    expect unit_record(crew, "P1").body == before

    expect record(crew, "P1", "reworks", 1) == "204"
    expect record(crew, "P1", "steps", 4) == "204"
  })
}

test "a cover doesn't wait for the rework of a label, though the unit does" with scenarios {
  with_server(() => {
    crew = line_with(gasket_pump(), [("P1", 1)])
    expect scan_at(crew, "P1", 2).status() == 200
    _ = rework(crew, "P1", "label")
    expect record(crew, "P1", "steps", 4) == "204"
    expect scan_at(crew, "P1", 3).text_at("error") == "work_left"
    expect record(crew, "P1", "reworks", 1) == "204"
    expect scan_at(crew, "P1", 3).status() == 200
  })
}

test "a scan lists reworks in the order that the unit was built" with scenarios {
  with_server(() => {
    crew = line_with(gasket_pump(), [("P1", 3)])
    expect scan_at(crew, "P1", 3).status() == 200
    for index, id in ["cover", "label", "screw"] {
      expect rework(crew, "P1", id).int_at("number") == index + 1
    }

    expect rows(scan_at(crew, "P1", 3), "reworks", ["number", "operation"])
      == ["3 screw", "2 label", "1 cover"]
    expect rows(unit_record(crew, "P1"), "reworks", ["number", "operation"])
      == ["1 cover", "2 label", "3 screw"]

    expect record(crew, "P1", "reworks", 1) == "409 rework_first"
    for number in [2, 3, 1] { expect record(crew, "P1", "reworks", number) == "204" }
    expect shown(crew, "P1", "is_finished") == "true"
  })
}

test "a step's other refusals come before the one about rework" with scenarios {
  with_server(() => {
    crew = line_with(gasket_pump(), [("P1", 0)])
    expect scan_at(crew, "P1", 1).status() == 200
    expect record(crew, "P1", "steps", 1) == "204"
    _ = rework(crew, "P1", "screw")
    expect record(crew, "P1", "steps", 4) == "409 not_issued"
    expect record(crew, "P1", "steps", 3) == "409 out_of_turn"
    expect record(crew, "P1", "steps", 2) == "204"
    expect record(crew, "P1", "steps", 3) == "409 rework_first"
  })
}

test "prerequisites come from the unit's version, and not from a step's wording" with scenarios {
  with_server(() => {
    crew = line_with(gasket_pump(), [("P1", 1)])
    expect scan_at(crew, "P1", 2).status() == 200
    _ = rework(crew, "P1", "label")
    impact = draft_and_release(crew, 1, gasket_pump(cover_after: ["gasket", "label"]))
    expect rows(impact, "switches", ["serial"]) == ["P1"]
    expect rows(scan_at(crew, "P1", 2), "steps", ["number", "version"]) == ["4 1"]

    expect record(crew, "P1", "steps", 4) == "409 rework_first"
    expect record(crew, "P1", "reworks", 1) == "204"
    expect record(crew, "P1", "steps", 4) == "204"
  })
}

test "a step doesn't wait for a prerequisite that only its wording's version has" with scenarios {
  with_server(() => {
    crew = line_with(gasket_pump(), [("P1", 1)])
    expect scan_at(crew, "P1", 2).status() == 200
    _ = rework(crew, "P1", "screw")
    _ = draft_and_release(crew, 1, gasket_pump(cover_after: []))
    expect record(crew, "P1", "steps", 4) == "204"
  })
}

test "a unit that stays on its version keeps that version's prerequisites" with scenarios {
  with_server(() => {
    crew = line_with(gasket_pump(), [("P1", 1)])
    expect scan_at(crew, "P1", 2).status() == 200
    _ = rework(crew, "P1", "screw")
    impact = draft_and_release(crew, 1, [operation("cover", 2)])
    expect rows(impact, "stays", ["serial"]) == ["P1"]
    expect record(crew, "P1", "steps", 4) == "409 rework_first"
  })
}

test "a cover that's recorded as its screw's rework is ordered comes first, or is refused"
    with scenarios {
  with_server(() => {
    crew = line_with(gasket_pump(), [("P1", 1)])
    expect scan_at(crew, "P1", 2).status() == 200
    (cover, recorded) = simulate(
      only: [],
      () => tasks.all(
        () => {
          _ = rework(crew, "P1", "screw")
          shown(crew, "P1", "steps.3")
        },
        () => record(crew, "P1", "steps", 4),
      ),
    )

    expect recorded == if cover.contains(`"done"`) { "204" } else { "409 rework_first" }
    expect shown(crew, "P1", "steps.3") == cover
  })
}
