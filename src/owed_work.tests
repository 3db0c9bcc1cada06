// Work has to wait while the unit owes anything that it depends on.
import tasks
import server/scenarios { kill, start }
import ./chain_line { chain, torque_fix }
import ./samples { operation }
import ./scenes {
  cancel, draft_and_release, draft_path, line_with, record, release_draft, rework, rows, scan_at,
  shown, unit_record, waive, with_server,
}

test "a cover isn't recorded over a screw that's owed" with scenarios {
  with_server(() => {
    crew = line_with(chain(), [("A", 2)])
    _ = scan_at(crew, "A", 3)
    _ = torque_fix(crew)
    here = scan_at(crew, "A", 3)
    expect rows(here, "steps", ["number"]) == ["3"] and here.json_at("owes") == `["screw"]`

    before = unit_record(crew, "A").body
    expect record(crew, "A", "steps", 3) == "409 held"
    kill()
    start([])
    expect record(crew, "A", "steps", 3) == "409 held"
    expect unit_record(crew, "A").body == before

    _ = rework(crew, "A", "screw")
    expect record(crew, "A", "steps", 3) == "409 rework_first"
    expect record(crew, "A", "reworks", 1) == "204"
    expect record(crew, "A", "steps", 3) == "204"
  })
}

test "the owed step itself can be recorded, but not work on top of it, however far" with scenarios {
  with_server(() => {
    crew = line_with(chain(), [("A", 1), ("B", 3)])
    _ = scan_at(crew, "A", 2)
    _ = scan_at(crew, "B", 4)
    expect rows(torque_fix(crew), "held", ["serial", "operations"]) == ["A [screw]", "B [screw]"]
    expect record(crew, "A", "steps", 2) == "204"

    expect record(crew, "B", "steps", 3) == "409 already_recorded"
    expect record(crew, "B", "steps", 4) == "409 held"
    _ = waive(crew, "B", "screw")
    expect record(crew, "B", "steps", 4) == "204"
  })
}

test "a cover's rework waits for a screw whose rework was cancelled" with scenarios {
  with_server(() => {
    crew = line_with(chain(), [("A", 3)])
    _ = draft_and_release(crew, 1, chain(["screw"]), ["screw", "cover"])
    expect rows(scan_at(crew, "A", 3), "reworks", ["number", "operation"]) == ["1 screw", "2 cover"]
    expect cancel(crew, "A", 1) == "204"
    expect record(crew, "A", "reworks", 2) == "409 held"

    _ = rework(crew, "A", "base")
    expect record(crew, "A", "reworks", 2) == "409 rework_first"
    expect record(crew, "A", "reworks", 3) == "204"
    expect record(crew, "A", "reworks", 2) == "409 held"

    _ = rework(crew, "A", "screw")
    expect record(crew, "A", "reworks", 4) == "204"
    expect record(crew, "A", "reworks", 2) == "204"
  })
}

test "a unit that stays waits only for what its own version puts first" with scenarios {
  (owed, expected) = each(("seal", "204"), ("screw", "409 held"))
  with_server(() => {
    crew = line_with(chain(), [("A", 2)])
    _ = scan_at(crew, "A", 3)
    listed = [operation("seal", 1), operation("screw", 2), operation("cover", 3, after: ["seal"])]
    _ = draft_and_release(crew, 1, listed, [owed])
    expect (shown(crew, "A", "version"), shown(crew, "A", "owes.0")) == ("1", "\"{owed}\"")
    expect record(crew, "A", "steps", 3) == expected
  })
}

test "a cover that's recorded as its screw's fix is released comes first, or is refused"
    with scenarios {
  with_server(() => {
    crew = line_with(chain(), [("A", 2)])
    _ = scan_at(crew, "A", 3)
    path = draft_path(crew, 1, chain(["screw"]), ["screw"])
    (cover, recorded) = simulate(
      only: [],
      () => tasks.all(
        () => {
          _ = release_draft(crew, path)
          shown(crew, "A", "steps.2")
        },
        () => record(crew, "A", "steps", 3),
      ),
    )

    expect recorded == if cover.contains(`"done"`) { "204" } else { "409 held" }
    expect shown(crew, "A", "steps.2") == cover
  })
}
