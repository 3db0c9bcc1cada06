// A rework never repeats an instruction that a required fix has replaced, and the unit's record
// says which wording it had.
import server/scenarios { kill, start }
import ./chain_line { chain, sealed, torque_fix, with_torque }
import ./samples { operation }
import ./scenes {
  Crew, add_line, cancel, draft_and_release, line_with, outcome, owing, record, rework, rows,
  scan_at, shown, unit_record, units_needing, with_server,
}

fn reworks_listed(crew: Crew, station: Int) -> List<Text> {
  rows(scan_at(crew, "A", station), "reworks", ["number", "version", "instruction"])
}

test "a finished unit that's recalled gets the fix's wording, and stays on its version"
    with scenarios {
  with_server(() => {
    crew = line_with(chain(), [("A", 4)])
    _ = draft_and_release(crew, 1, with_torque(chain(), "3 Nm"), ["screw"])
    _ = rework(crew, "A", "screw")
    expect reworks_listed(crew, 4) == ["1 2 3 Nm"]
    expect (units_needing(crew, 1), units_needing(crew, 2)) == (1, 1)

    expect record(crew, "A", "reworks", 1) == "204"
    expect (shown(crew, "A", "is_finished"), shown(crew, "A", "version")) == ("true", "1")
    _ = rework(crew, "A", "cover")
    expect reworks_listed(crew, 4) == ["2 1 Fit the cover at station 3."]
  })
}

test "a rework has the wording of the latest version that required it, and not just the latest"
    with scenarios {
  with_server(() => {
    crew = line_with(chain(), [("A", 4)])
    _ = draft_and_release(crew, 1, with_torque(chain(), "3 Nm"), ["screw"])
    _ = draft_and_release(crew, 2, with_torque(chain(), "4 Nm"))
    _ = rework(crew, "A", "screw")
    expect reworks_listed(crew, 4) == ["1 2 3 Nm"]
    expect cancel(crew, "A", 1) == "204"
    expect (shown(crew, "A", "is_finished"), shown(crew, "A", "owes")) == ("true", "[]")

    _ = draft_and_release(crew, 3, with_torque(chain(), "5 Nm"), ["screw"])
    _ = rework(crew, "A", "screw")
    expect reworks_listed(crew, 4) == ["2 4 5 Nm"]
    expect rows(unit_record(crew, "A"), "reworks", ["number", "version"]) == ["1 2", "2 4"]
  })
}

test "rework frees a held unit that stayed, and cancelling it holds the unit again" with scenarios {
  with_server(() => {
    crew = line_with(chain(), [("A", 2)])
    fix = draft_and_release(crew, 1, with_torque(sealed([]), "3 Nm"), ["screw"])
    expect rows(fix, "stays", ["serial"]) == ["A"] and rows(fix, "held", ["serial"]) == ["A"]

    _ = rework(crew, "A", "screw")
    expect reworks_listed(crew, 2) == ["1 2 3 Nm"] and scan_at(crew, "A", 2).json_at("owes") == "[]"
    expect cancel(crew, "A", 1) == "204"
    expect shown(crew, "A", "owes") == `["screw"]`

    _ = rework(crew, "A", "screw")
    expect record(crew, "A", "reworks", 2) == "204"
    expect outcome(scan_at(crew, "A", 3)) == "200" and shown(crew, "A", "version") == "1"
  })
}

test "a unit's record says which wording each rework had" with scenarios {
  with_server(() => {
    crew = line_with(chain(), [("C", 2), ("D", 2)])
    _ = rework(crew, "C", "screw")
    impact = draft_and_release(crew, 1, with_torque(chain(), "3 Nm"))
    expect rows(impact, "switches", ["serial"]) == ["C", "D"]
    _ = rework(crew, "D", "screw")
    for serial in ["C", "D"] { expect record(crew, serial, "reworks", 1) == "204" }

    for _ in 0..2 {
      expect shown(crew, "C", "reworks.0.version") == "1"
      expect shown(crew, "D", "reworks.0.version") == "2"
      kill()
      start([])
    }
  })
}

test "rework has to be in the wording of the latest version that required it" with scenarios {
  with_server(() => {
    crew = line_with(chain(), [("C", 3)])
    _ = torque_fix(crew)
    expect owing(draft_and_release(crew, 2, sealed([]), ["screw"]), "held") == ["C [screw]"]
    _ = rework(crew, "C", "screw")
    expect rows(scan_at(crew, "C", 3), "reworks", ["version"]) == ["3"]
    expect (shown(crew, "C", "version"), shown(crew, "C", "owes")) == ("2", "[]")
  })
}

test "a recalled unit gets the fix's wording, even if a later version dropped the operation"
    with scenarios {
  with_server(() => {
    crew = line_with(with_torque(chain(), "9 Nm"), [("A", 4)])
    _ = draft_and_release(crew, 1, with_torque(chain(), "3 Nm"), ["screw"])
    _ = draft_and_release(crew, 2, [operation("base", 1)])
    expect outcome(rework(crew, "A", "screw")) == "201"
    expect reworks_listed(crew, 4) == ["1 2 3 Nm"]
    expect [1, 2, 3].map(version => units_needing(crew, version)) == [1, 1, 0]
  })
}

test "a rework doesn't take the wording of another line's fix" with scenarios {
  with_server(() => {
    crew = line_with(with_torque(chain(), "9 Nm"), [("A", 4)])
    other = add_line(crew, "pump", stations: 4)
    _ = draft_and_release(other, 0, with_torque(chain(), "9 Nm"))
    _ = draft_and_release(other, 1, with_torque(chain(), "3 Nm"), ["screw"])
    _ = draft_and_release(crew, 1, with_torque(chain(), "4 Nm"))
    _ = rework(crew, "A", "screw")
    expect reworks_listed(crew, 4) == ["1 1 9 Nm"]
  })
}

test "a rework keeps the wording of the unit's version when it was ordered" with scenarios {
  with_server(() => {
    crew = line_with(chain(), [("A", 1)])
    _ = draft_and_release(crew, 1, chain())
    _ = rework(crew, "A", "base")
    _ = draft_and_release(crew, 2, chain())
    expect (shown(crew, "A", "steps.0.version"), shown(crew, "A", "reworks.0.version"))
      == ("1", "2")
    expect shown(crew, "A", "version") == "3"
  })
}

test "a recalled unit's rework keeps the fix's wording when the unit switches" with scenarios {
  with_server(() => {
    crew = line_with(with_torque(chain(), "9 Nm"), [("A", 4)])
    _ = draft_and_release(crew, 1, with_torque(chain(), "3 Nm"), ["screw"])
    _ = rework(crew, "A", "screw")
    impact = draft_and_release(crew, 2, with_torque(chain(), "4 Nm"))
    expect rows(impact, "switches", ["serial"]) == ["A"]
    expect owing(impact, "reworked").is_empty() and owing(impact, "held").is_empty()
    expect reworks_listed(crew, 4) == ["1 2 3 Nm"]
    expect [1, 2, 3].map(version => units_needing(crew, version)) == [0, 1, 1]

    expect cancel(crew, "A", 1) == "204"
    expect (shown(crew, "A", "is_finished"), shown(crew, "A", "version")) == ("true", "3")
    expect shown(crew, "A", "owes") == "[]"
    expect [1, 2, 3].map(version => units_needing(crew, version)) == [0, 0, 0]
  })
}
