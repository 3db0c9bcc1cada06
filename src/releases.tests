import tasks
import server/scenarios
import ./samples { pump, pump_with_early_screw }
import ./scenes { draft_path, open_line, post_draft, draft_and_release, with_server }

test "an old version can still be read after a new one is released" with scenarios {
  with_server(() => {
    crew = open_line()
    expect draft_and_release(crew, 0, pump()).int_at("version") == 1
    expect draft_and_release(crew, 1, pump_with_early_screw([5])).int_at("version") == 2

    first = crew.operator.get("/lines/pumps/versions/1")
    expect first.json_at("operations") == json.encode(pump())
    expect first.text_at("released.by") == "day-supervisor"
    expect crew.operator.get("/lines/pumps/versions/3").status() == 404
    expect crew.operator.get("/lines").int_at("items.0.version") == 2

    newest = crew.operator.get("/lines/pumps/versions?limit=1")
    older = crew.operator.get("/lines/pumps/versions?from=" + newest.text_at("next"))
    expect newest.int_at("items.0.version") == 2 and older.int_at("items.0.version") == 1
  })
}

test "an engineer can't release their own draft, and nobody can release it twice" with scenarios {
  with_server(() => {
    crew = open_line()
    path = draft_path(crew, 0, pump())
    expect crew.engineer.post("{path}/release", "").status() == 403
    expect crew.supervisor.post("{path}/release", "").status() == 201
    expect crew.supervisor.post("{path}/release", "").status() == 404
  })
}

test "of two revisions of the same version, only one is released" with scenarios {
  with_server(() => {
    crew = open_line()
    paths = [draft_path(crew, 0, pump()), draft_path(crew, 0, pump_with_early_screw([]))]
    statuses = simulate(only: [], () => {
      tasks.map_index(2, i => crew.supervisor.post("{paths[i]}/release", "").status())
    })

    expect statuses.has(201) and statuses.has(409)
    for based_on in [-1, 0, 2] {
      expect post_draft(crew, based_on, pump()).text_at("error") == "stale_draft"
    }
  })
}
