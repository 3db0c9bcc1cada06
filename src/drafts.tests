import server/scenarios
import ./samples { operation, pump }
import ./scenes { open_line, post_draft, with_server }

test "a draft is kept as it was written, until it's discarded" with scenarios {
  with_server(() => {
    crew = open_line()
    path = "/lines/pumps/drafts/" + post_draft(crew, 0, pump()).text_at("id")
    shown = crew.supervisor.get(path)
    expect shown.json_at("operations") == json.encode(pump())
    expect shown.text_at("drafted.by") == "day-engineer"
    expect crew.supervisor.get("/lines/pumps/drafts").int_at("drafts.size") == 1

    expect crew.operator.delete(path).status() == 403
    expect crew.engineer.delete(path).status() == 204
    expect crew.engineer.delete(path).status() == 404
    expect crew.supervisor.get(path).status() == 404
  })
}

test "a draft that can't be followed is refused, with the reason" with scenarios {
  with_server(() => {
    crew = open_line()
    refused = post_draft(crew, 0, pump() + [operation("screw", 6)])
    expect refused.status() == 400 and refused.text_at("error") == "duplicate_id"
    expect refused.text_at("message") == "operations[4] has the id of an earlier operation"
    expect post_draft(crew, 0, []).status() == 400
  })
}

test "a line has at most 100 drafts" with scenarios {
  with_server(() => {
    crew = open_line()
    for _ in 0..100 { expect post_draft(crew, 0, pump()).status() == 201 }
    expect post_draft(crew, 0, pump()).text_at("error") == "too_many_drafts"
  })
}
