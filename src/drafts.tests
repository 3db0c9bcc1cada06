import server/scenarios
import ./samples { operation, pump }
import ./scenes {
  Crew, add_line, draft_and_release, draft_path, open_line, post_draft, release_draft, with_server,
}

test "a draft is kept as it was written, until it's discarded" with scenarios {
  with_server(() => {
    crew = open_line()
    path = draft_path(crew, 0, pump())
    shown = crew.supervisor.get(path)
    expect shown.json_at("operations") == json.encode(pump())
    expect shown.text_at("drafted.by") == "day-engineer"
    expect crew.supervisor.get("/lines/pumps/drafts").int_at("drafts.size") == 1

    expect crew.operator.delete(path).status() == 403
    expect crew.engineer.delete(path).status() == 204
    expect crew.engineer.delete(path).status() == 404
    expect crew.supervisor.get(path).status() == 404
  })
}

test "a draft belongs to its own line alone" with scenarios {
  with_server(() => {
    crew = open_line()
    id = post_draft(crew, 0, pump()).text_at("id")
    _ = add_line(crew, "pump")
    expect crew.supervisor.get("/lines/pump/drafts").int_at("drafts.size") == 0

    path = "/lines/pump/drafts/{id}"
    expect crew.supervisor.get(path).status() == 404
    expect release_draft(crew, path).status() == 404
    expect crew.engineer.delete(path).status() == 404
    expect crew.supervisor.get("/lines/pumps/drafts").text_at("drafts.0.id") == id
  })
}

test "a draft that can't be followed is refused, with the reason" with scenarios {
  with_server(() => {
    crew = open_line()
    refused = post_draft(crew, 0, pump() + [operation("screw", 6)])
    expect refused.status() == 400 and refused.text_at("error") == "duplicate_id"
    expect refused.text_at("message") == "operations[4] has the id of an earlier operation"
    expect post_draft(crew, 0, []).status() == 400
  })
}

test "a line has at most 100 drafts" with scenarios {
  with_server(() => {
    crew = open_line()
    for _ in 0..100 { expect post_draft(crew, 0, pump()).status() == 201 }
    expect post_draft(crew, 0, pump()).text_at("error") == "too_many_drafts"
  })
}

// The status for a draft of this many operations, whose last has lists and texts of these sizes.
fn status_of_draft(
  crew: Crew,
  operations: Size = 22,
  after: Size = 0,
  catch_up_at: Size = 0,
  instruction: Size = 1,
  note: Size = 0,
) -> Int {
  var listed = List.filled_by(operations - 1, number => json.encode(operation("o{number}", 1)))
  last = json.object()
    .put("id", "last")
    .put("station", 1)
    .put("instruction", "x".repeat(instruction))
    .put("after", List.filled_by(after, number => "o{number}"))
    .put("catch_up_at", List.filled(catch_up_at, 6))
  listed.push(last.finish())
  body = `{"based_on":0,"note":"` + "x".repeat(note) + `","operations":[` + listed.join(",") + "]}"
  crew.engineer.post("/lines/pumps/drafts", body).status()
}

test "a draft is taken at each of its limits, and refused just past it" with scenarios {
  (extra, status) = each((0, 201), (1, 400))
  with_server(() => {
    crew = open_line()
    expect status_of_draft(crew, operations: 250 + extra) == status
    expect status_of_draft(crew, after: 20 + extra) == status
    expect status_of_draft(crew, catch_up_at: 10 + extra) == status
    expect status_of_draft(crew, instruction: 4_000 + extra) == status
    expect status_of_draft(crew, instruction: 1 - extra) == status
    expect status_of_draft(crew, note: 4_000 + extra) == status
  })
}

test "a draft and its version show what's required, which is nothing by default" with scenarios {
  with_server(() => {
    crew = open_line()
    expect crew.operator.get(draft_path(crew, 0, pump())).json_at("required") == "[]"
    _ = draft_and_release(crew, 0, pump())
    expect crew.operator.get("/lines/pumps/versions/1").json_at("required") == "[]"

    path = draft_path(crew, 1, pump(), ["screw", "cover"])
    expect crew.operator.get(path).json_at("required") == `["screw","cover"]`
    _ = release_draft(crew, path)
    expect crew.operator.get("/lines/pumps/versions/2").json_at("required") == `["screw","cover"]`
  })
}

test "a draft requires up to 10 different operations of its own" with scenarios {
  with_server(() => {
    crew = open_line()
    unknown = post_draft(crew, 0, pump(), ["nut"])
    expect (unknown.status(), unknown.text_at("error")) == (400, "unknown_required")
    twice = post_draft(crew, 0, pump(), ["screw", "screw"])
    expect (twice.status(), twice.text_at("message")) == (400, "required[1] is listed twice")

    eleven = List.filled_by(11, number => operation("o{number}", 1))
    ids = List.filled_by(11, number => "o{number}")
    expect post_draft(crew, 0, eleven, ids).status() == 400
    expect post_draft(crew, 0, eleven, ids[..10]).status() == 201

    start_of_body = `{"based_on":0,"operations":` + json.encode(pump()) + `,"required":`
    expect crew.engineer.post("/lines/pumps/drafts", start_of_body + "[]}").status() == 201
    for other in ["null", `"screw"`, "[1]", "[null]", `[""]`, `["Screw"]`] {
      expect crew.engineer.post("/lines/pumps/drafts", start_of_body + other + "}").status() == 400
    }
  })
}
