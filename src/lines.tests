import server/scenarios { kill, start }
import ./scenes { hire_crew, with_server }

test "a line's name is taken for good" with scenarios {
  with_server(() => {
    engineer = hire_crew().engineer
    expect engineer.post("/lines", `{"name":"pumps","stations":0}`).status() == 400
    expect engineer.post("/lines", `{"name":"pumps","stations":101}`).status() == 400
    expect engineer.post("/lines", `{"name":"pumps","stations":6}`).status() == 201

    kill()
    start([])
    expect engineer.post("/lines", `{"name":"pumps","stations":3}`).text_at("error") == "taken"
  })
}

test "the lines are listed by name, a page at a time" with scenarios {
  with_server(() => {
    engineer = hire_crew().engineer
    _ = engineer.post("/lines", `{"name":"pumps","stations":6}`)
    _ = engineer.post("/lines", `{"name":"fans","stations":3}`)

    first = engineer.get("/lines?limit=1")
    expect first.json_at("items") == `[{"name":"fans","stations":3,"version":0}]`
    expect engineer.get("/lines?from=" + first.text_at("next")).body
      == `{"items":[{"name":"pumps","stations":6,"version":0}]}`
  })
}
