import server/scenarios { kill, start }
import ./scenes { hire_crew, with_server }

test "a line's name is taken for good" with scenarios {
  with_server(() => {
    engineer = hire_crew().engineer
    expect engineer.post("/lines", `{"name":"pumps","stations":0}`).status() == 400
    expect engineer.post("/lines", `{"name":"pumps","stations":101}`).status() == 400
    expect engineer.post("/lines", `{"name":"pumps","stations":6}`).status() == 201

    kill()
    start([])
    expect engineer.post("/lines", `{"name":"pumps","stations":3}`).text_at("error") == "taken"
  })
}
