// These tests run the real server on a simulated network, disk and clock.
import server/scenarios { TestClient, anonymous, as_user, kill, start }

fn with_server(scenario: fn()) { scenarios.run(main, scenario) }

fn sign_up(name: Str) -> TestClient {
  as_user(name).with_login(anonymous().post("/join", "name={name}&password={name}+password", :form))
}

test "a line's name is taken for good" with scenarios {
  with_server(() => {
    ann = sign_up("ann")
    expect ann.post("/lines", `{"name":"pumps","stations":0}`).status() == 400
    expect ann.post("/lines", `{"name":"pumps","stations":6}`).status() == 201

    kill()
    start([])
    expect ann.post("/lines", `{"name":"pumps","stations":3}`).text_at("error") == "taken"
  })
}
