// Helpers for the tests that run the real server on a simulated network, disk and clock.
import json
import server/scenarios { TestClient, anonymous, as_user }
import ./access { Role }
import ./main

pub data Crew { engineer: TestClient, supervisor: TestClient, operator: TestClient }

pub fn with_server(scene: fn()) {
  scenarios.run(main.main, settings: ["ADMIN_NAME=admin", "ADMIN_PASSWORD=admin's password"], scene)
}

pub fn logged_in(name: Str) -> TestClient {
  body = json.object().put("name", name).put("password", "{name}'s password").finish()
  as_user(name).with_login(anonymous().post("/login", body))
}

pub fn hire(admin: TestClient, name: Str, role: Role) -> TestClient {
  body = json.object().put("password", "{name}'s password").put("role", role.name).finish()
  expect admin.put("/people/{name}", body).status() == 204
  logged_in(name)
}

pub fn hire_crew(shift: Str = "day") -> Crew {
  admin = logged_in("admin")
  Crew {
    engineer: hire(admin, "{shift}-engineer", :engineer),
    supervisor: hire(admin, "{shift}-supervisor", :supervisor),
    operator: hire(admin, "{shift}-operator", :operator),
  }
}
