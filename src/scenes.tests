// Helpers for the tests that run the real server on a simulated network, disk and clock.
import json
import server/scenarios { Reply, TestClient, anonymous, as_user }
import ./access { Role }
import ./main
import ./plan { Operation }

pub data Crew { engineer: TestClient, supervisor: TestClient, operator: TestClient }

pub fn with_server(scene: fn()) {
  scenarios.run(main.main, settings: ["ADMIN_NAME=admin", "ADMIN_PASSWORD=admin's password"], scene)
}

pub fn logged_in(name: Str) -> TestClient {
  body = json.object().put("name", name).put("password", "{name}'s password").finish()
  as_user(name).with_login(anonymous().post("/login", body))
}

pub fn hire(admin: TestClient, name: Str, role: Role) -> TestClient {
  body = json.object().put("password", "{name}'s password").put("role", role.name).finish()
  expect admin.put("/people/{name}", body).status() == 204
  logged_in(name)
}

pub fn hire_crew(shift: Str = "day") -> Crew {
  admin = logged_in("admin")
  Crew {
    engineer: hire(admin, "{shift}-engineer", :engineer),
    supervisor: hire(admin, "{shift}-supervisor", :supervisor),
    operator: hire(admin, "{shift}-operator", :operator),
  }
}

// Adds the line "pumps", and returns its crew.
pub fn open_line(stations: Int = 6) -> Crew {
  crew = hire_crew()
  body = json.object().put("name", "pumps").put("stations", stations).finish()
  expect crew.engineer.post("/lines", body).status() == 201
  crew
}

pub fn post_draft(
  crew: Crew,
  based_on: Int,
  operations: [Operation],
  required: [Text] = [],
) -> Reply {
  var body = json.object().put("based_on", based_on).put("operations", operations)
  if not required.is_empty() { body = body.put("required", required) }
  crew.engineer.post("/lines/pumps/drafts", body.finish())
}

// Adds a draft, and returns its path.
pub fn draft_path(
  crew: Crew,
  based_on: Int,
  operations: [Operation],
  required: [Text] = [],
) -> Text {
  "/lines/pumps/drafts/" + post_draft(crew, based_on, operations, required).text_at("id")
}

// Adds a draft and releases it.
pub fn draft_and_release(
  crew: Crew,
  based_on: Int,
  operations: [Operation],
  required: [Text] = [],
) -> Reply {
  reply = crew.supervisor.post(draft_path(crew, based_on, operations, required) + "/release", "")
  expect reply.status() == 201
  reply
}

pub fn start_unit(crew: Crew, serial: Str) -> Reply {
  crew.operator.post("/lines/pumps/units", json.object().put("serial", serial).finish())
}

pub fn scan_at(crew: Crew, serial: Str, station: Int) -> Reply {
  crew.operator.post("/units/{serial}/scan", json.object().put("station", station).finish())
}

// Reads one of a reply's lists, with these fields of each item joined by spaces.
pub fn rows(reply: Reply, list: Str, fields: [Str]) -> List<Text> {
  List.filled_by(reply.int_at("{list}.size"), index => {
    fields.map(field => reply.json_at("{list}.{index}.{field}").replace(`"`, "")).join(" ")
  })
}

// Does whatever the scans say from one station through another, and returns what that was.
pub fn build(crew: Crew, serial: Str, first: Int, last: Int) -> List<Text> {
  var work = List<Text>()
  for station in first..=last {
    reply = scan_at(crew, serial, station)
    for index in 0..reply.int_at("steps.size") {
      number = reply.int_at("steps.{index}.number")
      expect crew.operator.post("/units/{serial}/steps/{number}/done", "").status() == 204
      work.push(reply.text_at("steps.{index}.operation") + "@{station}")
    }
  }

  work
}
