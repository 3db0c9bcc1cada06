// Helpers for the tests that run the real server on a simulated network, disk and clock. They suit
// any line. One that sends a request returns the reply, or its `outcome` if success has no body.
import json
import server/scenarios { Reply, TestClient, anonymous, as_user }
import ./access { Role }
import ./main
import ./plan { Operation }

// The people who send the requests, and the line that they're working on.
pub data Crew { line: Text, engineer: TestClient, supervisor: TestClient, operator: TestClient }

pub fn with_server(scene: fn()) {
  scenarios.run(main.main, settings: ["ADMIN_NAME=admin", "ADMIN_PASSWORD=admin's password"], scene)
}

pub fn logged_in(name: Str) -> TestClient {
  body = json.object().put("name", name).put("password", "{name}'s password").finish()
  as_user(name).with_login(anonymous().post("/login", body))
}

pub fn hire(admin: TestClient, name: Str, role: Role) -> TestClient {
  body = json.object().put("password", "{name}'s password").put("role", role.name).finish()
  expect admin.put("/people/{name}", body).status() == 204
  logged_in(name)
}

pub fn hire_crew(shift: Str = "day", line: Str = "pumps") -> Crew {
  admin = logged_in("admin")
  Crew {
    line,
    engineer: hire(admin, "{shift}-engineer", :engineer),
    supervisor: hire(admin, "{shift}-supervisor", :supervisor),
    operator: hire(admin, "{shift}-operator", :operator),
  }
}

// The same crew with one person doing every job, to try a request as someone else.
pub fn done_by(crew: Crew, person: TestClient) -> Crew {
  Crew { line: crew.line, engineer: person, supervisor: person, operator: person }
}

// Reading replies

// Returns the status, followed by the code if it's a refusal.
pub fn outcome(reply: Reply) -> Text {
  if reply.status() < 400 {
    "{reply.status()}"
  } else {
    "{reply.status()} " + reply.text_at("error")
  }
}

// Reads one of a reply's lists, with these fields of each item joined by spaces.
pub fn rows(reply: Reply, list: Str, fields: [Str]) -> List<Text> {
  List.filled_by(reply.int_at("{list}.size"), index => {
    fields.map(field => reply.json_at("{list}.{index}.{field}").replace(`"`, "")).join(" ")
  })
}

// Reads `reworked` or `held` from a release's reply, with rows such as "A [base,screw]".
pub fn owing(impact: Reply, list: Str) -> List<Text> {
  rows(impact, list, ["serial", "operations"])
}

// Lines, drafts and versions

// Adds a line, and returns the same people working on that.
pub fn add_line(crew: Crew, line: Str, stations: Int = 6) -> Crew {
  body = json.object().put("name", line).put("stations", stations).finish()
  expect crew.engineer.post("/lines", body).status() == 201
  Crew { ..crew, line }
}

// Hires a crew, and adds its line.
pub fn open_line(stations: Int = 6) -> Crew {
  crew = hire_crew()
  add_line(crew, crew.line, stations)
}

// Opens a line that ends at the last operation's station, and releases these as its version 1. Then
// it starts each unit, and builds it through the station that's paired with its serial number.
pub fn line_with(operations: [Operation], units: [(Str, Int)]) -> Crew {
  crew = open_line(stations: operations[operations.size - 1].station)
  _ = draft_and_release(crew, 0, operations)
  for (serial, station) in units {
    _ = start_unit(crew, serial)
    _ = build(crew, serial, 1, station)
  }

  crew
}

pub fn post_draft(
  crew: Crew,
  based_on: Int,
  operations: [Operation],
  required: [Text] = [],
) -> Reply {
  var body = json.object().put("based_on", based_on).put("operations", operations)
  if not required.is_empty() { body = body.put("required", required) }
  crew.engineer.post("/lines/{crew.line}/drafts", body.finish())
}

// Adds a draft, and returns its path.
pub fn draft_path(
  crew: Crew,
  based_on: Int,
  operations: [Operation],
  required: [Text] = [],
) -> Text {
  "/lines/{crew.line}/drafts/" + post_draft(crew, based_on, operations, required).text_at("id")
}

pub fn preview_draft(crew: Crew, path: Str) -> Reply { crew.engineer.get("{path}/impact") }
pub fn release_draft(crew: Crew, path: Str) -> Reply { crew.supervisor.post("{path}/release", "") }

pub fn draft_and_release(
  crew: Crew,
  based_on: Int,
  operations: [Operation],
  required: [Text] = [],
) -> Reply {
  reply = release_draft(crew, draft_path(crew, based_on, operations, required))
  expect reply.status() == 201
  reply
}

pub fn units_needing(crew: Crew, version: Int) -> Int {
  crew.operator.get("/lines/{crew.line}/versions/{version}").int_at("units_needing")
}

// Units

pub fn start_unit(crew: Crew, serial: Str) -> Reply {
  crew.operator.post("/lines/{crew.line}/units", json.object().put("serial", serial).finish())
}

pub fn units_on_line(crew: Crew) -> List<Text> {
  rows(crew.operator.get("/lines/{crew.line}/units"), "units", ["serial"])
}

pub fn unit_record(crew: Crew, serial: Str) -> Reply { crew.operator.get("/units/{serial}") }

// One field of the unit's record, as JSON.
pub fn shown(crew: Crew, serial: Str, field: Str) -> Text {
  unit_record(crew, serial).json_at(field)
}

pub fn scan_at(crew: Crew, serial: Str, station: Int) -> Reply {
  crew.operator.post("/units/{serial}/scan", json.object().put("station", station).finish())
}

// `list` is "steps" or "reworks".
pub fn record(crew: Crew, serial: Str, list: Str, number: Int) -> Text {
  outcome(crew.operator.post("/units/{serial}/{list}/{number}/done", ""))
}

// Does whatever the scans say from one station through another, and returns what that was.
pub fn build(crew: Crew, serial: Str, first: Int, last: Int) -> List<Text> {
  var work = List<Text>()
  for station in first..=last {
    reply = scan_at(crew, serial, station)
    for index in 0..reply.int_at("steps.size") {
      expect record(crew, serial, "steps", reply.int_at("steps.{index}.number")) == "204"
      work.push(reply.text_at("steps.{index}.operation") + "@{station}")
    }
  }

  work
}

// A supervisor's decisions

fn decision(id: Str, reason: Str) -> Text {
  json.object().put("operation", id).put("reason", reason).finish()
}

pub fn rework(crew: Crew, serial: Str, id: Str, reason: Str = "Checked") -> Reply {
  crew.supervisor.post("/units/{serial}/reworks", decision(id, reason))
}

pub fn cancel(crew: Crew, serial: Str, number: Int) -> Text {
  outcome(crew.supervisor.post("/units/{serial}/reworks/{number}/cancel", ""))
}

pub fn waive(crew: Crew, serial: Str, id: Str, reason: Str = "Checked") -> Reply {
  crew.supervisor.post("/units/{serial}/waivers", decision(id, reason))
}

pub fn scrap_unit(crew: Crew, serial: Str) -> Text {
  outcome(crew.supervisor.post("/units/{serial}/scrap", ""))
}
