// Helpers for the tests on a line of four stations, where each operation needs the one before.
import json
import server/scenarios { Reply }
import ./plan { CatchUpStations, Operation }
import ./samples { operation }
import ./scenes { Crew, build, draft_and_release, open_line, rows, start_unit }

// One operation at each of four stations, with these in a new wording.
pub fn chain(reworded: [Text] = []) -> List<Operation> {
  var listed: List<Operation> = [
    operation("base", 1),
    operation("screw", 2, after: ["base"]),
    operation("cover", 3, after: ["screw"]),
    operation("test", 4, after: ["cover"]),
  ]

  for edit it in listed {
    if reworded.any(id => id == it.id) { it.instruction = "Fit the {it.id} with care." }
  }

  listed
}

pub fn sealed(take catch_up_at: CatchUpStations) -> List<Operation> {
  [operation("seal", 1, [], catch_up_at)] + chain()
}

// Releases `chain`, and builds each of these units through its station.
pub fn line_with(units: [(Str, Int)]) -> Crew {
  crew = open_line(stations: 4)
  _ = draft_and_release(crew, 0, chain())
  for (serial, station) in units {
    _ = start_unit(crew, serial)
    _ = build(crew, serial, 1, station)
  }

  crew
}

pub fn torque_fix(crew: Crew) -> Reply { draft_and_release(crew, 1, chain(["screw"]), ["screw"]) }

// Returns the status, followed by the code if it's a refusal.
pub fn outcome(reply: Reply) -> Text {
  if reply.status() < 400 {
    "{reply.status()}"
  } else {
    "{reply.status()} " + reply.text_at("error")
  }
}

pub fn record(crew: Crew, serial: Str, list: Str, number: Int) -> Text {
  outcome(crew.operator.post("/units/{serial}/{list}/{number}/done", ""))
}

pub fn order_for(id: Str) -> Text {
  json.object().put("operation", id).put("reason", "Checked").finish()
}

pub fn rework(crew: Crew, serial: Str, id: Str) -> Reply {
  crew.supervisor.post("/units/{serial}/reworks", order_for(id))
}

pub fn cancel(crew: Crew, serial: Str, number: Int) -> Text {
  outcome(crew.supervisor.post("/units/{serial}/reworks/{number}/cancel", ""))
}

pub fn waive(crew: Crew, serial: Str, id: Str) -> Reply {
  crew.supervisor.post("/units/{serial}/waivers", order_for(id))
}

pub fn shown(crew: Crew, serial: Str, field: Str) -> Text {
  crew.operator.get("/units/{serial}").json_at(field)
}

pub fn units_on_line(crew: Crew) -> List<Text> {
  rows(crew.operator.get("/lines/pumps/units"), "units", ["serial"])
}

pub fn units_needing(crew: Crew, version: Int) -> Int {
  crew.operator.get("/lines/pumps/versions/{version}").int_at("units_needing")
}
