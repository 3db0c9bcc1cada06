// Instructions and fixes for a line of four stations, where each operation needs the one before.
import server/scenarios { Reply }
import ./plan { CatchUpStations, Instruction, Operation }
import ./samples { operation }
import ./scenes { Crew, draft_and_release }

// One operation at each of four stations, with these in a new wording.
pub fn chain(reworded: [Text] = []) -> List<Operation> {
  var listed: List<Operation> = [
    operation("base", 1),
    operation("screw", 2, after: ["base"]),
    operation("cover", 3, after: ["screw"]),
    operation("test", 4, after: ["cover"]),
  ]

  for edit it in listed {
    if reworded.any(id => id == it.id) { it.instruction = "Fit the {it.id} with care." }
  }

  listed
}

pub fn sealed(take catch_up_at: CatchUpStations) -> List<Operation> {
  [operation("seal", 1, [], catch_up_at)] + chain()
}

pub fn with_torque(take listed: List<Operation>, torque: Instruction) -> List<Operation> {
  for edit it in listed {
    if it.id == "screw" { it.instruction = torque }
  }

  listed
}

pub fn torque_fix(crew: Crew) -> Reply { draft_and_release(crew, 1, chain(["screw"]), ["screw"]) }
pub fn seal_fix(crew: Crew) -> Reply { draft_and_release(crew, 1, sealed([2]), ["seal"]) }
