// The instructions for a pump, which is built on a line of six stations.
import random
import ./names { Name, Station }
import ./plan { CatchUpStations, Operation, Plan, Prerequisites }
import ./stamp { Stamp }
import ./unit { Unit }

pub fn by_ann() -> Stamp { Stamp { by: "ann", at: Moment.epoch() } }

pub fn operation(
  take id: Name,
  station: Station,
  take after: Prerequisites = [],
  take catch_up_at: CatchUpStations = [],
) -> Operation {
  Operation { instruction: "Fit the {id} at station {station}.", id, station, after, catch_up_at }
}

// The screw is at station 5.
pub fn pump() -> List<Operation> {
  [
    operation("base", 1),
    operation("motor", 3, after: ["base"]),
    operation("screw", 5, after: ["base"]),
    operation("cover", 6, after: ["motor", "screw"]),
  ]
}

pub fn pump_plan() -> Plan { Plan(6, pump()) }

// The screw has moved to station 2.
pub fn pump_with_early_screw(take catch_up_at: CatchUpStations) -> List<Operation> {
  [
    operation("base", 1),
    operation("screw", 2, ["base"], catch_up_at),
    operation("motor", 3, after: ["base"]),
    operation("cover", 6, after: ["motor", "screw"]),
  ]
}

// Most of five operations, in any order and at any stations, so that two lists overlap.
pub fn random_operations(edit rng: random.Rng) -> List<Operation> {
  var ids: List<Name> = ["base", "motor", "screw", "seal", "cover"]
  rng.shuffle(edit ids)
  stations = ids.map(_ => 1 + rng.below(6)).sorted()

  var listed = List<Operation>()
  for index, id in ids {
    if rng.below(8) == 0 { continue }

    var after = List<Name>(), catch_up_at = List<Station>()
    for earlier in listed {
      if rng.below(3) == 0 { after.push(earlier.id) }
    }

    for later in stations[index] + 1..=6 {
      if rng.below(2) == 0 { catch_up_at.push(later) }
    }

    listed.push(operation(id, stations[index], after, catch_up_at))
  }

  listed
}

// A unit on version 1 of `pump`, which has had all of its work up to and including this station.
pub fn pump_after(last: Int) -> Unit {
  var unit = Unit("pumps", pump_plan(), 1)
  for station in 1..=last {
    unit.scan(station)
    for index in unit.sign_offs.size..unit.issued {
      unit.record_step(pump_plan(), index + 1, by_ann())
    }
  }

  unit
}

// The same at station 3, once version 2 has required the base and the motor.
pub fn held_pump() -> Unit {
  var unit = pump_after(3)
  unit.owe(Plan(6, pump(), ["base", "motor"]), 2)
  unit
}

// At station 3, with the motor issued, one rework of the base done and another still open.
pub fn busy_pump() -> Unit {
  var unit = pump_after(2)
  unit.scan(3)
  unit.order_rework("base", version: 1, "loose", by_ann())
  unit.record_rework(pump_plan(), 1, by_ann())
  unit.order_rework("base", version: 1, "still loose", by_ann())
  unit
}
