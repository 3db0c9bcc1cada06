// The instructions for a pump, which is built on a line of six stations.
import ./names { Name, Station }
import ./plan { CatchUpStations, Operation, Prerequisites }

pub fn operation(
  take id: Name,
  station: Station,
  take after: Prerequisites = [],
  take catch_up_at: CatchUpStations = [],
) -> Operation {
  Operation { instruction: "Fit the {id} at station {station}.", id, station, after, catch_up_at }
}

// The screw is at station 5.
pub fn pump() -> List<Operation> {
  [
    operation("base", 1),
    operation("motor", 3, after: ["base"]),
    operation("screw", 5, after: ["base"]),
    operation("cover", 6, after: ["motor", "screw"]),
  ]
}

// The screw has moved to station 2.
pub fn pump_with_early_screw(take catch_up_at: CatchUpStations) -> List<Operation> {
  [
    operation("base", 1),
    operation("screw", 2, ["base"], catch_up_at),
    operation("motor", 3, after: ["base"]),
    operation("cover", 6, after: ["motor", "screw"]),
  ]
}
