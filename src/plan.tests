import ./samples { pump, pump_with_early_screw }

expect Plan(6, pump()).operations.values() == pump()
expect Plan(6, pump_with_early_screw([6, 3])).operations.size == 4

fn flaw_with(take last: Operation) -> Flaw? {
  _ = Plan(8, pump() + [last]) catch invalid {
    expect invalid.index == 4
    return invalid.flaw
  }

  none
}

test "a plan is refused for the operation that can't be followed" {
  expect flaw_with(samples.operation("label", 6, after: ["cover"], catch_up_at: [8])) is none
  expect flaw_with(samples.operation("screw", 7)) == :duplicate_id
  expect flaw_with(samples.operation("label", 9)) == :unknown_station
  expect flaw_with(samples.operation("label", 7, catch_up_at: [8, 9])) == :unknown_station
  expect flaw_with(samples.operation("label", 5)) == :out_of_station_order
  expect flaw_with(samples.operation("label", 7, after: ["paint"])) == :unmet_prerequisite
  expect flaw_with(samples.operation("label", 7, after: ["label"])) == :unmet_prerequisite
  expect flaw_with(samples.operation("label", 7, catch_up_at: [8, 7])) == :early_catch_up
}

test "a cycle of prerequisites is refused" {
  cycle = [samples.operation("a", 1, after: ["b"]), samples.operation("b", 1, after: ["a"])]
  expect Plan(1, cycle) fails InvalidPlan { index: 0, flaw: :unmet_prerequisite }
}
