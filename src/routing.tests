import random
import ./model { can_finish }
import ./samples { pump, pump_with_early_screw }

// Takes a unit as far as `reached` under one list, and describes what it has left under another,
// with a ! after each catch-up.
fn rest(first: [Operation], reached: Position, second: [Operation]) -> Text {
  issued = route([], 0, Plan(6, first), 1).filter(step => step.station <= reached)
  steps = route(issued, reached, Plan(6, second), 2)
  expect steps[..issued.size] == issued
  steps[issued.size..].map(step => describe(step)).join(" ")
}

fn describe(step: Step) -> Text {
  mark = if step.is_catch_up { "!" } else { "" }
  "{step.operation}@{step.station}{mark}"
}

test "a screw moves from station 5 to station 2" {
  moved = pump_with_early_screw([5])
  expect rest(pump(), 0, moved) == "base@1 screw@2 motor@3 cover@6"
  expect rest(pump(), 1, moved) == "screw@2 motor@3 cover@6"
  expect rest(pump(), 2, moved) == "motor@3 screw@5! cover@6"
  expect rest(pump(), each(3, 4), moved) == "screw@5! cover@6"
  expect rest(pump(), 5, moved) == "cover@6"
  expect rest(pump(), 6, moved) == ""
}

test "a unit that has passed every station for the screw can't switch" {
  stuck = Obstacle { reason: :no_catch_up, operation: "screw" }
  expect rest(pump(), each(2, 3, 4), pump_with_early_screw([])) fails Obstacle(e) and e == stuck
  expect rest(pump(), 4, pump_with_early_screw([3, 4])) fails Obstacle(e) and e == stuck
}

test "a catch-up goes to the first station ahead, however they're listed" {
  expect rest(pump(), 3, pump_with_early_screw([6, 4, 3, 4])) == "screw@4! cover@6"
}

test "a catch-up comes before the work that needs it at the same station" {
  expect rest(pump(), 4, pump_with_early_screw([6])) == "screw@6! cover@6"
}

test "a screw that moves down the line isn't fitted twice" {
  expect rest(pump_with_early_screw([]), 3, pump()) == "cover@6"
}

test "a unit that has the screw doesn't also get the rivet that replaces it" {
  (screwed, riveted) = ([samples.operation("screw", 2)], [samples.operation("rivet", 5)])
  expect rest(screwed, 1, riveted) == "rivet@5"
  expect rest(screwed, 2, riveted) fails Obstacle { reason: :dropped, operation: "screw" }
}

test "a seal can't be caught up under a cover that's already on" {
  sealed = [samples.operation("seal", 1, [], [6]), samples.operation("cover", 2, ["seal"])]
  expect rest([samples.operation("cover", 2)], 2, sealed) fails Obstacle {
    reason: :out_of_order,
    operation: "cover",
  }
}

test "work waits for a catch-up only if it can be caught up itself" {
  (plain, seal) = ([samples.operation("cover", 3)], samples.operation("seal", 1, [], [4]))
  expect rest(plain, 2, [seal, samples.operation("cover", 3, ["seal"], [5])]) == "seal@4! cover@5!"
  expect rest(plain, 2, [seal, samples.operation("cover", 3, ["seal"])]) fails Obstacle {
    reason: :no_catch_up,
    operation: "cover",
  }
}

test "a unit is held back only if there's no way for it to switch" (seed: u64) {
  var rng = random.new(seed)
  for _ in 0..10 {
    (first, second) = (samples.random_operations(edit rng), samples.random_operations(edit rng))
    (steps, plan) = (route([], 0, Plan(6, first), 1), Plan(6, second))
    expect steps.map(step => describe(step)) == first.map(it => "{it.id}@{it.station}")

    for reached in 0..=6 {
      issued = steps.filter(step => step.station <= reached)
      if can_finish(issued.map(step => step.operation), reached + 1, second) {
        expect route(issued, reached, plan, 2).size == second.size
      } else {
        expect route(issued, reached, plan, 2) fails Obstacle { .. }
      }
    }
  }
}
