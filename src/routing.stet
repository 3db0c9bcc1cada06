// Works out the steps that take a unit from where it is to the end of the line, under a plan.
import json { Json }
import ./names { Station }
import ./plan { Operation, Plan }

// The last station that scanned a unit, or 0 if none has.
pub type Position = Int where 0 <= it <= 100

// One operation for one unit. `version` is the one whose wording the operator is shown.
pub data Step { operation: Text, station: Station, version: Int, is_catch_up: Bool }

// Why a unit can't follow a plan.
pub data Obstacle { reason: ObstacleKind, operation: Text }
pub Obstacle is Json

pub type ObstacleKind =
  | dropped       // The unit has had the operation, and the plan doesn't have it.
  | out_of_order  // The unit had the operation before one that the plan puts first.
  | no_catch_up   // The unit needs the operation, and no station ahead can do it in a valid order.

// Each of the plan's operations is there exactly once, and nothing else is.
pub spec fn has_each_once(steps: [Step], plan: Plan) -> Bool {
  every id: Text {
    steps.count(step => step.operation == id) == if plan.operations.has(id) { 1 } else { 0 }
  }
}

// Each step comes after all of its prerequisites.
pub spec fn is_in_order(steps: [Step], plan: Plan) -> Bool {
  every i in 0..steps.size {
    plan.operations.get(steps[i].operation) is some(operation) and every id in operation.after {
      any j in 0..i { steps[j].operation == id }
    }
  }
}

// In steps that are in order, all that a step depends on comes before it.
pub proof fn dependencies_come_first(steps: [Step], plan: Plan, at: Int, needed: Text) {
  require is_in_order(steps, plan), 0 <= at < steps.size
  claim if plan.depends_on(steps[at].operation, needed) {
    any earlier in 0..at { steps[earlier].operation == needed }
  }

  decreases at

  plan.follow_one_link(steps[at].operation, needed)
  prove every earlier in 0..at {
    if plan.depends_on(steps[earlier].operation, needed) {
      any j in 0..earlier { steps[j].operation == needed }
    }
  } by {
    dependencies_come_first(steps, plan, earlier, needed)
  }
}

// The unit never has to go back up the line.
pub spec fn only_moves_forward(steps: [Step]) -> Bool {
  every i in 1..steps.size { steps[i - 1].station <= steps[i].station }
}

// The step is at its operation's own station, or else is marked as a catch-up and is at a station
// that the engineer listed for that.
pub spec fn is_at_allowed_station(step: Step, plan: Plan) -> Bool {
  plan.operations.get(step.operation) is some(operation)
    and if step.is_catch_up {
      operation.catch_up_at.has(step.station)
    } else {
      step.station == operation.station
    }
}

// The steps begin with the issued ones, and the rest are this version's, at stations that can do
// them, from the one after `reached` up to `last`.
pub spec fn continues(
  steps: [Step],
  issued: [Step],
  reached: Int,
  last: Int,
  plan: Plan,
  version: Int,
) -> Bool {
  issued.size <= steps.size
    and (every i in 0..issued.size { steps[i] == issued[i] })
    and every i in issued.size..steps.size {
      reached < steps[i].station <= last
        and steps[i].version == version
        and is_at_allowed_station(steps[i], plan)
    }
}

// The steps are one way for a unit to keep what it was issued, and finish under the plan.
pub spec fn is_way(steps: [Step], issued: [Step], reached: Int, plan: Plan, version: Int) -> Bool {
  has_each_once(steps, plan)
    and is_in_order(steps, plan)
    and only_moves_forward(steps)
    and continues(steps, issued, reached, plan.stations, plan, version)
}

// The obstacle's operation is what its reason says: had and dropped, had too soon, or still
// missing.
spec fn is_true_of(obstacle: Obstacle, issued: [Step], plan: Plan) -> Bool {
  id = obstacle.operation
  has_had_it = any step in issued { step.operation == id }
  match obstacle.reason {
    :dropped => has_had_it and not plan.operations.has(id)
    :out_of_order => plan.operations.get(id) is some(operation) and any i, step in issued {
      step.operation == id and any needed in operation.after {
        every j in 0..i { issued[j].operation != needed }
      }
    }
    :no_catch_up => plan.operations.has(id) and not has_had_it
  }
}

// The start of a list of steps that follows the plan. `had` saves searching them.
type Route { plan: read Plan, steps: List<Step> = [], had: Set<Text> = Set() }
  claim every id: Text {
    @steps.count(step => step.operation == id) == if @had.has(id) { 1 } else { 0 }
  }
  claim every id in @had { @plan.operations.has(id) }
  claim is_in_order(@steps, @plan)

fn Route.is_ready_for(self, operation: Operation) -> Bool {
  operation.after.all(id => @had.has(id))
}

fn Route.add(edit self, step: Step) {
  require not @had.has(step.operation)
  proved require @plan.operations.get(step.operation) is some(operation)
    and @is_ready_for(operation)
  claim @steps == old @steps + [step]

  @had.add(step.operation)
  @steps.push(step)
}

// Returns all the steps of a unit that has been `issued` some as far as the station it has
// `reached`, and follows `plan` from there. Fails with an Obstacle if it can't.
//
// Each missing operation goes to the first station ahead that can do it once its prerequisites are
// met. Doing one sooner never rules another out, so if this finds no way there is none.
pub fn route(issued: [Step], reached: Position, plan: Plan, version: Int) -> List<Step> {
  proved require only_moves_forward(issued), every step in issued { step.station <= reached }
  claim if succeeds { has_each_once(result, plan) }
  claim if succeeds { is_in_order(result, plan) }
  claim if succeeds { only_moves_forward(result) }
  claim if succeeds {
    continues(result, issued, reached, plan.stations, plan, version)
  }

  claim if fails {
    every way: List<Step> { not is_way(way, issued, reached, plan, version) }
  }

  claim if fails obstacle { is_true_of(obstacle, issued, plan) }

  var so_far = Route { plan }
  for index, step in issued {
    invariant so_far.steps == issued[..index]

    prove every j in 0..index { so_far.had.has(issued[j].operation) }
    prove every way: List<Step> {
      if is_way(way, issued, reached, plan, version) {
        way[index] == step and every j in 0..index { so_far.had.has(way[j].operation) }
      }
    }

    id = step.operation
    operation = plan.operations.get(id) else fail Obstacle { reason: :dropped, operation: id }
    if not so_far.is_ready_for(operation) { fail Obstacle { reason: :out_of_order, operation: id } }
    so_far.add(step)
  }

  for station in reached + 1..plan.stations + 1 {
    invariant continues(so_far.steps, issued, reached, station - 1, plan, version)
    invariant every step in issued { so_far.had.has(step.operation) }

    // No way could have had an operation by now that this one hasn't.
    invariant every way: List<Step> {
      if is_way(way, issued, reached, plan, version) {
        every step in way {
          if step.station < station { so_far.had.has(step.operation) }
        }
      }
    }

    for id, operation in plan.operations {
      invariant every way: List<Step> {
        if is_way(way, issued, reached, plan, version) {
          every step in way {
            if step.station < station
                or (step.station == station and not _rest.has(step.operation)) {
              so_far.had.has(step.operation)
            }
          }
        }
      }

      is_catch_up = station != operation.station
      if is_catch_up and not operation.catch_up_at.has(station) { continue }
      if so_far.had.has(id) or not so_far.is_ready_for(operation) { continue }
      so_far.add(Step { operation: id, station, version, is_catch_up })
    }
  }

  prove every step in issued { so_far.had.has(step.operation) }
  for id, _ in plan.operations {
    if not so_far.had.has(id) { fail Obstacle { reason: :no_catch_up, operation: id } }
  }

  so_far.steps
}
