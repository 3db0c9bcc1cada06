// What callers are shown of a unit.
import json { Json }
import ./plan { Plan }
import ./routing { has_each_once, is_in_order }
import ./stamp { Stamp }
import ./state { State }
import ./unit { Rework, Unit, Waiver, has_work_here, is_open, is_owed, waits_for_debt }

// A unit's whole record.
pub data UnitView {
  serial: Text,
  line: Text,
  version: Int,
  station: Int,
  is_finished: Bool,
  scrapped: Stamp?,
  steps: List<StepView>,
  reworks: List<ReworkView>,
  owes: List<Text>,
  waivers: List<WaiverView>,
}

pub UnitView is Json

pub data StepView {
  number: Int,
  operation: Text,
  station: Int,
  version: Int,
  is_catch_up: Bool,
  done: Stamp?,
}

pub data ReworkView {
  number: Int,
  operation: Text,
  version: Int,
  reason: Text,
  ordered: Stamp,
  done: Stamp?,
  cancelled: Stamp?,
}

pub data WaiverView { number: Int, operation: Text, reason: Text, waived: Stamp }

pub fn UnitView.new(serial: Str, unit: Unit) -> UnitView {
  var steps = List<StepView>()
  for index, step in unit.steps {
    steps.push(StepView {
      number: index + 1,
      operation: step.operation,
      station: step.station,
      version: step.version,
      is_catch_up: step.is_catch_up,
      done: unit.sign_offs.get(index),
    })
  }

  var reworks = List<ReworkView>()
  for index, rework in unit.reworks {
    Rework { operation, version, reason, ordered, done, cancelled, .. } = rework
    reworks.push(ReworkView {
      number: index + 1,
      operation,
      version,
      reason,
      ordered,
      done,
      cancelled,
    })
  }

  var waivers = List<WaiverView>()
  for index, waiver in unit.waivers {
    Waiver { operation, reason, waived } = waiver
    waivers.push(WaiverView { number: index + 1, operation, reason, waived })
  }

  UnitView {
    serial,
    line: unit.line,
    version: unit.version,
    station: unit.reached,
    is_finished: unit.is_finished(),
    scrapped: unit.scrapped,
    steps,
    reworks,
    owes: unit.owes(),
    waivers,
  }
}

// A unit in its line's list.
pub data UnitSummary { serial: Text, station: Int, version: Int, owes: List<Text> }

pub fn UnitSummary.new(take serial: Text, unit: Unit) -> UnitSummary {
  UnitSummary { serial, station: unit.reached, version: unit.version, owes: unit.owes() }
}

// The reply to a scan, which is what's left to do at the unit's station. Rework comes first.
pub data WorkView {
  serial: Text,
  line: Text,
  station: Int,
  reworks: List<ReworkToDo>,
  steps: List<StepToDo>,
  owes: List<Text>,
}

pub WorkView is Json

pub data ReworkToDo { number: Int, operation: Text, version: Int, reason: Text, instruction: Text }

pub data StepToDo {
  number: Int,
  operation: Text,
  version: Int,
  is_catch_up: Bool,
  instruction: Text,
}

// The list is the unit's unrecorded steps at its station, each once and in order, and each in the
// wording of the version that the step names.
spec fn lists_steps_left(listed: [StepToDo], state: State, unit: Unit) -> Bool {
  (every i, step in unit.steps {
    is_left = step.station == unit.reached and i >= unit.sign_offs.size
    is_left == any item in listed { item.number == i + 1 }
  })
    and (every i in 1..listed.size { listed[i - 1].number < listed[i].number })
    and every item in listed {
      unit.steps.get(item.number - 1) is some(step)
        and item.operation == step.operation
        and item.version == step.version
        and item.is_catch_up == step.is_catch_up
        and state.words(unit.line, step.version, step.operation, item.instruction)
    }
}

// The same for the unit's open reworks, which are in the order that it first had their operations.
spec fn lists_reworks_left(listed: [ReworkToDo], state: State, unit: Unit) -> Bool {
  (every i, rework in unit.reworks {
    is_open(rework) == any item in listed { item.number == i + 1 }
  })
    and (every i in 0..listed.size {
      every j in 0..i {
        listed[j].number != listed[i].number
          and not unit.had_before(listed[i].operation, listed[j].operation)
      }
    })
    and every item in listed {
      unit.reworks.get(item.number - 1) is some(rework)
        and item.operation == rework.operation
        and item.version == rework.version
        and item.reason == rework.reason
        and state.words(unit.line, rework.version, rework.operation, item.instruction)
    }
}

pub spec fn WorkView.shows(self, state: State, serial: Str, unit: Unit) -> Bool {
  @serial == serial
    and @line == unit.line
    and @station == unit.reached
    and lists_steps_left(@steps, state, unit)
    and lists_reworks_left(@reworks, state, unit)
    and every id: Text { @owes.has(id) == is_owed(unit, id) }
}

// The first thing listed can be recorded, unless it waits for a debt, which takes a supervisor.
// Nothing is listed only if there's nothing left to do.
pub spec fn WorkView.first_waits_only_for_debt(self, unit: Unit, plan: Plan) -> Bool {
  if @reworks.size > 0 {
    unit.can_record_rework(plan, @reworks[0].number)
      or waits_for_debt(unit, plan, @reworks[0].operation)
  } else if @steps.size > 0 {
    unit.can_record_step(plan, @steps[0].number) or waits_for_debt(unit, plan, @steps[0].operation)
  } else {
    not has_work_here(unit)
  }
}

// The unit's steps are in an order that its version allows, so the earliest open rework depends on
// no other.
pub proof fn first_never_waits_for_rework(
  view: WorkView,
  state: State,
  serial: Str,
  unit: Unit,
  plan: Plan,
) {
  require view.shows(state, serial, unit), unit.scrapped is none
  require has_each_once(unit.steps, plan), is_in_order(unit.steps, plan)

  about view.shows(state, serial, unit), view.first_waits_only_for_debt(unit, plan)
  claim view.first_waits_only_for_debt(unit, plan)

  if view.reworks.size > 0 {
    first = view.reworks[0].operation
    if unit.steps.find_where(step => step.operation == first) is some(at) {
      prove every rework in unit.reworks {
        if plan.depends_on(first, rework.operation) { unit.had_before(rework.operation, first) }
      } by {
        routing.dependencies_come_first(unit.steps, plan, at, rework.operation)
      }
    }
  }
}

fn reworks_to_do(state: State, unit: Unit) -> List<ReworkToDo> {
  claim lists_reworks_left(result, state, unit)

  var reworks = List<ReworkToDo>()
  for index, rework in unit.reworks {
    if not rework.is_open() { continue }

    Rework { operation, version, reason, .. } = rework
    instruction = state.instruction(unit.line, version, operation)
    reworks.push(ReworkToDo { number: index + 1, operation, version, reason, instruction })
  }

  spec as_ordered = reworks
  prove every i in 0..reworks.size {
    every j in 0..i { reworks[j].number < reworks[i].number }
  }

  prove every i, rework in unit.reworks {
    is_open(rework) == any item in reworks { item.number == i + 1 }
  }

  reworks.sort_by(rework => unit.place_of(rework.operation))
  prove every item in as_ordered { reworks.has(item) }
  prove every item in reworks { as_ordered.has(item) }
  prove every i in 0..reworks.size {
    every j in 0..i { reworks[j].number != reworks[i].number }
  }

  prove every i in 0..reworks.size {
    every j in 0..i {
      not unit.had_before(reworks[i].operation, reworks[j].operation)
    }
  }

  reworks
}

pub fn WorkView.new(state: State, serial: Str, unit: Unit) -> WorkView {
  claim result.shows(state, serial, unit)

  reworks = reworks_to_do(state, unit)
  var steps = List<StepToDo>()
  for index in unit.sign_offs.size..unit.issued {
    step = unit.steps[index]
    steps.push(StepToDo {
      number: index + 1,
      operation: step.operation,
      version: step.version,
      is_catch_up: step.is_catch_up,
      instruction: state.instruction(unit.line, step.version, step.operation),
    })
  }

  WorkView { serial, line: unit.line, station: unit.reached, reworks, steps, owes: unit.owes() }
}
