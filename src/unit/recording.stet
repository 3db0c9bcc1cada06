// Recording a step or a rework, and what that has to wait for.
part of unit

// Something that the operation depends on is waiting for rework.
pub spec fn waits_for_rework(unit: Unit, plan: Plan, id: Text) -> Bool {
  any rework in unit.reworks { is_open(rework) and plan.depends_on(id, rework.operation) }
}

fn Unit.waits_for_rework(self, plan: Plan, id: Text) -> Bool {
  claim result == waits_for_rework(self, plan, id)

  var open = Set<Text>()
  for index, rework in @reworks {
    invariant every other: Text {
      open.has(other)
        == any i in 0..index { is_open(@reworks[i]) and @reworks[i].operation == other }
    }

    if rework.is_open() { open.add(rework.operation) }
  }

  not open.is_empty() and plan.dependents_of(open).has(id)
}

// The unit owes something that the operation depends on.
pub spec fn waits_for_debt(unit: Unit, plan: Plan, id: Text) -> Bool {
  any debt in unit.debts { plan.depends_on(id, debt.operation) }
}

fn Unit.waits_for_debt(self, plan: Plan, id: Text) -> Bool {
  claim result == waits_for_debt(self, plan, id)

  @is_held() and plan.dependents_of(Set.of(@owes())).has(id)
}

// Nothing that the operation depends on is still to be put right.
spec fn is_ready_for(unit: Unit, plan: Plan, id: Text) -> Bool {
  not waits_for_rework(unit, plan, id) and not waits_for_debt(unit, plan, id)
}

fn Unit.check_is_ready_for(self, plan: Plan, id: Text) {
  claim succeeds == is_ready_for(self, plan, id)

  if @waits_for_rework(plan, id) { fail Refusal.rework_first }
  if @waits_for_debt(plan, id) { fail Refusal.held }
}

// The unit was ready then for each step or rework that's been recorded since `earlier`.
pub spec fn records_in_order(earlier: Unit, later: Unit, plan: Plan) -> Bool {
  (every i in earlier.sign_offs.size..later.sign_offs.size {
    is_ready_for(earlier, plan, later.steps[i].operation)
  })
    and every i, rework in later.reworks {
      if rework.done is not none and earlier.reworks.get(i)?.done is none {
        is_ready_for(earlier, plan, rework.operation)
      }
    }
}

pub spec fn Unit.can_record_step(self, plan: Plan, number: Int) -> Bool {
  @scrapped is none
    and number == @sign_offs.size + 1
    and number <= @issued
    and is_ready_for(self, plan, @steps[number - 1].operation)
}

// Records that a step is done. Steps are numbered from 1, and `plan` is that of the unit's version.
pub fn Unit.record_step(edit self, plan: Plan, number: Int, stamp: Stamp) {
  claim succeeds == (old self).can_record_step(plan, number)
  claim if fails { self == old self }
  claim if succeeds {
    @sign_offs == old @sign_offs + [stamp] and @steps[number - 1].station == @reached
  }

  claim self == Unit { ..old self, sign_offs: @sign_offs }

  if @is_scrapped() { fail Refusal.scrapped }
  if number < 1 or number > @issued { fail Refusal.not_issued }
  if number <= @sign_offs.size { fail Refusal.already_recorded }
  if number > @sign_offs.size + 1 { fail Refusal.out_of_turn }
  @check_is_ready_for(plan, @steps[number - 1].operation)

  @sign_offs.push(stamp)
}

pub spec fn Unit.can_record_rework(self, plan: Plan, number: Int) -> Bool {
  @scrapped is none
    and @reworks.get(number - 1) is some(rework)
    and is_open(rework)
    and is_ready_for(self, plan, rework.operation)
}

// Records that a rework is done. `plan` is that of the unit's version.
pub fn Unit.record_rework(edit self, plan: Plan, number: Int, stamp: Stamp) {
  claim succeeds == (old self).can_record_rework(plan, number)
  claim if succeeds {
    @reworks == (old @reworks).with_item_at(number - 1, Rework {
      ..(old @reworks)[number - 1],
      done: stamp,
    })
  }

  claim stays_bound(old self, self)
  claim self == Unit { ..old self, reworks: @reworks, debts_in_rework: @debts_in_rework }
  claim if fails { self == old self }

  @check_is_open(number)
  @check_is_ready_for(plan, @reworks[number - 1].operation)

  @reworks[number - 1].done = stamp
  rework = @reworks[number - 1]
  @debts_in_rework.retain(debt => not debt.is_paid_by(rework.operation, rework.version))
}

fn Unit.has_recorded(self, id: Str) -> Bool {
  @steps[..@sign_offs.size].any(step => step.operation == id)
}
