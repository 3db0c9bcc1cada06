// Ordering an operation done again, and cancelling that.
part of unit

const max_reworks = 100

// An order to do an operation again, in the wording of `version`.
pub data Rework {
  operation: Text,
  version: Int,
  reason: Text,
  ordered: Stamp,
  done: Stamp? = none,
  cancelled: Stamp? = none,
  // This is true of every rework but those from before cancelling existed, so read it through
  // `predates_cancelling`. It keeps its name, since a rename has the store index every unit again.
  is_tracked: Bool = false,
}

pub spec fn is_open(rework: Rework) -> Bool { rework.done is none and rework.cancelled is none }

pub fn Rework.is_open(self) -> Bool {
  claim result == is_open(self)

  @done is none and @cancelled is none
}

fn Unit.has_open_rework(self, id: Str) -> Bool {
  @reworks.any(rework => rework.is_open() and rework.operation == id)
}

// Fails unless the rework can still be recorded or cancelled. Reworks are numbered from 1.
fn Unit.check_is_open(self, number: Int) {
  if @is_scrapped() { fail Refusal.scrapped }
  if number < 1 or number > @reworks.size { fail Refusal.not_ordered }
  if @reworks[number - 1].done is not none { fail Refusal.already_recorded }
  if @reworks[number - 1].cancelled is not none { fail Refusal.already_cancelled }
}

// Has an operation done again in the wording of `version`, and keeps the unit where it is until
// then. Rework is kept apart from `steps`, so a switch can't move it or lose it.
pub fn Unit.order_rework(edit self, operation: Str, version: Int, reason: Str, stamp: Stamp) {
  require version >= @version
  spec has_had_it = any i in 0..(old @sign_offs).size { (old @steps)[i].operation == operation }
  spec is_waiting = any it in old @reworks { it.operation == operation and is_open(it) }
  claim succeeds
    == (@scrapped is none and has_had_it and not is_waiting and (old @reworks).size < 100)
  claim if succeeds {
    @reworks
      == old @reworks + [Rework { operation, version, reason, ordered: stamp, is_tracked: true }]
  }

  // It ends a debt for the operation, unless its wording is too old for that.
  claim if succeeds {
    every debt: Debt {
      @debts.has(debt)
        == ((old @debts).has(debt) and (debt.operation != operation or debt.version > version))
    }
  }

  claim every debt: Debt {
    @debts_in_rework.has(debt)
      == ((old @debts_in_rework).has(debt) or ((old @debts).has(debt) and not @debts.has(debt)))
  }

  claim if succeeds { has_work_here(self) }
  claim self
    == Unit { ..old self, reworks: @reworks, debts: @debts, debts_in_rework: @debts_in_rework }
  claim if fails { self == old self }

  if @is_scrapped() { fail Refusal.scrapped }
  if not @has_recorded(operation) { fail Refusal.not_done }
  if @has_open_rework(operation) { fail Refusal.already_ordered }
  if @reworks.size >= max_reworks { fail Refusal.too_many_reworks }

  @reworks.push(Rework { operation, version, reason, ordered: stamp, is_tracked: true })
  @debts_in_rework += @debts.filter(debt => debt.is_paid_by(operation, version))
  @debts.retain(debt => not debt.is_paid_by(operation, version))
}

// Takes back an open rework. If it was to pay a debt, the unit owes that again. The unit doesn't
// know that debt for a rework from before cancelling existed, so pass the one that's assumed.
pub fn Unit.cancel_rework(edit self, number: Int, assumed_debt: Debt?, stamp: Stamp) {
  claim succeeds
    == (@scrapped is none and (old @reworks).get(number - 1) is some(it) and is_open(it))
  claim if succeeds {
    @reworks == (old @reworks).with_item_at(number - 1, Rework {
      ..(old @reworks)[number - 1],
      cancelled: stamp,
    })
  }

  claim if succeeds {
    every debt: Debt {
      is_its_own = debt.operation == @reworks[number - 1].operation
      was_in_rework = (old @debts_in_rework).has(debt)
      @debts.has(debt)
          == ((old @debts).has(debt) or (was_in_rework and is_its_own) or assumed_debt == debt)
        and @debts_in_rework.has(debt) == (was_in_rework and not is_its_own)
    }
  }

  // It's no way around a required fix.
  claim stays_bound(old self, self)
  claim self
    == Unit { ..old self, reworks: @reworks, debts: @debts, debts_in_rework: @debts_in_rework }
  claim if fails { self == old self }

  @check_is_open(number)

  @reworks[number - 1].cancelled = stamp
  operation = @reworks[number - 1].operation
  @debts += @debts_in_rework.filter(debt => debt.operation == operation)
  @debts_in_rework.retain(debt => debt.operation != operation)
  if assumed_debt is some(debt) { @debts.push(debt) }
}

// The unit has the first operation before it ever has the second.
pub spec fn Unit.had_before(self, first: Text, second: Text) -> Bool {
  any i, step in @steps {
    step.operation == first and every j in 0..=i { @steps[j].operation != second }
  }
}

// The index of the step that has this operation.
pub fn Unit.place_of(self, id: Str) -> Size {
  claim result < @steps.size and @steps[result].operation == id
  claim every i in 0..result { @steps[i].operation != id }

  @steps.find_where(step => step.operation == id) else panic("only what a unit has had is reworked")
}
