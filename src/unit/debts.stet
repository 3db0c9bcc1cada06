// What a unit owes once a release has required a fix. A debt moves from `debts` to
// `debts_in_rework` when its rework is ordered, and back if that's cancelled.
part of unit

// An operation that the unit has to get in the wording of `version` or a later one.
pub data Debt { operation: Text, version: Int }

fn Debt.is_paid_by(self, operation: Str, version: Int) -> Bool {
  @operation == operation and @version <= version
}

pub spec fn is_owed(unit: Unit, id: Text) -> Bool {
  any debt in unit.debts { debt.operation == id }
}

// The ids of the operations that the unit owes, in order.
pub fn Unit.owes(self) -> List<Text> {
  claim every id: Text { result.has(id) == is_owed(self, id) }

  @debts.map(debt => copy debt.operation).sorted()
}

pub fn Unit.is_held(self) -> Bool { not @debts.is_empty() }

// A step, recorded or not, or a recorded rework has the operation in this version's wording or a
// later one.
pub spec fn gets(unit: Unit, id: Text, version: Int) -> Bool {
  (any step in unit.steps { step.operation == id and step.version >= version })
    or any rework in unit.reworks {
      rework.operation == id and rework.version >= version and rework.done is not none
    }
}

fn Unit.gets(self, id: Text, version: Int) -> Bool {
  claim result == gets(self, id, version)

  @steps.any(step => step.version >= version and step.operation == id)
    or @reworks.any(it => it.version >= version and it.operation == id and it.done is not none)
}

// The unit owes or gets the operation, in this version's wording or a later one.
pub fn Unit.owes_or_gets(self, id: Text, version: Int) -> Bool {
  @debts.any(debt => debt.operation == id and debt.version >= version) or @gets(id, version)
}

// The unit owed the operation in this version's wording or a later one, and its rework is open.
pub spec fn is_in_rework(unit: Unit, id: Text, version: Int) -> Bool {
  (any debt in unit.debts_in_rework { debt.operation == id and debt.version >= version })
    and any rework in unit.reworks {
      rework.operation == id and rework.version >= version and is_open(rework)
    }
}

// The unit gets the operation in this version's wording or a later one, or else is being reworked
// or held for it.
pub spec fn is_bound_to(unit: Unit, id: Text, version: Int) -> Bool {
  gets(unit, id, version)
    or is_in_rework(unit, id, version)
    or any debt in unit.debts { debt.operation == id and debt.version >= version }
}

// The unit is still bound to all that it was.
spec fn stays_fully_bound(earlier: Unit, later: Unit) -> Bool {
  every id: Text, version: Int {
    if is_bound_to(earlier, id, version) { is_bound_to(later, id, version) }
  }
}

// The same, except for what has been waived since, and what's missing from a version that the unit
// has switched to.
pub spec fn stays_bound(earlier: Unit, later: Unit) -> Bool {
  every id: Text, version: Int {
    if is_bound_to(earlier, id, version) {
      is_bound_to(later, id, version)
        or (any i in earlier.waivers.size..later.waivers.size { later.waivers[i].operation == id })
        or (later.version > earlier.version and every step in later.steps { step.operation != id })
    }
  }
}

// A finished unit has a record of all that it was bound to.
pub proof fn finishes_with_fix(unit: Unit, id: Text, version: Int) {
  require unit.is_finished(), is_bound_to(unit, id, version)
  claim (any i in 0..unit.sign_offs.size {
    unit.steps[i].operation == id and unit.steps[i].version >= version
  })
    or any rework in unit.reworks {
      rework.operation == id and rework.version >= version and rework.done is not none
    }
}

// Has the unit owe each operation that a new version requires, unless it gets it in that wording.
// This takes the place of any older debt for the operation, even one that's in rework.
pub fn Unit.owe(edit self, plan: Plan, version: Int) {
  require every debt in @debts { debt.version <= version }
  require every debt in @debts_in_rework { debt.version <= version }
  proved require @scrapped is none
  claim every debt: Debt {
    @debts.has(debt)
      == if any id in plan.required { id == debt.operation } {
        debt.version == version and not gets(self, debt.operation, version)
      } else {
        (old @debts).has(debt)
      }
  }

  claim every debt: Debt {
    @debts_in_rework.has(debt)
      == ((old @debts_in_rework).has(debt) and every id in plan.required { id != debt.operation })
  }

  claim every id in plan.required { is_bound_to(self, id, version) }
  claim stays_fully_bound(old self, self)
  claim self == Unit { ..old self, debts: @debts, debts_in_rework: @debts_in_rework }

  for operation in plan.required {
    @debts.retain(debt => debt.operation != operation)
    @debts_in_rework.retain(debt => debt.operation != operation)
    if not @gets(operation, version) { @debts.push(Debt { operation, version }) }
  }
}

// Whether all that the unit owes can be done again without disturbing any other work.
pub fn Unit.can_rework_debts(self, plan: Plan) -> Bool {
  claim result
    == (@debts.size > 0 and @reworks.size + @debts.size <= 100 and every debt in @debts {
      (any i in 0..@sign_offs.size { @steps[i].operation == debt.operation })
        and (every it in @reworks { it.operation != debt.operation or not is_open(it) })
        and every i in 0..@issued {
          is_owed(self, @steps[i].operation)
            or not plan.depends_on(@steps[i].operation, debt.operation)
        }
    })

  if not @is_held() or @reworks.size + @debts.size > max_reworks { return false }
  if @debts.any(debt => not @has_recorded(debt.operation) or @has_open_rework(debt.operation)) {
    return false
  }

  owed = Set.of(@owes())
  dependents = plan.dependents_of(owed)
  @steps[..@issued].all(step => owed.has(step.operation) or not dependents.has(step.operation))
}

// Orders rework of all that the unit owes, in the order that it had the operations.
pub fn Unit.rework_debts(edit self, stamp: Stamp) {
  require every debt in @debts { debt.version <= @version }
  claim @debts.is_empty() and every debt in old @debts {
    @debts_in_rework.has(debt) and any rework in @reworks {
      rework.operation == debt.operation and rework.version == @version and is_open(rework)
    }
  }

  claim stays_fully_bound(old self, self)
  claim (old @reworks).is_prefix_of(@reworks)
  claim every i in (old @reworks).size..@reworks.size {
    operation = @reworks[i].operation
    is_owed(old self, operation)
      and @reworks[i] == Rework {
        operation,
        version: @version,
        reason: "required",
        ordered: stamp,
        is_tracked: true,
      }
  }

  claim self
    == Unit { ..old self, reworks: @reworks, debts: @debts, debts_in_rework: @debts_in_rework }

  owed = @owes().sorted_by(id => @place_of(id))
  prove every debt in @debts { owed.has(debt.operation) }
  for index, operation in owed {
    invariant every debt in @debts {
      (old @debts).has(debt) and not owed[..index].has(debt.operation)
    }

    @order_rework(operation, @version, "required", stamp) catch _ {
      panic("`can_rework_debts` is asked first")
    }
  }
}

// A supervisor's decision that the unit can do without what it owed.
pub data Waiver { operation: Text, reason: Text, waived: Stamp }

// Ends the unit's debt for an operation, and keeps a record of that.
pub fn Unit.waive(edit self, operation: Str, reason: Str, stamp: Stamp) {
  claim succeeds == (@scrapped is none and any debt in old @debts { debt.operation == operation })
  claim if succeeds {
    @waivers == old @waivers + [Waiver { operation, reason, waived: stamp }]
  }

  claim if succeeds {
    every debt: Debt {
      @debts.has(debt) == ((old @debts).has(debt) and debt.operation != operation)
    }
  }

  claim self == Unit { ..old self, debts: @debts, waivers: @waivers }
  claim if fails { self == old self }

  if @is_scrapped() { fail Refusal.scrapped }
  if not @debts.any(debt => debt.operation == operation) { fail Refusal.not_owed }

  @debts.retain(debt => debt.operation != operation)
  @waivers.push(Waiver { operation, reason, waived: stamp })
}
