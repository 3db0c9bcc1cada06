// Putting a unit on a newer version, and the older ones that it still needs.
part of unit

// Each step that hasn't been issued is in the wording of the unit's version, and repeats no issued
// one.
pub spec fn Unit.has_fresh_steps_ahead(self) -> Bool {
  every i in @issued..@steps.size {
    @steps[i].version == @version
      and every j in 0..@issued { @steps[j].operation != @steps[i].operation }
  }
}

// There's some order and choice of stations ahead that lets the unit finish under the plan.
pub spec fn can_switch(unit: Unit, plan: Plan, version: Int) -> Bool {
  any steps: List<Step> {
    routing.is_way(steps, unit.steps[..unit.issued], unit.reached, plan, version)
  }
}

// Puts the unit on another version, or fails with an Obstacle. Issued steps count as done, even if
// they haven't been recorded, since an operator may be halfway through them.
pub fn Unit.switch_to(edit self, plan: Plan, version: Int) {
  require plan.stations == @last_station, version > @version
  proved require @is_on_line()
  claim succeeds == can_switch(old self, plan, version)
  claim if succeeds {
    @version == version and has_each_once(@steps, plan) and is_in_order(@steps, plan)
  }

  claim if succeeds {
    routing.continues(@steps, (old @steps)[..@issued], @reached, @last_station, plan, version)
  }

  // It ends the debts for operations that the version lacks, or that the unit now gets.
  claim if succeeds {
    every debt: Debt {
      @debts.has(debt)
        == ((old @debts).has(debt)
          and plan.operations.has(debt.operation)
          and not gets(self, debt.operation, debt.version))
    }
  }

  claim if (old self).has_fresh_steps_ahead() { stays_bound(old self, self) }
  claim if fails { self == old self }
  claim self == Unit { ..old self, version: @version, steps: @steps, debts: @debts }

  @steps = routing.route(@steps[..@issued], @reached, plan, version)
  @version = version
  @debts = @debts.filter(debt => {
    plan.operations.has(debt.operation) and not @gets(debt.operation, debt.version)
  })
}

// The unit is on this version, or has a step or a rework still to do in its wording.
pub spec fn needs_version(unit: Unit, version: Int) -> Bool {
  unit.version == version
    or (any i in unit.sign_offs.size..unit.steps.size { unit.steps[i].version == version })
    or any rework in unit.reworks { is_open(rework) and rework.version == version }
}

// The unit's own version, and any other whose wording is on work that's still to be done.
pub fn Unit.versions_needed(self) -> List<Int> {
  claim every version: Int { result.has(version) == needs_version(self, version) }

  var versions: List<Int> = [@version]
  for step in @steps[@sign_offs.size..] { versions.push_unique(step.version) }
  for rework in @reworks {
    if rework.is_open() { versions.push_unique(rework.version) }
  }

  versions
}
