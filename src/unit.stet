// One unit's instructions, and its progress through them.
import server/store
import ./names { Station }
import ./plan { Plan }
import ./routing {
  Position, Step, has_each_once, is_at_allowed_station, is_in_order, only_moves_forward,
}
import ./stamp { Stamp }

const max_reworks = 100

// An order to do an operation again, in the wording of `version`.
pub data Rework {
  operation: Text,
  version: Int,
  reason: Text,
  ordered: Stamp,
  done: Stamp? = none,
  cancelled: Stamp? = none,
  is_tracked: Bool = false,  // It's false if it was ordered before units kept `debts_in_rework`.
}

pub spec fn is_outstanding(rework: Rework) -> Bool {
  rework.done is none and rework.cancelled is none
}

pub fn Rework.is_open(self) -> Bool {
  claim result == is_outstanding(self)

  @done is none and @cancelled is none
}

// An operation that the unit has to get in the wording of `version` or a later one.
pub data Debt { operation: Text, version: Int }

fn Debt.is_paid_by(self, operation: Str, version: Int) -> Bool {
  @operation == operation and @version <= version
}

// A supervisor's decision that the unit can do without what it owed.
pub data Waiver { operation: Text, reason: Text, waived: Stamp }

// The first `issued` of `steps` have been shown to an operator by a scan, and may be under way.
// `sign_offs` has an entry for each of those that's done, in the same order. A debt moves from
// `debts` to `debts_in_rework` when its rework is ordered, and back if that's cancelled.
pub type Unit {
  pub readonly line: Text,
  pub readonly last_station: Station,
  pub readonly version: Int,
  pub readonly steps: List<Step>,
  pub readonly reached: Position = 0,
  pub readonly issued: Size = 0,
  pub readonly sign_offs: List<Stamp> = [],
  pub readonly reworks: List<Rework> = [],
  pub readonly scrapped: Stamp? = none,
  pub readonly debts: List<Debt> = [],
  pub readonly waivers: List<Waiver> = [],
  pub readonly debts_in_rework: List<Debt> = [],
}
  claim @sign_offs.size <= @issued <= @steps.size
  claim only_moves_forward(@steps)
  claim @reached <= @last_station and every step in @steps { step.station <= @last_station }
  // A step is issued when the unit reaches its station.
  claim every i in 0..@steps.size { (i < @issued) == (@steps[i].station <= @reached) }
  // No work is left behind at a station that the unit has passed.
  claim every i in @sign_offs.size..@steps.size { @steps[i].station >= @reached }
  claim every rework in @reworks { rework.done is none or rework.cancelled is none }
  claim every method { keeps_history(old self, self) }
  // A unit moves one station at a time, and only when it has nothing left to do where it was
  // and owes nothing.
  claim every method {
    @reached == old @reached
      or (@reached == (old @reached) + 1 and is_clear(old self) and (old @debts).is_empty())
  }

// Every step up to the unit's station has been recorded, and no rework is open.
pub spec fn is_clear(unit: Unit) -> Bool {
  (every i, step in unit.steps {
    if step.station <= unit.reached { i < unit.sign_offs.size }
  }) and every rework in unit.reworks { not is_outstanding(rework) }
}

// A step, recorded or not, or a recorded rework has the operation in this version's wording or a
// later one.
pub spec fn gets(unit: Unit, id: Text, version: Int) -> Bool {
  (any step in unit.steps { step.operation == id and step.version >= version })
    or any rework in unit.reworks {
      rework.operation == id and rework.version >= version and rework.done is not none
    }
}

// The unit owed the operation in this version's wording or a later one, and its rework is open.
pub spec fn is_in_rework(unit: Unit, id: Text, version: Int) -> Bool {
  (any debt in unit.debts_in_rework { debt.operation == id and debt.version >= version })
    and any rework in unit.reworks {
      rework.operation == id and rework.version >= version and is_outstanding(rework)
    }
}

pub spec fn is_owed(unit: Unit, id: Text) -> Bool {
  any debt in unit.debts { debt.operation == id }
}

// The unit gets the operation in this version's wording or a later one, or else is being reworked
// or held for it.
pub spec fn is_bound_to(unit: Unit, id: Text, version: Int) -> Bool {
  gets(unit, id, version)
    or is_in_rework(unit, id, version)
    or any debt in unit.debts { debt.operation == id and debt.version >= version }
}

// The unit is still bound to all that it was, except what has been waived since, and what's missing
// from a version that it has switched to.
pub spec fn stays_bound(earlier: Unit, later: Unit) -> Bool {
  every id: Text, version: Int {
    if is_bound_to(earlier, id, version) {
      is_bound_to(later, id, version)
        or (any i in earlier.waivers.size..later.waivers.size { later.waivers[i].operation == id })
        or (later.version > earlier.version and every step in later.steps { step.operation != id })
    }
  }
}

// A finished unit has a record of all that it was bound to.
pub proof fn finishes_with_fix(unit: Unit, id: Text, version: Int) {
  require unit.is_finished(), is_bound_to(unit, id, version)
  claim (any i in 0..unit.sign_offs.size {
    unit.steps[i].operation == id and unit.steps[i].version >= version
  })
    or any rework in unit.reworks {
      rework.operation == id and rework.version >= version and rework.done is not none
    }
}

// Something that the operation depends on is waiting for rework.
pub spec fn must_wait(unit: Unit, plan: Plan, id: Text) -> Bool {
  any rework in unit.reworks {
    is_outstanding(rework) and plan.depends_on(id, rework.operation)
  }
}

// The unit owes something that the operation depends on.
pub spec fn rests_on_debt(unit: Unit, plan: Plan, id: Text) -> Bool {
  any debt in unit.debts { plan.depends_on(id, debt.operation) }
}

// Nothing that the operation depends on is still to be put right.
spec fn is_ready_for(unit: Unit, plan: Plan, id: Text) -> Bool {
  not must_wait(unit, plan, id) and not rests_on_debt(unit, plan, id)
}

// The unit was ready then for each step or rework that's been recorded since `earlier`.
pub spec fn records_in_order(earlier: Unit, later: Unit, plan: Plan) -> Bool {
  (every i in earlier.sign_offs.size..later.sign_offs.size {
    is_ready_for(earlier, plan, later.steps[i].operation)
  })
    and every i, rework in later.reworks {
      if rework.done is not none and earlier.reworks.get(i)?.done is none {
        is_ready_for(earlier, plan, rework.operation)
      }
    }
}

pub Unit is store.Row, Equal

pub table Refusal   | words: Literal {
  wrong_station     | "Scan the unit at the station where it is, or at the next one."
  work_left         | "The unit has work left before it can move on."
  held              | "The unit is held until a supervisor deals with what it owes."
  already_recorded  | "That work has already been recorded."
  already_cancelled | "That rework has been cancelled."
  not_issued        | "No scan has issued that step."
  out_of_turn       | "An earlier step has to be recorded first."
  rework_first      | "An operation that this work depends on has to be reworked first."
  not_done          | "Only an operation that the unit has had can be reworked."
  already_ordered   | "That operation is already waiting for rework."
  too_many_reworks  | "The unit has been reworked too often."
  not_ordered       | "No such rework has been ordered."
  not_owed          | "The unit doesn't owe that operation."
  scrapped          | "The unit has been scrapped."
}

// A unit that's waiting for the first station.
pub fn Unit.new(line: Str, plan: Plan, version: Int) -> Unit {
  claim has_each_once(result.steps, plan) and is_in_order(result.steps, plan)
  claim result.line == line and result.version == version and result.reached == 0
  claim every step in result.steps {
    step.version == version and is_at_allowed_station(step, plan)
  }

  claim result.reworks.is_empty() and result.scrapped is none
  claim result.debts.is_empty() and result.debts_in_rework.is_empty() and result.waivers.is_empty()

  steps = routing.route([], 0, plan, version) catch _ { panic("a new unit can follow any plan") }
  Unit { line, last_station: plan.stations, version, steps }
}

fn Unit.has_work_here(self) -> Bool {
  claim result == not is_clear(self)

  @sign_offs.size < @issued or @reworks.any(rework => rework.is_open())
}

pub fn Unit.is_held(self) -> Bool { not @debts.is_empty() }

// The ids of the operations that the unit owes, in order.
pub fn Unit.owes(self) -> List<Text> {
  claim every id: Text { result.has(id) == is_owed(self, id) }

  @debts.map(debt => copy debt.operation).sorted()
}

pub fn Unit.is_finished(self) -> Bool {
  claim result == (@reached == @last_station and is_clear(self) and @debts.is_empty())
  claim if result { @sign_offs.size == @steps.size }

  @reached == @last_station and not @has_work_here() and not @is_held()
}

fn Unit.is_scrapped(self) -> Bool { @scrapped is not none }

pub fn Unit.is_on_line(self) -> Bool {
  claim result
    == (@scrapped is none and (@reached < @last_station or not is_clear(self) or @debts.size > 0))

  not @is_finished() and not @is_scrapped()
}

// The unit is on this version, or has a step or a rework still to do in its wording.
pub spec fn needs_version(unit: Unit, version: Int) -> Bool {
  unit.version == version
    or (any i in unit.sign_offs.size..unit.steps.size { unit.steps[i].version == version })
    or any rework in unit.reworks { is_outstanding(rework) and rework.version == version }
}

// The unit's own version, and any other whose wording is on work that's still to be done.
pub fn Unit.versions_needed(self) -> List<Int> {
  claim every version: Int { result.has(version) == needs_version(self, version) }

  var versions: List<Int> = [@version]
  for step in @steps[@sign_offs.size..] { versions.push_unique(step.version) }
  for rework in @reworks {
    if rework.is_open() { versions.push_unique(rework.version) }
  }

  versions
}

// The unit has the first operation before it ever has the second.
pub spec fn Unit.had_before(self, first: Text, second: Text) -> Bool {
  any i, step in @steps {
    step.operation == first and every j in 0..=i { @steps[j].operation != second }
  }
}

// The index of the step that has this operation.
pub fn Unit.place_of(self, id: Str) -> Size {
  claim result < @steps.size and @steps[result].operation == id
  claim every i in 0..result { @steps[i].operation != id }

  @steps.find_where(step => step.operation == id) else panic("only what a unit has had is reworked")
}

// Takes the unit off the line for good. Its record stays.
pub fn Unit.scrap(edit self, stamp: Stamp) {
  claim succeeds == ((old @scrapped) is none)
  claim self == if succeeds { Unit { ..old self, scrapped: stamp } } else { old self }

  if @is_scrapped() { fail Refusal.scrapped }

  @scrapped = stamp
}

// Moves the unit on to the next station, and issues its steps there. Scanning it again where it is
// changes nothing. No station can be skipped, even an idle one, since a release has to know which
// stations are still ahead.
pub fn Unit.scan(edit self, station: Station) {
  spec may_move_on = station == (old @reached) + 1
    and station <= (old @last_station)
    and is_clear(old self)
    and (old @debts).is_empty()
  claim succeeds == (@scrapped is none and (station == old @reached or may_move_on))
  claim if fails { self == old self }
  claim if succeeds {
    self == Unit { ..old self, reached: station, issued: @issued }
  }

  if @is_scrapped() { fail Refusal.scrapped }
  if station == @reached { return }
  if station != @reached + 1 or station > @last_station { fail Refusal.wrong_station }
  if @has_work_here() { fail Refusal.work_left }
  if @is_held() { fail Refusal.held }

  @issued = @steps.find_where(step => step.station > station) else @steps.size
  @reached = station
}

fn Unit.is_held_up(self, plan: Plan, id: Text) -> Bool {
  claim result == must_wait(self, plan, id)

  var waiting = Set<Text>()
  for index, rework in @reworks {
    invariant every other: Text {
      waiting.has(other) == any i in 0..index {
        is_outstanding(@reworks[i]) and @reworks[i].operation == other
      }
    }

    if rework.is_open() { waiting.add(rework.operation) }
  }

  not waiting.is_empty() and plan.dependents_of(waiting).has(id)
}

// Fails if something that the operation depends on is waiting for rework, or is owed.
fn Unit.check_is_ready_for(self, plan: Plan, id: Text) {
  claim succeeds == is_ready_for(self, plan, id)

  if @is_held_up(plan, id) { fail Refusal.rework_first }
  if @is_held() and plan.dependents_of(Set.of(@owes())).has(id) { fail Refusal.held }
}

pub spec fn Unit.can_sign_off(self, plan: Plan, number: Int) -> Bool {
  @scrapped is none
    and number == @sign_offs.size + 1
    and number <= @issued
    and is_ready_for(self, plan, @steps[number - 1].operation)
}

// Records that a step is done. Steps are numbered from 1, and `plan` is that of the unit's version.
pub fn Unit.sign_off(edit self, plan: Plan, number: Int, stamp: Stamp) {
  claim succeeds == (old self).can_sign_off(plan, number)
  claim if fails { self == old self }
  claim if succeeds {
    @sign_offs == old @sign_offs + [stamp] and @steps[number - 1].station == @reached
  }

  claim self == Unit { ..old self, sign_offs: @sign_offs }

  if @is_scrapped() { fail Refusal.scrapped }
  if number < 1 or number > @issued { fail Refusal.not_issued }
  if number <= @sign_offs.size { fail Refusal.already_recorded }
  if number > @sign_offs.size + 1 { fail Refusal.out_of_turn }
  @check_is_ready_for(plan, @steps[number - 1].operation)

  @sign_offs.push(stamp)
}

fn Unit.has_recorded(self, id: Str) -> Bool {
  @steps[..@sign_offs.size].any(step => step.operation == id)
}

fn Unit.has_open_rework(self, id: Str) -> Bool {
  @reworks.any(rework => rework.is_open() and rework.operation == id)
}

// Has an operation done again where the unit is now, and keeps the unit there until it is. Rework
// is kept apart from `steps`, so a switch can't move it or lose it. `fix` is the latest version
// that required the operation, which only matters if it's later than the unit's own.
pub fn Unit.order_rework(edit self, operation: Str, reason: Str, stamp: Stamp, fix: Int? = none) {
  spec wording = if fix is some(later) and later > old @version { later } else { old @version }
  spec has_had_it = any i in 0..(old @sign_offs).size { (old @steps)[i].operation == operation }
  spec is_waiting = any it in old @reworks { it.operation == operation and is_outstanding(it) }
  claim succeeds
    == (@scrapped is none and has_had_it and not is_waiting and (old @reworks).size < 100)
  claim if succeeds {
    @reworks
      == old @reworks
        + [Rework { operation, version: wording, reason, ordered: stamp, is_tracked: true }]
  }

  // It ends a debt for the operation, unless its wording is too old for that.
  claim if succeeds {
    every debt: Debt {
      @debts.has(debt)
        == ((old @debts).has(debt) and (debt.operation != operation or debt.version > wording))
    }
  }

  claim every debt: Debt {
    @debts_in_rework.has(debt)
      == ((old @debts_in_rework).has(debt) or ((old @debts).has(debt) and not @debts.has(debt)))
  }

  claim if succeeds { not is_clear(self) }
  claim self
    == Unit { ..old self, reworks: @reworks, debts: @debts, debts_in_rework: @debts_in_rework }
  claim if fails { self == old self }

  if @is_scrapped() { fail Refusal.scrapped }
  if not @has_recorded(operation) { fail Refusal.not_done }
  if @has_open_rework(operation) { fail Refusal.already_ordered }
  if @reworks.size >= max_reworks { fail Refusal.too_many_reworks }

  version = max(@version, fix else @version)
  @reworks.push(Rework { operation, version, reason, ordered: stamp, is_tracked: true })
  @debts_in_rework += @debts.filter(debt => debt.is_paid_by(operation, version))
  @debts.retain(debt => not debt.is_paid_by(operation, version))
}

// Fails unless the rework can still be recorded or cancelled. Reworks are numbered from 1.
fn Unit.check_is_open(self, number: Int) {
  if @is_scrapped() { fail Refusal.scrapped }
  if number < 1 or number > @reworks.size { fail Refusal.not_ordered }
  if @reworks[number - 1].done is not none { fail Refusal.already_recorded }
  if @reworks[number - 1].cancelled is not none { fail Refusal.already_cancelled }
}

pub spec fn Unit.can_sign_off_rework(self, plan: Plan, number: Int) -> Bool {
  @scrapped is none
    and @reworks.get(number - 1) is some(rework)
    and is_outstanding(rework)
    and is_ready_for(self, plan, rework.operation)
}

// Records that a rework is done. `plan` is that of the unit's version.
pub fn Unit.sign_off_rework(edit self, plan: Plan, number: Int, stamp: Stamp) {
  claim succeeds == (old self).can_sign_off_rework(plan, number)
  claim if succeeds {
    @reworks == (old @reworks).with_item_at(number - 1, Rework {
      ..(old @reworks)[number - 1],
      done: stamp,
    })
  }

  claim stays_bound(old self, self)
  claim self == Unit { ..old self, reworks: @reworks, debts_in_rework: @debts_in_rework }
  claim if fails { self == old self }

  @check_is_open(number)
  @check_is_ready_for(plan, @reworks[number - 1].operation)

  @reworks[number - 1].done = stamp
  rework = @reworks[number - 1]
  @debts_in_rework.retain(debt => not debt.is_paid_by(rework.operation, rework.version))
}

// Takes back an open rework. If it was to pay a debt, the unit owes that again. `untracked`
// is that debt, if the rework is too old for the unit to have kept it.
pub fn Unit.cancel_rework(edit self, number: Int, stamp: Stamp, untracked: Debt? = none) {
  claim succeeds
    == (@scrapped is none and (old @reworks).get(number - 1) is some(it) and is_outstanding(it))
  claim if succeeds {
    @reworks == (old @reworks).with_item_at(number - 1, Rework {
      ..(old @reworks)[number - 1],
      cancelled: stamp,
    })
  }

  claim if succeeds {
    every debt: Debt {
      is_its_own = debt.operation == @reworks[number - 1].operation
      was_in_rework = (old @debts_in_rework).has(debt)
      @debts.has(debt)
          == ((old @debts).has(debt) or (was_in_rework and is_its_own) or untracked == debt)
        and @debts_in_rework.has(debt) == (was_in_rework and not is_its_own)
    }
  }

  // It's no way around a required fix.
  claim stays_bound(old self, self)
  claim self
    == Unit { ..old self, reworks: @reworks, debts: @debts, debts_in_rework: @debts_in_rework }
  claim if fails { self == old self }

  @check_is_open(number)

  @reworks[number - 1].cancelled = stamp
  operation = @reworks[number - 1].operation
  @debts += @debts_in_rework.filter(debt => debt.operation == operation)
  @debts_in_rework.retain(debt => debt.operation != operation)
  if untracked is some(debt) { @debts.push(debt) }
}

pub fn Unit.is_getting(self, id: Text, version: Int) -> Bool {
  claim result == gets(self, id, version)

  @steps.any(step => step.version >= version and step.operation == id)
    or @reworks.any(it => it.version >= version and it.operation == id and it.done is not none)
}

// Each step that hasn't been issued is in the wording of the unit's version, and repeats no issued
// one.
pub spec fn Unit.has_fresh_steps_ahead(self) -> Bool {
  every i in @issued..@steps.size {
    @steps[i].version == @version
      and every j in 0..@issued { @steps[j].operation != @steps[i].operation }
  }
}

// There's some order and choice of stations ahead that lets the unit finish under the plan.
pub spec fn can_switch(unit: Unit, plan: Plan, version: Int) -> Bool {
  any steps: List<Step> {
    routing.is_way(steps, unit.steps[..unit.issued], unit.reached, plan, version)
  }
}

// Puts the unit on another version, or fails with an Obstacle. Issued steps count as done, even if
// they haven't been recorded, since an operator may be halfway through them.
pub fn Unit.switch_to(edit self, plan: Plan, version: Int) {
  require plan.stations == @last_station, version > @version
  proved require @is_on_line()
  claim succeeds == can_switch(old self, plan, version)
  claim if succeeds {
    @version == version and has_each_once(@steps, plan) and is_in_order(@steps, plan)
  }

  claim if succeeds {
    routing.continues(@steps, (old @steps)[..@issued], @reached, @last_station, plan, version)
  }

  // It ends the debts for operations that the version lacks, or that the unit now gets.
  claim if succeeds {
    every debt: Debt {
      @debts.has(debt)
        == ((old @debts).has(debt)
          and plan.operations.has(debt.operation)
          and not gets(self, debt.operation, debt.version))
    }
  }

  claim if (old self).has_fresh_steps_ahead() { stays_bound(old self, self) }
  claim if fails { self == old self }
  claim self == Unit { ..old self, version: @version, steps: @steps, debts: @debts }

  @steps = routing.route(@steps[..@issued], @reached, plan, version)
  @version = version
  @debts = @debts.filter(debt => {
    plan.operations.has(debt.operation) and not @is_getting(debt.operation, debt.version)
  })
}

// Has the unit owe each operation that a new version requires, unless it gets it in that wording.
// This takes the place of any older debt for the operation, even one that's in rework.
pub fn Unit.owe(edit self, plan: Plan, version: Int) {
  require every debt in @debts { debt.version <= version }
  require every debt in @debts_in_rework { debt.version <= version }
  proved require @scrapped is none
  claim every debt: Debt {
    @debts.has(debt)
      == if any id in plan.required { id == debt.operation } {
        debt.version == version and not gets(self, debt.operation, version)
      } else {
        (old @debts).has(debt)
      }
  }

  claim every debt: Debt {
    @debts_in_rework.has(debt)
      == ((old @debts_in_rework).has(debt) and every id in plan.required { id != debt.operation })
  }

  claim every id in plan.required { is_bound_to(self, id, version) }
  claim every id: Text, since: Int {
    if is_bound_to(old self, id, since) { is_bound_to(self, id, since) }
  }

  claim self == Unit { ..old self, debts: @debts, debts_in_rework: @debts_in_rework }

  for operation in plan.required {
    @debts.retain(debt => debt.operation != operation)
    @debts_in_rework.retain(debt => debt.operation != operation)
    if not @is_getting(operation, version) { @debts.push(Debt { operation, version }) }
  }
}

// Whether all that the unit owes can be done again without disturbing any other work.
pub fn Unit.can_rework_debts(self, plan: Plan) -> Bool {
  claim result
    == (@debts.size > 0 and @reworks.size + @debts.size <= 100 and every debt in @debts {
      (any i in 0..@sign_offs.size { @steps[i].operation == debt.operation })
        and (every it in @reworks { it.operation != debt.operation or not is_outstanding(it) })
        and every i in 0..@issued {
          is_owed(self, @steps[i].operation)
            or not plan.depends_on(@steps[i].operation, debt.operation)
        }
    })

  if not @is_held() or @reworks.size + @debts.size > max_reworks { return false }
  if @debts.any(debt => not @has_recorded(debt.operation) or @has_open_rework(debt.operation)) {
    return false
  }

  owed = Set.of(@owes())
  dependents = plan.dependents_of(owed)
  @steps[..@issued].all(step => owed.has(step.operation) or not dependents.has(step.operation))
}

// Orders rework of all that the unit owes, in the order that it had the operations.
pub fn Unit.rework_debts(edit self, stamp: Stamp) {
  require every debt in @debts { debt.version <= @version }
  claim @debts.is_empty() and every debt in old @debts {
    @debts_in_rework.has(debt) and any rework in @reworks {
      rework.operation == debt.operation and rework.version == @version and is_outstanding(rework)
    }
  }

  claim every id: Text, since: Int {
    if is_bound_to(old self, id, since) { is_bound_to(self, id, since) }
  }

  claim (old @reworks).is_prefix_of(@reworks)
  claim every i in (old @reworks).size..@reworks.size {
    operation = @reworks[i].operation
    is_owed(old self, operation)
      and @reworks[i] == Rework {
        operation,
        version: @version,
        reason: "required",
        ordered: stamp,
        is_tracked: true,
      }
  }

  claim self
    == Unit { ..old self, reworks: @reworks, debts: @debts, debts_in_rework: @debts_in_rework }

  owed = @owes().sorted_by(id => @place_of(id))
  prove every debt in @debts { owed.has(debt.operation) }
  for index, operation in owed {
    invariant every debt in @debts {
      (old @debts).has(debt) and not owed[..index].has(debt.operation)
    }

    @order_rework(operation, "required", stamp) catch _ {
      panic("`can_rework_debts` is asked first")
    }
  }
}

// Ends the unit's debt for an operation, and keeps a record of that.
pub fn Unit.waive(edit self, operation: Str, reason: Str, stamp: Stamp) {
  claim succeeds == (@scrapped is none and any debt in old @debts { debt.operation == operation })
  claim if succeeds {
    @waivers == old @waivers + [Waiver { operation, reason, waived: stamp }]
  }

  claim if succeeds {
    every debt: Debt {
      @debts.has(debt) == ((old @debts).has(debt) and debt.operation != operation)
    }
  }

  claim self == Unit { ..old self, debts: @debts, waivers: @waivers }
  claim if fails { self == old self }

  if @is_scrapped() { fail Refusal.scrapped }
  if not @debts.any(debt => debt.operation == operation) { fail Refusal.not_owed }

  @debts.retain(debt => debt.operation != operation)
  @waivers.push(Waiver { operation, reason, waived: stamp })
}

// Nothing that had been issued, ordered, recorded, cancelled or waived is lost or changed.
pub spec fn keeps_history(earlier: Unit, later: Unit) -> Bool {
  later.line == earlier.line
    and (if earlier.scrapped is not none { later == earlier })
    and later.reached >= earlier.reached
    and later.issued >= earlier.issued
    and (if later.reached == earlier.reached { later.issued == earlier.issued })
    and (every i in 0..earlier.issued { later.steps[i] == earlier.steps[i] })
    and earlier.sign_offs.is_prefix_of(later.sign_offs)
    and earlier.waivers.is_prefix_of(later.waivers)
    and later.reworks.size >= earlier.reworks.size
    and every i, was in earlier.reworks {
      now = later.reworks[i]
      now
        == if is_outstanding(was) {
          Rework { ..was, done: now.done, cancelled: now.cancelled }
        } else {
          was
        }
    }
}

// Whether everything that had been issued or recorded for `earlier` is still here, as it was.
pub fn Unit.has_history_of(self, earlier: Unit) -> Bool {
  claim result == keeps_history(earlier, self)

  @line == earlier.line
    and (not earlier.is_scrapped() or self == earlier)
    and @reached >= earlier.reached
    and (@reached > earlier.reached or @issued == earlier.issued)
    and @steps[..@issued].first_items(earlier.issued) == earlier.steps[..earlier.issued]
    and @sign_offs.first_items(earlier.sign_offs.size) == earlier.sign_offs
    and @waivers.first_items(earlier.waivers.size) == earlier.waivers
    and @reworks.size >= earlier.reworks.size
    and every i in 0..earlier.reworks.size {
      earlier.reworks[i] == @reworks[i]
        or earlier.reworks[i] == Rework { ..@reworks[i], done: none, cancelled: none }
    }
}
