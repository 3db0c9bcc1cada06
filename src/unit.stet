// One unit's instructions, and its progress through them. This file has the type and its main
// claim, that history is kept. Each part has one idea, with its spec functions beside its code.
//
// A spec function and a method of the same name are a pair, and the method claims to agree with the
// spec. They're written apart so that one slip can't change both.
part unit/debts, unit/moving, unit/old_reworks, unit/recording, unit/rework, unit/switching

import server/store
import ./names { Station }
import ./plan { Plan }
import ./routing {
  Position, Step, has_each_once, is_at_allowed_station, is_in_order, only_moves_forward,
}
import ./stamp { Stamp }

// The first `issued` of `steps` have been shown to an operator by a scan, and may be under way.
// `sign_offs` says who recorded each of those that's done, and when, in the same order.
pub type Unit {
  pub readonly line: Text,
  pub readonly last_station: Station,
  pub readonly version: Int,
  pub readonly steps: List<Step>,
  pub readonly reached: Position = 0,
  pub readonly issued: Size = 0,
  pub readonly sign_offs: List<Stamp> = [],
  pub readonly reworks: List<Rework> = [],
  pub readonly scrapped: Stamp? = none,
  pub readonly debts: List<Debt> = [],
  pub readonly waivers: List<Waiver> = [],
  pub readonly debts_in_rework: List<Debt> = [],
}
  claim every method { keeps_history(old self, self) }
  claim @sign_offs.size <= @issued <= @steps.size
  claim only_moves_forward(@steps)
  claim @reached <= @last_station and every step in @steps { step.station <= @last_station }
  // A step is issued when the unit reaches its station.
  claim every i in 0..@steps.size { (i < @issued) == (@steps[i].station <= @reached) }
  // No work is left behind at a station that the unit has passed.
  claim every i in @sign_offs.size..@steps.size { @steps[i].station >= @reached }
  claim every rework in @reworks { rework.done is none or rework.cancelled is none }
  // A unit moves one station at a time, and only when it has nothing left to do where it was
  // and owes nothing.
  claim every method {
    @reached == old @reached
      or (@reached == (old @reached) + 1
        and not has_work_here(old self)
        and (old @debts).is_empty())
  }

pub Unit is store.Row, Equal

// Nothing that had been issued, ordered, recorded, cancelled or waived is lost or changed.
pub spec fn keeps_history(earlier: Unit, later: Unit) -> Bool {
  later.line == earlier.line
    and (if earlier.scrapped is not none { later == earlier })
    and later.reached >= earlier.reached
    and later.issued >= earlier.issued
    and (if later.reached == earlier.reached { later.issued == earlier.issued })
    and (every i in 0..earlier.issued { later.steps[i] == earlier.steps[i] })
    and earlier.sign_offs.is_prefix_of(later.sign_offs)
    and earlier.waivers.is_prefix_of(later.waivers)
    and later.reworks.size >= earlier.reworks.size
    and every i, was in earlier.reworks {
      now = later.reworks[i]
      now
        == if is_open(was) {
          Rework { ..was, done: now.done, cancelled: now.cancelled }
        } else {
          was
        }
    }
}

pub fn Unit.keeps_history(self, earlier: Unit) -> Bool {
  claim result == keeps_history(earlier, self)

  @line == earlier.line
    and (not earlier.is_scrapped() or self == earlier)
    and @reached >= earlier.reached
    and (@reached > earlier.reached or @issued == earlier.issued)
    and @steps[..@issued].first_items(earlier.issued) == earlier.steps[..earlier.issued]
    and @sign_offs.first_items(earlier.sign_offs.size) == earlier.sign_offs
    and @waivers.first_items(earlier.waivers.size) == earlier.waivers
    and @reworks.size >= earlier.reworks.size
    and every i in 0..earlier.reworks.size {
      earlier.reworks[i] == @reworks[i]
        or earlier.reworks[i] == Rework { ..@reworks[i], done: none, cancelled: none }
    }
}

pub table Refusal   | words: Literal {
  wrong_station     | "Scan the unit at the station where it is, or at the next one."
  work_left         | "The unit has work left before it can move on."
  held              | "The unit is held until a supervisor deals with what it owes."
  already_recorded  | "That work has already been recorded."
  already_cancelled | "That rework has been cancelled."
  not_issued        | "No scan has issued that step."
  out_of_turn       | "An earlier step has to be recorded first."
  rework_first      | "An operation that this work depends on has to be reworked first."
  not_done          | "Only an operation that the unit has had can be reworked."
  already_ordered   | "That operation is already waiting for rework."
  too_many_reworks  | "The unit has been reworked too often."
  not_ordered       | "No such rework has been ordered."
  not_owed          | "The unit doesn't owe that operation."
  scrapped          | "The unit has been scrapped."
}

// A unit that's waiting for the first station.
pub fn Unit.new(line: Str, plan: Plan, version: Int) -> Unit {
  claim has_each_once(result.steps, plan) and is_in_order(result.steps, plan)
  claim result.line == line and result.version == version and result.reached == 0
  claim every step in result.steps {
    step.version == version and is_at_allowed_station(step, plan)
  }

  claim result.reworks.is_empty() and result.scrapped is none
  claim result.debts.is_empty() and result.debts_in_rework.is_empty() and result.waivers.is_empty()

  steps = routing.route([], 0, plan, version) catch _ { panic("a new unit can follow any plan") }
  Unit { line, last_station: plan.stations, version, steps }
}
