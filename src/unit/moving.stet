// How a unit moves down the line, and how it leaves it.
part of unit

// A step at or before the unit's station hasn't been recorded, or a rework is open.
pub spec fn has_work_here(unit: Unit) -> Bool {
  (any i, step in unit.steps { step.station <= unit.reached and i >= unit.sign_offs.size })
    or any rework in unit.reworks { is_open(rework) }
}

fn Unit.has_work_here(self) -> Bool {
  claim result == has_work_here(self)

  @sign_offs.size < @issued or @reworks.any(rework => rework.is_open())
}

// Moves the unit on to the next station, and issues its steps there. Scanning it again where it is
// changes nothing. No station can be skipped, even an idle one, since a release has to know which
// stations are still ahead.
pub fn Unit.scan(edit self, station: Station) {
  spec may_move_on = station == (old @reached) + 1
    and station <= (old @last_station)
    and not has_work_here(old self)
    and (old @debts).is_empty()
  claim succeeds == (@scrapped is none and (station == old @reached or may_move_on))
  claim if fails { self == old self }
  claim if succeeds {
    self == Unit { ..old self, reached: station, issued: @issued }
  }

  if @is_scrapped() { fail Refusal.scrapped }
  if station == @reached { return }
  if station != @reached + 1 or station > @last_station { fail Refusal.wrong_station }
  if @has_work_here() { fail Refusal.work_left }
  if @is_held() { fail Refusal.held }

  @issued = @steps.find_where(step => step.station > station) else @steps.size
  @reached = station
}

pub fn Unit.is_finished(self) -> Bool {
  claim result == (@reached == @last_station and not has_work_here(self) and @debts.is_empty())
  claim if result { @sign_offs.size == @steps.size }

  @reached == @last_station and not @has_work_here() and not @is_held()
}

fn Unit.is_scrapped(self) -> Bool { @scrapped is not none }

// Takes the unit off the line for good. Its record stays.
pub fn Unit.scrap(edit self, stamp: Stamp) {
  claim succeeds == ((old @scrapped) is none)
  claim self == if succeeds { Unit { ..old self, scrapped: stamp } } else { old self }

  if @is_scrapped() { fail Refusal.scrapped }

  @scrapped = stamp
}

pub fn Unit.is_on_line(self) -> Bool {
  claim result
    == (@scrapped is none and (@reached < @last_station or has_work_here(self) or @debts.size > 0))

  not @is_finished() and not @is_scrapped()
}
