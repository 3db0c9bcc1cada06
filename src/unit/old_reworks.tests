// An old rework is assumed to be for the latest fix of its operation, up to its own version.
// Cancelling it has the unit owe that fix, unless the unit has had it. Each test builds a unit's
// history, drops what the build before cancelling didn't store, and cancels a rework.
import random
import /src/chain_line { chain, sealed }
import /src/plan { Operation, Required }
import /src/reworks
import /src/samples { by_ann }
import /src/state { State, Version }

// The unit as it's read from the data of the build before cancelling. Only this module's own tests
// can set these fields.
fn as_old_data(unit: Unit) -> Unit {
  old_reworks = unit.reworks.map(rework => Rework { ..rework, is_tracked: false })
  Unit { ..unit, reworks: old_reworks, debts_in_rework: [] }
}

// One unit on the line that `chain` describes. Each change is stamped with `now`.
data Story { state: State, unit: Unit, now: Moment = Moment.epoch() }

fn Story.new(built_through: Int) -> Story {
  plan = Plan(4, chain())
  var story = Story { state: State {}, unit: Unit("pumps", plan, 1) }
  story.add_version(plan)
  while story.unit.reached < built_through or story.unit.sign_offs.size < story.unit.issued {
    story.advance()
  }

  story
}

fn Story.stamp(self) -> Stamp { Stamp { by: "ann", at: @now } }

fn Story.add_version(edit self, plan: Plan) {
  (number, released) = (@state.current_version("pumps") + 1, @stamp())
  @state.versions.insert(("pumps", number), Version { note: "", drafted: released, released, plan })
}

fn Story.release(edit self, listed: [Operation], take required: Required = []) {
  plan = Plan(4, listed, required)
  @add_version(plan)
  if not @unit.is_on_line() { return }

  number = @state.current_version("pumps")
  @unit.switch_to(plan, number) catch _ {}  // It stays.
  @unit.owe(plan, number)
  if @unit.version == number and @unit.can_rework_debts(plan) { @unit.rework_debts(@stamp()) }
}

// Records the first work that's left at the unit's station, unless that waits for a debt, or else
// moves it on.
fn Story.advance(edit self) {
  plan = (@state.versions.get(("pumps", @unit.version)) else panic("it's stored")).plan
  open = @open_reworks().sorted_by(number => @unit.place_of(@unit.reworks[number - 1].operation))
  if open.first() is some(number) {
    @unit.record_rework(plan, number, @stamp()) catch :held {}
  } else if @unit.sign_offs.size < @unit.issued {
    @unit.record_step(plan, @unit.sign_offs.size + 1, @stamp()) catch :held {}
  } else if @unit.reached < @unit.last_station and not @unit.is_held() {
    @unit.scan(@unit.reached + 1)
  }
}

fn Story.open_reworks(self) -> List<Int> {
  List.filled_by(@unit.reworks.size, at => at + 1).filter(it => @unit.reworks[it - 1].is_open())
}

// The old build always ordered rework in the wording of the unit's own version.
fn Story.rework(edit self, id: Str) { @unit.order_rework(id, @unit.version, "Loose", @stamp()) }

fn Story.waive(edit self, id: Str) { @unit.waive(id, "Checked", @stamp()) }

fn Story.debts_after_cancelling(self, saved: Unit, number: Int) -> List<Debt> {
  var state = copy @state
  state.units.put("A", saved)
  reworks.cancel_on_unit(edit state, "A", number, by_ann())
  (state.units.get("A") else panic("it's stored")).debts
}

// What the unit would owe, as old data, if its latest rework were cancelled.
fn Story.would_owe(self) -> List<Text> {
  @debts_after_cancelling(as_old_data(@unit), @unit.reworks.size)
    .map(debt => "{debt.operation} {debt.version}")
}

// The rule

test "an old rework of a required fix brings its debt back, whoever ordered it" {
  var story = Story(built_through: each(2, 3))
  story.release(chain(), ["screw"])
  if story.unit.is_held() { story.rework("screw") }
  story.release(chain())
  expect story.would_owe() == ["screw 2"]
}

test "an old rework brings back no fix that the unit has in a step or a recorded rework" {
  var story = Story(built_through: each(1, 2))
  story.release(chain(), ["screw"])
  for _ in 0..2 { story.advance() }
  story.rework("screw")
  expect story.would_owe().is_empty()
}

test "an old rework isn't for a fix that came after it, or for another operation's" {
  var story = Story(built_through: 3)
  story.release(chain(), ["test"])
  story.rework("screw")
  story.release(chain(), ["screw"])
  story.waive("screw")
  expect story.would_owe().is_empty()
}

test "an old rework's fix that's been required again is owed once, in the newer wording" {
  var story = Story(built_through: 2)
  for _ in 0..2 { story.release(chain(), ["screw"]) }
  expect story.would_owe() == ["screw 3"]

  story.waive("screw")
  expect story.would_owe() == ["screw 2"]
}

// Where the unit was when the fix was released plays no part.

test "an old rework brings back even a fix that was released while the unit was finished" {
  var story = Story(built_through: 4)
  story.release(each(chain(), sealed([])), ["screw"])
  story.rework("base")  // This puts it back on the line, where the next release switches it.
  story.release(chain())
  story.rework("screw")
  expect story.would_owe() == ["screw 2"]
}

test "an old rework brings back a fix that the unit couldn't switch to" {
  var story = Story(built_through: 3)
  story.release(sealed([]), ["screw"])
  story.release(chain())
  story.rework("screw")
  expect story.would_owe() == ["screw 2"]
}

test "an old rework brings back a fix that found the unit fully built, but held" {
  var story = Story(built_through: 3)
  story.advance()
  story.release(sealed([]), ["seal"])
  story.advance()
  story.release(sealed([]), ["screw"])
  story.release(chain())
  story.rework("screw")
  expect story.would_owe() == ["screw 3"]
}

// Waivers and times play no part.

test "an old rework brings back a fix that was waived, whatever the waiver's time" {
  var story = Story(built_through: 3)
  story.release(chain(), ["screw"])
  story.now += each(1ms, 0ms, -5ms)
  story.waive("screw")
  story.rework("screw")
  expect story.would_owe() == ["screw 2"]
}

test "an old rework brings back a fix that was required after a waiver, whatever the clock did" {
  var story = Story(built_through: 3)
  story.release(chain(), ["screw"])
  story.now += each(1ms, 0ms, -5ms)
  story.waive("screw")
  story.now += each(1ms, 0ms, -1m)
  story.release(chain(), ["screw"])
  story.rework("screw")
  expect story.would_owe() == ["screw 3"]
}

test "an old rework brings back a later fix, despite a waiver from while the unit stayed" {
  var story = Story(built_through: 1)
  story.release(sealed([]), ["screw"])
  story.waive("screw")
  story.release(chain())
  for _ in 0..2 { story.advance() }
  story.release(chain(), ["screw"])
  expect story.would_owe() == ["screw 4"]
}

// Any history

// What the unit should owe once this old rework is cancelled, as README.md puts it.
fn Story.plainly_owed(self, number: Int) -> List<Text> {
  rework = @unit.reworks[number - 1]
  id = rework.operation
  fixes = @state.versions.all().to_list().filter_map((((_, at), version)) => {
    if at <= rework.version and version.plan.required.any(it => it == id) { at } else { none }
  })

  had = @unit.steps.filter(it => it.operation == id).map(it => it.version)
    + @unit.reworks.filter(it => it.operation == id and it.done is not none).map(it => it.version)
  var owed = @unit.owes()
  if fixes.max() is some(fix) and had.all(version => version < fix) { owed.push_unique(id) }
  owed.sorted()
}

test "in any history, an old rework brings back all that a new one would, and what the rule says" (
  seed: u64,
) {
  (has_seals, has_bad_clock) = (each(false, true), each(false, true))
  var rng = random.new(seed), story = Story(built_through: 1)
  for _ in 0..60 {
    story.now += if has_bad_clock { [1ms, 0ms, -1m][rng.below(3)] } else { 1ms }
    listed = if has_seals and rng.below(3) == 0 { sealed([]) } else { chain() }
    id = listed[rng.below(listed.size)].id
    match rng.below(12) {
      0 => story.release(listed)
      1..=2 => story.release(listed, [id])
      3..=4 => story.rework(id) catch _ {}  // The unit may refuse it.
      5..=6 => if story.unit.owes().first() is some(owed) { story.waive(owed) }
      else => story.advance()
    }

    for number in story.open_reworks() {
      as_new = story.debts_after_cancelling(story.unit, number)
      as_old = story.debts_after_cancelling(as_old_data(story.unit), number)
      expect as_new.all(debt => {
        as_old.any(it => it.operation == debt.operation and it.version >= debt.version)
      })

      expect as_old.map(debt => copy debt.operation).sorted() == story.plainly_owed(number)
    }
  }
}
