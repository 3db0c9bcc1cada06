// Each test builds a unit's history, drops what the old build didn't store, and cancels a rework.
import random
import ./chain_line { chain, sealed }
import ./plan { Operation, Plan, Required }
import ./stamp { Stamp }
import ./state { Version }
import ./unit { as_old_data }
import ./reworks
import ./samples

// One unit on a line. `tick` is how far the clock moves between one change and the next.
data Story { state: State, unit: Unit, tick: Duration = 1ms, now: Moment = Moment.epoch() }

// On a line of five stations, the last one is idle.
fn Story.new(built_through: Int, stations: Int = 4) -> Story {
  plan = Plan(stations, chain())
  var story = Story { state: State {}, unit: Unit("pumps", plan, 1) }
  _ = story.add_version(plan)
  while story.unit.reached < built_through or story.unit.sign_offs.size < story.unit.issued {
    story.advance()
  }

  story
}

fn Story.stamp(edit self) -> Stamp {
  @now += @tick
  Stamp { by: "ann", at: @now }
}

fn Story.add_version(edit self, plan: Plan) -> Stamp {
  (number, released) = (@state.current_version("pumps") + 1, @stamp())
  @state.versions.insert(("pumps", number), Version { note: "", drafted: released, released, plan })
  released
}

fn Story.release(edit self, listed: [Operation], take required: Required = []) {
  plan = Plan(@unit.last_station, listed, required)
  released = @add_version(plan)
  if not @unit.is_on_line() { return }

  number = @state.current_version("pumps")
  @unit.switch_to(plan, number) catch _ {}  // It stays.
  @unit.owe(plan, number)
  if @unit.version == number and @unit.can_rework_debts(plan) { @unit.rework_debts(released) }
}

// Records the first work that's left at the unit's station, unless that waits for a debt, or else
// moves it on.
fn Story.advance(edit self) {
  plan = (@state.versions.get(("pumps", @unit.version)) else panic("it's stored")).plan
  open = @open_reworks().sorted_by(number => @unit.place_of(@unit.reworks[number - 1].operation))
  stamp = @stamp()
  if open.first() is some(number) {
    @unit.record_rework(plan, number, stamp) catch :held {}
  } else if @unit.sign_offs.size < @unit.issued {
    @unit.record_step(plan, @unit.sign_offs.size + 1, stamp) catch :held {}
  } else if @unit.reached < @unit.last_station and not @unit.is_held() {
    @unit.scan(@unit.reached + 1)
  }
}

fn Story.open_reworks(self) -> List<Int> {
  List.filled_by(@unit.reworks.size, at => at + 1).filter(it => @unit.reworks[it - 1].is_open())
}

// It's in the unit's own wording, as the old build had it. The reason is the one that a release
// gives, so that it tells nothing.
fn Story.rework(edit self, id: Str) {
  stamp = @stamp()
  @unit.order_rework(id, @unit.version, "required", stamp)
}

fn Story.waive(edit self, id: Str) {
  stamp = @stamp()
  @unit.waive(id, "Checked", stamp)
}

fn Story.debts_after_cancelling(self, saved: Unit, number: Int) -> List<Debt> {
  var state = copy @state
  state.units.put("A", saved)
  reworks.cancel_on_unit(edit state, "A", number, samples.by_ann())
  (state.units.get("A") else panic("it's stored")).debts
}

// What the unit would owe, as old data, if its latest rework were cancelled.
fn Story.would_owe(self) -> List<Text> {
  @debts_after_cancelling(as_old_data(@unit), @unit.reworks.size)
    .map(debt => "{debt.operation} {debt.version}")
}

test "an old rework of a required fix brings its debt back, whoever ordered it" {
  var story = Story(built_through: each(2, 3))
  story.release(chain(), ["screw"])
  if story.unit.is_held() { story.rework("screw") }
  story.release(chain())
  expect story.would_owe() == ["screw 2"]
}

test "an old rework brings back no fix that the unit has in a step or a recorded rework" {
  var story = Story(built_through: each(1, 2))
  story.release(chain(), ["screw"])
  for _ in 0..2 { story.advance() }
  story.rework("screw")
  expect story.would_owe().is_empty()
}

test "a waiver doesn't settle an old rework's debt, whenever it was given" {
  var story = Story(built_through: 3)
  story.release(chain(), ["screw"])
  story.tick = each(1ms, 0ms, -5ms)
  story.waive("screw")

  var waived = copy story
  waived.rework("screw")
  expect waived.would_owe() == ["screw 2"]

  story.tick = each(1ms, 0ms)
  story.release(chain(), ["screw"])
  story.rework("screw")
  expect story.would_owe() == ["screw 3"]
}

test "an old rework isn't for a fix that came after it, or for another operation's" {
  var story = Story(built_through: 3)
  story.release(chain(), ["test"])
  story.rework("screw")
  story.release(chain(), ["screw"])
  story.waive("screw")
  expect story.would_owe().is_empty()
}

test "an old rework's fix that's been required again is owed once, in the newer wording" {
  var story = Story(built_through: 2)
  for _ in 0..2 { story.release(chain(), ["screw"]) }
  expect story.would_owe() == ["screw 3"]

  story.waive("screw")
  expect story.would_owe() == ["screw 2"]
}

test "an old rework's fix isn't lost if the clock went back between a waiver and a release" {
  var story = Story(built_through: 3)
  story.release(chain(), ["screw"])
  story.waive("screw")
  story.now -= 1m
  story.release(chain(), ["screw"])
  story.rework("screw")
  expect story.would_owe() == ["screw 3"]
}

test "a waiver from while the unit stayed behind doesn't settle a later debt" {
  var story = Story(built_through: 1)
  story.release(sealed([]), ["screw"])
  story.waive("screw")
  story.release(chain())
  for _ in 0..2 { story.advance() }
  story.release(chain(), ["screw"])
  expect story.would_owe() == ["screw 4"]
}

// The unit is back for rework after version 2 has required its screw, switches to version 3, and
// has the screw reworked in that wording.
fn returning(take story: Story, second: [Operation]) -> Story {
  story.release(second, ["screw"])
  story.rework("base")
  story.release(chain())
  story.rework("screw")
  story
}

test "an old rework leaves a unit owing even a fix that was released while it was finished" {
  (stations, second) = (each(4, 5), each(chain(), sealed([])))
  expect returning(Story(built_through: stations, stations), second).would_owe() == ["screw 2"]
}

test "so does one of a unit that stayed just short of an idle station" {
  expect returning(Story(built_through: 4, stations: 5), sealed([])).would_owe() == ["screw 2"]
}

test "so does one of a unit that was held at the last station" {
  var story = Story(built_through: 3)
  story.release(sealed([]), ["seal"])
  story.waive("seal")
  story.advance()
  story.release(sealed([]), ["seal"])
  story.advance()
  expect returning(story, sealed([])).would_owe() == ["screw 4"]
}

// What the unit should owe once this old rework is cancelled, as README.md puts it.
fn Story.plainly_owed(self, number: Int) -> List<Text> {
  rework = @unit.reworks[number - 1]
  id = rework.operation
  fixes = @state.versions.all().to_list().filter_map((((_, at), version)) => {
    if at <= rework.version and version.plan.required.any(it => it == id) { at } else { none }
  })

  had = @unit.steps.filter(it => it.operation == id).map(it => it.version)
    + @unit.reworks.filter(it => it.operation == id and it.done is not none).map(it => it.version)
  var owed = @unit.owes()
  if fixes.max() is some(fix) and had.all(version => version < fix) { owed.push_unique(id) }
  owed.sorted()
}

test "in any history, an old rework brings back all that a new one would, and what the rule says" (
  seed: u64,
) {
  (has_seals, has_bad_clock) = (each(false, true), each(false, true))
  var rng = random.new(seed), story = Story(built_through: 1, stations: 4 + rng.below(2))
  for _ in 0..60 {
    story.tick = if has_bad_clock { [1ms, 0ms, -1m][rng.below(3)] } else { 1ms }
    listed = if has_seals and rng.below(3) == 0 { sealed([]) } else { chain() }
    id = listed[rng.below(listed.size)].id
    match rng.below(12) {
      0 => story.release(listed)
      1..=2 => story.release(listed, [id])
      3..=4 => story.rework(id) catch _ {}  // The unit may refuse it.
      5..=6 => if story.unit.owes().first() is some(owed) { story.waive(owed) }
      else => story.advance()
    }

    for number in story.open_reworks() {
      kept = story.debts_after_cancelling(story.unit, number)
      traced = story.debts_after_cancelling(as_old_data(story.unit), number)
      expect kept.all(debt => {
        traced.any(it => it.operation == debt.operation and it.version >= debt.version)
      })

      expect traced.map(debt => copy debt.operation).sorted() == story.plainly_owed(number)
    }
  }
}
