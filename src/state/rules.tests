// These tests break each rule in `State.rules` on purpose. The routes never do, so nothing else
// would notice if a rule were weakened or removed.
import /src/samples { by_ann, held_pump, pump, pump_after }

fn a_draft() -> Draft {
  Draft { based_on: 0, note: "", drafted: by_ann(), plan: Plan(6, pump()) }
}

fn a_version() -> Version {
  drafted = Stamp { ..by_ann(), by: "eve" }
  Version { note: "", drafted, released: by_ann(), plan: Plan(6, pump()) }
}

fn factory() -> State {
  var state = State {}
  state.lines.insert("pumps", Line { stations: 6 })
  state.drafts.insert(("pumps", "a"), a_draft())
  state.versions.insert(("pumps", 1), a_version())
  state.units.insert("P1", pump_after(3))
  state
}

// Returns the name of the rule that this edit of `factory` breaks, if it breaks one.
fn broken_by(role: access.Role, make_edit: fn(edit State)) -> Text? {
  broken_in(factory(), role, make_edit)
}

fn broken_in(before: State, role: access.Role, make_edit: fn(edit State)) -> Text? {
  var after = copy before, tx = saved_state.fake_tx("ann", Moment.epoch(), role.number)
  make_edit(edit after)
  saved_state.run_rules(before, after, edit tx)
  tx.broken_rule.map(rule => "{rule.text()}")
}

test "a line never changes" {
  rule = "a line never changes"
  expect broken_by(:engineer, state => state.lines.insert("fans", Line { stations: 2 })) is none
  expect broken_by(:engineer, state => state.lines.put("pumps", Line { stations: 2 })) == rule
  expect broken_by(:engineer, state => state.lines.remove("pumps")) == rule
}

test "only an engineer adds a draft, and nobody edits one" {
  (rule, role) = ("only an engineer adds a draft, and nobody edits one", each(access.Role.all))
  added = broken_by(role, state => state.drafts.insert(("pumps", "b"), a_draft()))
  expect if role is :engineer { added is none } else { added == rule }

  edited = Draft { ..a_draft(), note: "edited" }
  expect broken_by(role, state => state.drafts.put(("pumps", "a"), edited)) == rule
}

test "only a supervisor releases a version" {
  (rule, role) = ("only a supervisor releases a version", each(access.Role.all))
  added = broken_by(role, state => state.versions.insert(("pumps", 2), a_version()))
  expect if role is :supervisor { added is none } else { added == rule }
}

test "nobody releases their own draft, though a version that was released so stays valid" {
  (rule, own) = ("nobody releases their own draft", Version { ..a_version(), drafted: by_ann() })
  expect broken_by(:supervisor, state => state.versions.insert(("pumps", 2), own)) == rule

  var state = factory()
  state.versions.put(("pumps", 1), own)
  expect broken_in(state, :supervisor, it => it.versions.insert(("pumps", 2), a_version())) is none
  expect broken_in(state, :operator, it => it.units.put("P1", pump_after(5))) is none
}

test "a version is never changed or removed" {
  (rule, edited) = ("a version is never changed or removed", Version { ..a_version(), note: "new" })
  expect broken_by(:supervisor, state => state.versions.put(("pumps", 1), edited)) == rule
  expect broken_by(:supervisor, state => state.versions.remove(("pumps", 1))) == rule
}

test "work that was issued or recorded never changes" {
  rule = "work that was issued or recorded never changes"
  expect broken_by(:operator, state => state.units.put("P1", pump_after(5))) is none
  expect broken_by(:operator, state => state.units.put("P1", pump_after(2))) == rule
  expect broken_by(:operator, state => state.units.remove("P1")) == rule

  var unsigned = pump_after(2)
  unsigned.scan(3)
  expect broken_by(:operator, state => state.units.put("P1", unsigned)) == rule
}

test "no unit joins a line that's full" {
  var state = factory(), reworked = pump_after(6)
  state.units.insert("finished", reworked)
  reworked.order_rework("screw", version: 1, "loose", by_ann())
  for number in 2..500 { state.units.insert("P{number}", pump_after(0)) }
  expect broken_in(state, :supervisor, it => it.units.put("finished", reworked)) is none

  rule = "no unit joins a line that's full"
  state.units.insert("P500", pump_after(0))
  expect broken_in(state, :supervisor, it => it.units.put("finished", reworked)) == rule
  expect broken_in(state, :operator, it => it.units.insert("P501", pump_after(0))) == rule
  expect broken_in(state, :operator, it => it.units.put("P500", pump_after(1))) is none
}

test "only a supervisor waives" {
  (rule, role) = ("only a supervisor waives", each(access.Role.all))
  var state = factory(), waived = held_pump()
  state.units.put("P1", held_pump())
  waived.waive("base", "checked", by_ann())
  broken = broken_in(state, role, it => it.units.put(each("P1", "new"), waived))
  expect if role is :supervisor { broken is none } else { broken == rule }
}

test "a waiver is never changed or lost" {
  var state = factory(), waived = held_pump(), reworded = held_pump()
  waived.waive("base", "checked", by_ann())
  reworded.waive("base", "not checked", by_ann())
  state.units.put("P1", waived)

  rule = "work that was issued or recorded never changes"
  expect broken_in(state, :supervisor, it => it.units.put("P1", reworded)) == rule
  expect broken_in(state, :supervisor, it => it.units.put("P1", held_pump())) == rule
}

test "a held unit never moves on" {
  var state = factory()
  state.units.put("P1", held_pump())
  expect broken_in(state, :operator, it => it.units.put("P1", pump_after(4)))
    == "a held unit never moves on"
}

// At station 3, with a rework of the base that's still open.
fn pump_in_rework() -> Unit {
  var unit = pump_after(3)
  unit.order_rework("base", version: 1, "loose", by_ann())
  unit
}

test "only a supervisor cancels a rework" {
  (rule, role) = ("only a supervisor cancels a rework", each(access.Role.all))
  var state = factory(), cancelled = pump_in_rework()
  state.units.put("P1", pump_in_rework())
  cancelled.cancel_rework(1, assumed_debt: none, by_ann())
  broken = broken_in(state, role, it => it.units.put(each("P1", "new"), cancelled))
  expect if role is :supervisor { broken is none } else { broken == rule }

  state.units.put("P1", cancelled)
  cancelled.scan(4)
  expect broken_in(state, role, it => it.units.put("P1", cancelled)) is none
}

test "a cancellation is never changed or lost, and never takes the place of a record" {
  var cancelled = pump_in_rework(), by_bo = pump_in_rework(), recorded = pump_in_rework()
  cancelled.cancel_rework(1, assumed_debt: none, by_ann())
  by_bo.cancel_rework(1, assumed_debt: none, Stamp { ..by_ann(), by: "bo" })
  recorded.record_rework(samples.pump_plan(), 1, by_ann())

  var state = factory()
  rule = "work that was issued or recorded never changes"
  state.units.put("P1", cancelled)
  for other in [by_bo, recorded, pump_in_rework(), pump_after(3)] {
    expect broken_in(state, :supervisor, it => it.units.put("P1", other)) == rule
  }

  state.units.put("P1", recorded)
  expect broken_in(state, :supervisor, it => it.units.put("P1", cancelled)) == rule
}
