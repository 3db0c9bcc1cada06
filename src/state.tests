// These tests break each rule in `State.rules` on purpose. The routes never do, so nothing else
// would notice if a rule were weakened or removed.

fn factory() -> State {
  var state = State {}
  state.lines.insert("pumps", Line { stations: 6 })
  state
}

// Returns the name of the rule that this edit of `factory` breaks, if it breaks one.
fn broken_by(make_edit: fn(edit State)) -> Text? {
  before = factory()
  var after = copy before, tx = saved_state.fake_tx("ann", Moment.epoch())
  make_edit(edit after)
  saved_state.run_rules(before, after, edit tx)
  tx.broken_rule.map(rule => "{rule.text()}")
}

test "a line never changes" {
  rule = "a line never changes"
  expect broken_by(state => state.lines.insert("fans", Line { stations: 2 })) is none
  expect broken_by(state => state.lines.put("pumps", Line { stations: 2 })) == rule
  expect broken_by(state => state.lines.remove("pumps")) == rule
}
