// These tests break each rule in `State.rules` on purpose. The routes never do, so nothing else
// would notice if a rule were weakened or removed.

// Returns the name of the rule that the edit breaks, if any.
fn broken_rule(before: State, role: Role, make_edit: fn(edit State)) -> Text? {
  var after = copy before, tx = saved_state.fake_tx("ann", Moment.epoch(), role.level)
  make_edit(edit after)
  saved_state.run_rules(before, after, edit tx)
  tx.broken_rule.map(rule => "{rule.text()}")
}

test "only a designer changes a reel" {
  reel = Reel { name: "Trout" }
  expect broken_rule(State {}, :designer, state => state.reels.put("trout", reel)) is none
  expect broken_rule(State {}, :visitor, state => state.reels.put("trout", reel))
    == "only a designer changes a reel"
}
