// These tests break each rule in `State.rules` on purpose. The mutations never do, so nothing else
// would notice if a rule were weakened or removed. The same works for a rule that you add.
import ./planning { spring_plan }

// Returns whether the rules let `user_id` make this edit, starting from a State that has one crew.
fn is_allowed(user_id: Str, role: Int = 0, make_edit: fn(edit State)) -> Bool {
  var before = State {}
  before.crews.insert("pine", "Pine")
  var after = copy before, tx = saved_state.fake_tx(user_id, Moment.epoch(), role)
  make_edit(edit after)
  saved_state.run_rules(before, after, edit tx)
  tx.broken_rule is none  // It's an Error, whose text() is the rule's message, or else its name.
}

test "only a master can set someone else's name" {
  expect is_allowed("ann", current => current.names.put("ann", "Ann"))
  expect not is_allowed("bo", current => current.names.put("ann", "Ann"))
  expect is_allowed("bo", Role.master.rank(), current => current.names.put("ann", "Ann"))
}

test "only a master arranges the crews" {
  expect not is_allowed("ann", current => current.crews.remove("pine"))
  expect not is_allowed("ann", current => current.crew_of.put("ann", "pine"))
  expect is_allowed("ann", Role.master.rank(), current => current.crews.remove("pine"))
}

test "only a master plans or changes a firing" {
  firing = Firing { plan: spring_plan() }
  expect not is_allowed("ann", Role.stoker.rank(), current => current.firings.put("1", firing))
  expect is_allowed("ann", Role.master.rank(), current => current.firings.put("1", firing))
}
