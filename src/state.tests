// These tests break each rule in `State.rules` on purpose. The routes never do, so nothing else
// would notice if a rule were weakened or removed.

// Ann commands the incident "outage", and Bo responds to it.
fn example() -> State {
  var state = State {}
  state.incidents.put("outage", Incident {
    title: "Outage",
    commander_id: "ann",
    opened_at: Moment.epoch(),
  })

  for name in ["ann", "bo"] { state.responders.put(("outage", name), name) }
  state
}

fn is_allowed(user_id: Str, make_edit: fn(edit State)) -> Bool {
  before = example()
  var after = copy before, tx = saved_state.fake_tx(user_id, Moment.epoch())
  make_edit(edit after)
  saved_state.run_rules(before, after, edit tx)
  tx.broken_rule is none
}

test "only its commander can change an incident" {
  expect is_allowed("ann", state => state.incidents.remove("outage"))
  expect not is_allowed("bo", state => state.incidents.remove("outage"))
}

test "only the commander chooses the responders" {
  user = each("ann", "bo", "cy")
  expect is_allowed(user, state => state.responders.put(("outage", "cy"), "cy")) == (user == "ann")
  expect is_allowed(user, state => state.responders.remove(("outage", "bo"))) == (user == "ann")
}

test "only its responders change an incident's servers" {
  user = each("ann", "bo", "cy")
  expect is_allowed(user, state => state.servers.put(("outage", "new"), Server {}))
    == (user != "cy")
}
