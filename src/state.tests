// The example states and the steps that the tests of this module's parts share.

// Ann commands the incident "outage", and Bo responds to it. The upload of "done" is finished, and
// that of "open" isn't.
fn example() -> State {
  var state = State {}
  state.incidents.put("outage", Incident {
    title: "Outage",
    commander_id: "ann",
    opened_at: Moment.epoch(),
  })

  for name in ["ann", "bo"] { state.responders.put(("outage", name), name) }
  by = Responder { incident: "outage" }
  state.upload(by, "done", one_file("a", "1"))
  state.upload(by, "open", one_file("a", "1"))
  state.finish_upload(by, "done")
  state
}

fn one_file(path: Str, content: Str) -> Folder {
  var one = Folder()
  one.put(path, content)
  one
}

fn responder() -> Responder { Responder { incident: "outage" } }

fn elsewhere() -> Responder { Responder { incident: "outage2" } }

fn remove(edit state: State, server: Str) {
  state.remove_server(responder(), server, Moment.epoch())
}

// Does what the background would.
fn clear_all(edit state: State) {
  var tx = saved_state.fake_tx("", Moment.epoch())
  while state.deleted_incidents.all().keys().first() is some(id) {
    state.clear_more_of_incident(edit tx, id)
  }

  while state.deleted_servers.all().keys().first() is some(key) {
    state.clear_more_of_server(edit tx, key)
  }
}

// The server "large" has been deleted, but still has files.
fn partly_cleared() -> State {
  var state = example(), many = Folder()
  for i in 0..2 * rows_per_step + 1 { many.put("{i}", "file {i}") }
  state.upload(responder(), "large", many)
  remove(edit state, "large")
  expect state.files.count_under(("outage", "large")) == rows_per_step + 1
  state
}

// Whether the edit would be refused for a quota. A refused change saves nothing, so it's tried on a
// copy.
fn is_over_quota(state: State, make_edit: fn(edit State) fails error.Error) -> Bool {
  var draft = copy state
  make_edit(edit draft) catch refusal {
    expect refusal.status == 409 and refusal.code == "over_quota"
    return true
  }

  false
}

// Returns the name of the first rule that the edit breaks, or "" if it's allowed.
fn broken_in(before: State, user_id: Str, make_edit: fn(edit State)) -> Text {
  var after = copy before, tx = saved_state.fake_tx(user_id, Moment.epoch())
  make_edit(edit after)
  saved_state.run_rules(before, after, edit tx)
  if tx.broken_rule is some(name) { "{name}" } else { "" }
}
