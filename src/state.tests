// The example states and the steps that the tests of this module's parts share.

// Ann commands the incident "outage", and Bo responds to it. The upload of "done" is finished, and
// that of "open" isn't.
fn example() -> State {
  var state = State {}
  state.incidents.put("outage", Incident {
    title: "Outage",
    commander_id: "ann",
    opened_at: Moment.epoch(),
  })

  for name in ["ann", "bo"] { state.responders.put(("outage", name), name) }
  by = Responder { incident: "outage" }
  state.upload(by, "done", one_file("a", "1"))
  state.upload(by, "open", one_file("a", "1"))
  state.finish_upload(by, "done")
  state
}

fn one_file(path: Str, content: Str) -> Folder {
  var one = Folder()
  one.put(path, content)
  one
}

fn responder() -> Responder { Responder { incident: "outage" } }

fn elsewhere() -> Responder { Responder { incident: "outage2" } }

fn remove(edit state: State, server: Str) {
  state.remove_server(responder(), server, Moment.epoch())
}

// Does what the background would.
fn clear_all(edit state: State) {
  var tx = saved_state.fake_tx("", Moment.epoch())
  while state.deleted_incidents.all().keys().first() is some(id) {
    state.clear_more_of_incident(edit tx, id)
  }

  while state.deleted_servers.all().keys().first() is some(key) {
    state.clear_more_of_server(edit tx, key)
  }
}

// The server "large" has been deleted, but still has files.
fn partly_cleared() -> State {
  var state = example(), many = Folder()
  for i in 0..2 * rows_per_step + 1 { many.put("{i}", "file {i}") }
  state.upload(responder(), "large", many)
  remove(edit state, "large")
  expect state.files.count_under(("outage", "large")) == rows_per_step + 1
  state
}

// Whether the edit would be refused for a quota. A refused change saves nothing, so it's tried on a
// copy.
fn is_over_quota(state: State, make_edit: fn(edit State) fails error.Error) -> Bool {
  var draft = copy state
  make_edit(edit draft) catch refusal {
    expect refusal.status == 409 and refusal.code == "over_quota"
    return true
  }

  false
}

// ## The rules
//
// These tests break each rule in `State.rules` on purpose. The routes never do, so nothing else
// would notice if a rule were weakened or removed.

// Returns the name of the first rule that the edit breaks, or "" if it's allowed.
fn broken_by(user_id: Str, make_edit: fn(edit State)) -> Text {
  broken_in(example(), user_id, make_edit)
}

fn broken_in(before: State, user_id: Str, make_edit: fn(edit State)) -> Text {
  var after = copy before, tx = saved_state.fake_tx(user_id, Moment.epoch())
  make_edit(edit after)
  saved_state.run_rules(before, after, edit tx)
  if tx.broken_rule is some(name) { "{name}" } else { "" }
}

fn is_allowed(user_id: Str, make_edit: fn(edit State)) -> Bool {
  broken_by(user_id, make_edit) == ""
}

test "only its commander can change an incident" {
  expect is_allowed("ann", state => state.incidents.remove("outage"))
  expect not is_allowed("bo", state => state.incidents.remove("outage"))
  expect not is_allowed("bo", state => state.deleted_incidents.put("outage", Moment.epoch()))
}

test "only the commander chooses the responders" {
  user = each("ann", "bo", "cy")
  expect is_allowed(user, state => state.responders.put(("outage", "cy"), "cy")) == (user == "ann")
  expect is_allowed(user, state => state.responders.remove(("outage", "bo"))) == (user == "ann")
}

test "only the commander decides what's ignored" {
  (user, rule) = (each("ann", "bo", "cy"), Rule { path: "*", line: "*" })
  expect is_allowed(user, state => state.ignore_rules.put(("outage", "1"), rule)) == (user == "ann")
}

test "only its responders change an incident's uploads" {
  user = each("ann", "bo", "cy")
  expect is_allowed(user, state => state.servers.put(("outage", "new"), Status {}))
    == (user != "cy")
  expect is_allowed(user, state => state.upload(responder(), "open", one_file("a", "2")))
    == (user != "cy")
  expect is_allowed(user, state => remove(edit state, "open")) == (user != "cy")
}

test "a finished upload's files last as long as it does" {
  rule = "a finished upload's files last as long as it does"
  expect broken_by("bo", state => state.files.remove(("outage", "done", "a"))) == rule
  expect broken_by("bo", state => state.add_file("outage", "done", "b", [0; 32], "2")) == rule
  expect broken_by("bo", state => state.servers.put(("outage", "done"), Status {})) == rule
  expect is_allowed("bo", state => remove(edit state, "done"))
}

test "a file is removed once its server is, and only then" {
  rule = "a file is removed once its server is, and only then"
  expect broken_by("bo", state => { _ = state.remove_file("outage", "open", "a") }) == rule
  expect broken_by("bo", state => state.servers.remove(("outage", each("open", "done")))) == rule
  expect broken_by("bo", state => state.add_file("outage", "none", "a", [0; 32], "2")) == rule
}

test "a content is stored for just as long as a file has it" {
  rule = "a content is stored for just as long as a file has it"
  (stored, other) = (sha256.sha256("1"), sha256.sha256("2"))
  expect broken_by("bo", state => state.contents.remove(("outage", stored))) == rule
  expect broken_by("bo", state => state.contents.put(("outage", other), copy "2".bytes)) == rule
  expect broken_by("bo", state => state.versions.put(("outage", other, "a"), 1)) == rule
  expect broken_by("bo", state => state.versions.remove(("outage", stored, "a"))) == rule

  // One that's waiting to be cleared can't be forgotten.
  expect broken_by("bo", state => state.unused_contents.put(("outage", stored), 1)) == rule
  var emptied = example()
  for server in ["open", "done"] { remove(edit emptied, server) }
  expect broken_in(emptied, "bo", state => state.deleted_servers.clear()) == rule

  expect broken_in(
    partly_cleared(),
    "bo",
    state => state.unused_contents.remove(state.unused_contents.all().keys()[0]),
  ) == rule
}

test "a stored content is never edited" {
  expect broken_by("bo", state => state.contents.put(state.contents.all().keys()[0], []))
    == "a stored content is never edited"
}
