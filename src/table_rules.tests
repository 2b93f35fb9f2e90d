// These tests break each rule in `State.rules` on purpose. The routes never do, so nothing else
// would notice if a rule were weakened or removed.

fn broken_by(user_id: Str, make_edit: fn(edit State)) -> Text {
  broken_in(example(), user_id, make_edit)
}

fn is_allowed(user_id: Str, make_edit: fn(edit State)) -> Bool {
  broken_by(user_id, make_edit) == ""
}

test "only its commander can change an incident" {
  expect is_allowed("ann", state => state.incidents.remove("outage"))
  expect not is_allowed("bo", state => state.incidents.remove("outage"))
  expect not is_allowed("bo", state => state.deleted_incidents.put("outage", Moment.epoch()))
}

test "only the commander chooses the responders" {
  user = each("ann", "bo", "cy")
  expect is_allowed(user, state => state.responders.put(("outage", "cy"), "cy")) == (user == "ann")
  expect is_allowed(user, state => state.responders.remove(("outage", "bo"))) == (user == "ann")
}

test "only the commander decides what's ignored" {
  (user, rule) = (each("ann", "bo", "cy"), Rule { path: "*", line: "*" })
  expect is_allowed(user, state => state.ignore_rules.put(("outage", "1"), rule)) == (user == "ann")
}

test "only its responders change an incident's uploads" {
  user = each("ann", "bo", "cy")
  expect is_allowed(user, state => state.servers.put(("outage", "new"), Status {}))
    == (user != "cy")
  expect is_allowed(user, state => state.upload(responder(), "open", one_file("a", "2")))
    == (user != "cy")
  expect is_allowed(user, state => remove(edit state, "open")) == (user != "cy")
}

test "a finished upload's files last as long as it does" {
  rule = "a finished upload's files last as long as it does"
  expect broken_by("bo", state => state.files.remove(("outage", "done", "a"))) == rule
  expect broken_by("bo", state => state.add_file("outage", "done", "b", [0; 32], "2")) == rule
  expect broken_by("bo", state => state.servers.put(("outage", "done"), Status {})) == rule
  expect is_allowed("bo", state => remove(edit state, "done"))
}

test "a file is removed once its server is, and only then" {
  rule = "a file is removed once its server is, and only then"
  expect broken_by("bo", state => { _ = state.remove_file("outage", "open", "a") }) == rule
  expect broken_by("bo", state => state.servers.remove(("outage", each("open", "done")))) == rule
  expect broken_by("bo", state => state.add_file("outage", "none", "a", [0; 32], "2")) == rule
}

test "a content is stored while a file has it, and then only until it's cleared" {
  rule = "a content is stored while a file has it, and then only until it's cleared"
  (stored, other) = (sha256.sha256("1"), sha256.sha256("2"))
  expect broken_by("bo", state => state.contents.remove(("outage", stored))) == rule
  expect broken_by("bo", state => state.contents.put(("outage", other), copy "2".bytes)) == rule
  expect broken_by("bo", state => state.versions.put(("outage", other, "a"), 1)) == rule
  expect broken_by("bo", state => state.versions.remove(("outage", stored, "a"))) == rule

  // One that's waiting to be cleared can't be forgotten.
  expect broken_by("bo", state => state.unused_contents.put(("outage", stored), 1)) == rule
  var emptied = example()
  for server in ["open", "done"] { remove(edit emptied, server) }
  expect broken_in(emptied, "bo", state => state.deleted_servers.clear()) == rule

  expect broken_in(
    partly_cleared(),
    "bo",
    state => state.unused_contents.remove(state.unused_contents.all().keys()[0]),
  ) == rule
}

test "a stored content is never edited" {
  expect broken_by("bo", state => state.contents.put(state.contents.all().keys()[0], []))
    == "a stored content is never edited"
}
