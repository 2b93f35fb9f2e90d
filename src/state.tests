// These tests break each rule in `State.rules` on purpose. The routes never do, so nothing else
// would notice if a rule were weakened or removed.

// Ann commands the incident "outage", and Bo responds to it. The upload of "done" is finished, and
// that of "open" isn't.
fn example() -> State {
  var state = State {}
  state.incidents.put("outage", Incident {
    title: "Outage",
    commander_id: "ann",
    opened_at: Moment.epoch(),
  })

  for name in ["ann", "bo"] { state.responders.put(("outage", name), name) }
  by = Responder { incident: "outage" }
  state.upload(by, "done", one_file("a", "1"))
  state.upload(by, "open", one_file("a", "1"))
  state.finish_upload(by, "done")
  state
}

fn one_file(path: Str, content: Str) -> Folder {
  var one = Folder()
  one.put(path, content)
  one
}

fn responder() -> Responder { Responder { incident: "outage" } }

// Returns the name of the first rule that the edit breaks, or "" if it's allowed.
fn broken_by(user_id: Str, make_edit: fn(edit State)) -> Text {
  before = example()
  var after = copy before, tx = saved_state.fake_tx(user_id, Moment.epoch())
  make_edit(edit after)
  saved_state.run_rules(before, after, edit tx)
  if tx.broken_rule is some(name) { "{name}" } else { "" }
}

fn is_allowed(user_id: Str, make_edit: fn(edit State)) -> Bool {
  broken_by(user_id, make_edit) == ""
}

test "only its commander can change an incident" {
  expect is_allowed("ann", state => state.incidents.remove("outage"))
  expect not is_allowed("bo", state => state.incidents.remove("outage"))
  expect not is_allowed("bo", state => state.deleted.put("outage", Moment.epoch()))
}

test "only the commander chooses the responders" {
  user = each("ann", "bo", "cy")
  expect is_allowed(user, state => state.responders.put(("outage", "cy"), "cy")) == (user == "ann")
  expect is_allowed(user, state => state.responders.remove(("outage", "bo"))) == (user == "ann")
}

test "only the commander decides what's ignored" {
  (user, rule) = (each("ann", "bo", "cy"), Rule { path: "*", line: "*" })
  expect is_allowed(user, state => state.ignore_rules.put(("outage", "1"), rule)) == (user == "ann")
}

test "only its responders change an incident's uploads" {
  user = each("ann", "bo", "cy")
  expect is_allowed(user, state => state.servers.put(("outage", "new"), Status {}))
    == (user != "cy")
  expect is_allowed(user, state => state.upload(responder(), "open", one_file("a", "2")))
    == (user != "cy")
  expect is_allowed(user, state => state.remove_server(responder(), "open")) == (user != "cy")
}

test "a finished upload's files last as long as it does" {
  rule = "a finished upload's files last as long as it does"
  expect broken_by("bo", state => state.files.remove(("outage", "done", "a"))) == rule
  expect broken_by("bo", state => state.add_file("outage", "done", "b", [0; 32], "2")) == rule
  expect broken_by("bo", state => state.servers.put(("outage", "done"), Status {})) == rule
  expect is_allowed("bo", state => state.remove_server(responder(), "done"))
}

test "a file is removed when its server is, and only then" {
  rule = "a file is removed when its server is, and only then"
  expect broken_by("bo", state => state.remove_file("outage", "open", "a")) == rule
  expect broken_by("bo", state => state.servers.remove(("outage", each("open", "done")))) == rule
  expect broken_by("bo", state => state.add_file("outage", "none", "a", [0; 32], "2")) == rule
}

test "a stored content is never edited" {
  expect not is_allowed("bo", state => state.contents.put(state.contents.all().keys()[0], []))
}

type Few = Int where 0 <= it < 3
type Step = put(server: Few, path: Few, content: Few) | remove(server: Few)

test "the tables agree with a plain map of files, and hold each content once" (steps: List<Step>) {
  var state = State {}, model = Map<(Few, Few), Few>()
  by = Responder { incident: "outage" }
  for step in steps {
    match step {
      :put(server, path, content) => {
        state.upload(by, "{server}", one_file("{path}", "{content}"))
        model[(server, path)] = content
      }
      :remove(server) => if model.any((key, _) => key.0 == server) {
        state.remove_server(by, "{server}")
        model.retain((key, _) => key.0 != server)
      }
    }

    distinct = Set.of(model.values()).size
    expect state.usage("outage")
      == Usage { files: model.size, stored_files: distinct, stored_bytes: distinct }
    for (server, path), content in model {
      expect state.download(by, "{server}", "{path}") == "{content}".bytes
    }
  }
}

test "a deleted incident leaves no row behind" {
  var state = example(), tx = saved_state.fake_tx("", Moment.epoch())
  _ = state.add_ignore_rule(Commander { incident: "outage" }, "1", Rule { path: "*", line: "*" })
  state.delete_incident(Commander { incident: "outage" }, tx.now)
  while state.deleted.has("outage") { state.clear_one_server(edit tx, "outage") }

  State { incidents, responders, ignore_rules, servers, files, versions, contents, deleted: _ } =
    state
  expect incidents.size() + responders.size() + ignore_rules.size() + servers.size() == 0
  expect files.size() + versions.size() + contents.size() == 0
}
