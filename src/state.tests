// These tests break each rule in `State.rules` on purpose. The routes never do, so nothing else
// would notice if a rule were weakened or removed.

// Ann commands the incident "outage", and Bo responds to it. The upload of "done" is finished, and
// that of "open" isn't.
fn example() -> State {
  var state = State {}
  state.incidents.put("outage", Incident {
    title: "Outage",
    commander_id: "ann",
    opened_at: Moment.epoch(),
  })

  for name in ["ann", "bo"] { state.responders.put(("outage", name), name) }
  by = Responder { incident: "outage" }
  state.upload(by, "done", one_file("a", "1"))
  state.upload(by, "open", one_file("a", "1"))
  state.finish_upload(by, "done")
  state
}

fn one_file(path: Str, content: Str) -> Folder {
  var one = Folder()
  one.put(path, content)
  one
}

fn responder() -> Responder { Responder { incident: "outage" } }

fn remove(edit state: State, server: Str) {
  state.remove_server(responder(), server, Moment.epoch())
}

// Does what the background would.
fn clear_all(edit state: State) {
  var tx = saved_state.fake_tx("", Moment.epoch())
  while state.deleted.all().keys().first() is some(id) { state.clear_one_server(edit tx, id) }
  while state.leaving.all().keys().first() is some(key) { state.clear_more(edit tx, key) }
}

// Returns the name of the first rule that the edit breaks, or "" if it's allowed.
fn broken_by(user_id: Str, make_edit: fn(edit State)) -> Text {
  broken_in(example(), user_id, make_edit)
}

fn broken_in(before: State, user_id: Str, make_edit: fn(edit State)) -> Text {
  var after = copy before, tx = saved_state.fake_tx(user_id, Moment.epoch())
  make_edit(edit after)
  saved_state.run_rules(before, after, edit tx)
  if tx.broken_rule is some(name) { "{name}" } else { "" }
}

fn is_allowed(user_id: Str, make_edit: fn(edit State)) -> Bool {
  broken_by(user_id, make_edit) == ""
}

test "only its commander can change an incident" {
  expect is_allowed("ann", state => state.incidents.remove("outage"))
  expect not is_allowed("bo", state => state.incidents.remove("outage"))
  expect not is_allowed("bo", state => state.deleted.put("outage", Moment.epoch()))
}

test "only the commander chooses the responders" {
  user = each("ann", "bo", "cy")
  expect is_allowed(user, state => state.responders.put(("outage", "cy"), "cy")) == (user == "ann")
  expect is_allowed(user, state => state.responders.remove(("outage", "bo"))) == (user == "ann")
}

test "only the commander decides what's ignored" {
  (user, rule) = (each("ann", "bo", "cy"), Rule { path: "*", line: "*" })
  expect is_allowed(user, state => state.ignore_rules.put(("outage", "1"), rule)) == (user == "ann")
}

test "only its responders change an incident's uploads" {
  user = each("ann", "bo", "cy")
  expect is_allowed(user, state => state.servers.put(("outage", "new"), Status {}))
    == (user != "cy")
  expect is_allowed(user, state => state.upload(responder(), "open", one_file("a", "2")))
    == (user != "cy")
  expect is_allowed(user, state => remove(edit state, "open")) == (user != "cy")
}

test "a finished upload's files last as long as it does" {
  rule = "a finished upload's files last as long as it does"
  expect broken_by("bo", state => state.files.remove(("outage", "done", "a"))) == rule
  expect broken_by("bo", state => state.add_file("outage", "done", "b", [0; 32], "2")) == rule
  expect broken_by("bo", state => state.servers.put(("outage", "done"), Status {})) == rule
  expect is_allowed("bo", state => remove(edit state, "done"))
}

test "a file is removed once its server is, and only then" {
  rule = "a file is removed once its server is, and only then"
  expect broken_by("bo", state => { _ = state.remove_file("outage", "open", "a") }) == rule
  expect broken_by("bo", state => state.servers.remove(("outage", each("open", "done")))) == rule
  expect broken_by("bo", state => state.add_file("outage", "none", "a", [0; 32], "2")) == rule
}

// The server "large" has been deleted, but still has files.
fn partly_cleared() -> State {
  var state = example(), many = Folder()
  for i in 0..2 * rows_per_step + 1 { many.put("{i}", "file {i}") }
  state.upload(responder(), "large", many)
  remove(edit state, "large")
  expect state.files.count_under(("outage", "large")) == rows_per_step + 1
  state
}

test "a deleted server's files are out of reach, and are never forgotten or inherited" {
  state = partly_cleared()
  key: (Text, Text) = ("outage", "large")
  (_, _, path) = state.files.all().under(key).keys()[0]
  expect state.download(responder(), "large", path) fails error.Error { status: 404, .. }
  expect state.fleet(responder()).files.map(copies => copies.path) == ["a"]

  var draft = copy state
  expect draft.upload(responder(), "large", one_file("a", "1")) fails error.Error {
    status: 503,
    ..,
  }

  rule = "a file is removed once its server is, and only then"
  expect broken_in(state, "bo", after => after.leaving.remove(key)) == rule
  expect broken_in(state, "bo", after => after.servers.put(key, Status {})) == rule
  expect broken_in(state, "", after => clear_all(edit after)) == ""
}

test "a content that's uploaded again before it's cleared is kept" {
  var state = partly_cleared()
  state.upload(responder(), "open", one_file("b", "file 0"))
  expect state.unused.has(("outage", sha256.sha256("file 0")))
  clear_all(edit state)
  expect state.download(responder(), "open", "b") == "file 0".bytes
  expect state.usage("outage") == Usage { files: 3, stored_files: 2, stored_bytes: 7 }
}

test "a content is stored for just as long as a file has it" {
  rule = "a content is stored for just as long as a file has it"
  (stored, other) = (sha256.sha256("1"), sha256.sha256("2"))
  expect broken_by("bo", state => state.contents.remove(("outage", stored))) == rule
  expect broken_by("bo", state => state.contents.put(("outage", other), copy "2".bytes)) == rule
  expect broken_by("bo", state => state.versions.put(("outage", other, "a"), 1)) == rule
  expect broken_by("bo", state => state.versions.remove(("outage", stored, "a"))) == rule

  // One that's waiting to be cleared can't be forgotten.
  expect broken_by("bo", state => state.unused.put(("outage", stored), 1)) == rule
  var emptied = example()
  for server in ["open", "done"] { remove(edit emptied, server) }
  expect broken_in(emptied, "bo", state => state.leaving.clear()) == rule

  expect broken_in(
    partly_cleared(),
    "bo",
    state => state.unused.remove(state.unused.all().keys()[0]),
  ) == rule
}

test "a stored content is never edited" {
  expect broken_by("bo", state => state.contents.put(state.contents.all().keys()[0], []))
    == "a stored content is never edited"
}

// Each name starts with the one before it, so that a walk of one's rows could stray into another's.
const names: List<Text> = ["a", "ab", "ab.c"]

type Few = Int where 0 <= it < 3
type Two = Int where 0 <= it < 2
type Batch = List<(Few, Few)> where it.size <= 4  // paths and contents

type Step =
  | send(incident: Two, server: Few, files: Batch)
  | remove(incident: Two, server: Few)
  | delete_incident(incident: Two)

// The first is empty.
fn content_of(size: Few) -> Text { "x".repeat(size) }

fn folder_of(files: Batch) -> Folder {
  var batch = Folder()
  for (path, content) in files { batch.put(names[path], content_of(content)) }
  batch
}

test "the tables agree with a plain map of files, and hold each content once" (steps: List<Step>) {
  var state = State {}, model = Map<(Two, Few, Few), Few>()
  for step in steps {
    match step {
      :send(incident, server, files) => {
        state.upload(Responder { incident: names[incident] }, names[server], folder_of(files))
        for (path, content) in files { model[(incident, server, path)] = content }
      }
      :remove(incident, server) => if state.servers.has((names[incident], names[server])) {
        state.remove_server(Responder { incident: names[incident] }, names[server], Moment.epoch())
        model.retain((key, _) => key.0 != incident or key.1 != server)
      }
      :delete_incident(incident) => {
        state.delete_incident(Commander { incident: names[incident] }, Moment.epoch())
        model.retain((key, _) => key.0 != incident)
      }
    }

    clear_all(edit state)
    for incident in 0..2 { expect_files(state, incident, model) }
  }
}

fn expect_files(state: State, incident: Two, model: Map<(Two, Few, Few), Few>) {
  by = Responder { incident: names[incident] }
  files = model.entry_list().filter(file => file.key.0 == incident)
  sizes = Set.of(files.map(file => file.value)).keys()
  expect state.usage(by.incident)
    == Usage { files: files.size, stored_files: sizes.size, stored_bytes: sizes.sum() }
  expect state.versions.count_under(by.incident)
    == Set.of(files.map(file => (file.key.2, file.value))).size
  for file in files {
    expect state.download(by, names[file.key.1], names[file.key.2]) == content_of(file.value).bytes
  }
}

test "a deleted incident leaves no row behind" {
  var state = partly_cleared()
  _ = state.add_ignore_rule(Commander { incident: "outage" }, "1", Rule { path: "*", line: "*" })
  state.delete_incident(Commander { incident: "outage" }, Moment.epoch())
  clear_all(edit state)

  State {
    incidents,
    responders,
    ignore_rules,
    servers,
    files,
    versions,
    contents,
    deleted,
    leaving,
    unused,
  } = state

  expect incidents.size() + responders.size() + ignore_rules.size() + servers.size() == 0
  expect files.size() + versions.size() + contents.size() == 0
  expect deleted.size() + leaving.size() + unused.size() == 0
}

// ## Quotas. The routes' tests fill those for incidents and ignore rules, and slow/limits.py those
// for an incident's files and bytes.

// Whether the edit would be refused for a quota. A refused change saves nothing, so it's tried on a
// copy.
fn is_over_quota(state: State, make_edit: fn(edit State) fails error.Error) -> Bool {
  var draft = copy state
  make_edit(edit draft) catch refusal {
    expect refusal.status == 409 and refusal.code == "over_quota"
    return true
  }

  false
}

fn member(name: Str) -> Member { Member { id: name, name, role: 0 } }

test "an incident has at most 1,000 responders" {
  var state = example()
  (by, by_other) = (Commander { incident: "outage" }, Commander { incident: "outage2" })
  for i in 2..1_000 { state.add_responder(by, member("{i}")) }
  expect is_over_quota(state, draft => draft.add_responder(by, member("cy")))
  expect not is_over_quota(state, draft => draft.add_responder(by, member("bo")))
  expect not is_over_quota(state, draft => draft.add_responder(by_other, member("cy")))
}

test "an incident has at most 2,000 servers" {
  var state = example()
  for i in 2..2_000 { state.note_server(responder(), "web{i}", none) }
  expect is_over_quota(state, draft => draft.note_server(responder(), "extra", :failing))
  expect is_over_quota(state, draft => draft.upload(responder(), "extra", one_file("a", "1")))
  expect not is_over_quota(state, draft => draft.note_server(responder(), "open", :failing))
  expect not is_over_quota(state, draft => draft.upload(elsewhere(), "extra", one_file("a", "1")))
}

fn elsewhere() -> Responder { Responder { incident: "outage2" } }

test "a server has at most 10,000 files, and can still replace them" {
  var state = example(), many = Folder()
  for i in 1..10_000 { many.put("{i}", "") }
  state.upload(responder(), "open", many)
  expect is_over_quota(state, draft => draft.upload(responder(), "open", one_file("b", "1")))
  expect not is_over_quota(state, draft => draft.upload(responder(), "open", one_file("a", "2")))
  expect not is_over_quota(state, draft => draft.upload(responder(), "open2", one_file("b", "1")))
}

test "a server has at most 128 MiB" {
  var state = example()
  state.files.put(("outage", "open", "large"), File { digest: [0; 32], size: (128 << 20) - 2 })
  state.upload(responder(), "open", one_file("b", "1"))
  expect is_over_quota(state, draft => draft.upload(responder(), "open", one_file("b", "12")))
  expect not is_over_quota(state, draft => draft.upload(responder(), "open2", one_file("b", "12")))
}

type Copies16 = Int where 0 <= it <= 16

// Saving a file may read its content, and other writers wait for that. So it's not enough that the
// change is thrown away afterward.
test "an upload that's too large for its server is refused before any of it is saved" (
  stored: Copies16,
  sent: Copies16,
  replaced: Copies16,
) {
  // The server has room for just ten copies of this.
  (content, room) = ("12345", 50)
  var state = example(), batch = Folder()
  state.files.put(("outage", "open", "large"), File {
    digest: [0; 32],
    size: (128 << 20) - 1 - room,
  })

  kept = min(stored, 10)
  for i in 0..kept { state.upload(responder(), "open", one_file("{i}", content)) }

  first = kept - min(replaced, kept)
  for i in first..first + sent { batch.put("{i}", content) }
  is_too_large = first + sent > 10
  expect is_over_quota(state, draft => draft.upload(responder(), "open", batch)) == is_too_large

  state.upload(responder(), "open", batch) catch _ {
    expect state.files.count_under(("outage", "open")) == 2 + kept
  }
}

test "an incident has at most 200,000 distinct files, and can still take copies of them" {
  set_time_limit(120s)
  var state = example()
  for i in 2..200_000 { state.versions.put(("outage", [0; 32], "{i}"), 1) }
  state.upload(responder(), "open", one_file("b", "1"))
  for (path, content) in [("c", "1"), ("a", "2")] {
    expect is_over_quota(state, draft => draft.upload(responder(), "new", one_file(path, content)))
  }

  expect not is_over_quota(state, draft => draft.upload(responder(), "new", one_file("a", "1")))
  expect not is_over_quota(state, draft => draft.upload(responder(), "open", one_file("b", "2")))
  expect not is_over_quota(state, draft => draft.upload(elsewhere(), "new", one_file("c", "1")))
}
