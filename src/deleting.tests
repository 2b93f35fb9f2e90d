test "a deleted server's files are out of reach, and are never forgotten or inherited" {
  state = partly_cleared()
  key: (Text, Text) = ("outage", "large")
  (_, _, path) = state.files.all().under(key).keys()[0]
  expect state.download(responder(), "large", path) fails error.Error { status: 404, .. }
  expect state.fleet(responder()).files.map(copies => copies.path) == ["a"]

  var draft = copy state
  expect draft.upload(responder(), "large", one_file("a", "1")) fails error.Error {
    status: 503,
    ..,
  }

  rule = "a file is removed once its server is, and only then"
  expect broken_in(state, "bo", after => after.deleted_servers.remove(key)) == rule
  expect broken_in(state, "bo", after => after.servers.put(key, Status {})) == rule
  expect broken_in(state, "", after => clear_all(edit after)) == ""
}

test "a content that's uploaded again before it's cleared is kept" {
  var state = partly_cleared()
  state.upload(responder(), "open", one_file("b", "file 0"))
  expect state.unused_contents.has(("outage", sha256.sha256("file 0")))
  clear_all(edit state)
  expect state.download(responder(), "open", "b") == "file 0".bytes
  expect state.usage("outage") == Usage { files: 3, stored_files: 2, stored_bytes: 7 }
}

test "a deleted incident leaves no row behind" {
  var state = partly_cleared()
  _ = state.add_ignore_rule(Commander { incident: "outage" }, "1", Rule { path: "*", line: "*" })
  state.delete_incident(Commander { incident: "outage" }, Moment.epoch())
  clear_all(edit state)

  State {
    incidents,
    responders,
    ignore_rules,
    servers,
    files,
    versions,
    contents,
    deleted_incidents,
    deleted_servers,
    unused_contents,
  } = state

  expect incidents.size() + responders.size() + ignore_rules.size() + servers.size() == 0
  expect files.size() + versions.size() + contents.size() == 0
  expect deleted_incidents.size() + deleted_servers.size() + unused_contents.size() == 0
}
