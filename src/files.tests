// ## A model of the tables

// Each name starts with the one before it, so that a walk of one's rows could stray into another's.
const names: List<Text> = ["a", "ab", "ab.c"]

type Few = Int where 0 <= it < 3
type Two = Int where 0 <= it < 2
type Batch = List<(Few, Few)> where it.size <= 4  // paths and contents

type Step =
  | send(incident: Two, server: Few, files: Batch)
  | remove(incident: Two, server: Few)
  | delete_incident(incident: Two)

// The first is empty.
fn content_of(size: Few) -> Text { "x".repeat(size) }

fn folder_of(files: Batch) -> Folder {
  var batch = Folder()
  for (path, content) in files { batch.put(names[path], content_of(content)) }
  batch
}

test "the tables agree with a plain map of files, and hold each content once" (steps: List<Step>) {
  var state = State {}, model = Map<(Two, Few, Few), Few>()
  for step in steps {
    match step {
      :send(incident, server, files) => {
        state.upload(Responder { incident: names[incident] }, names[server], folder_of(files))
        for (path, content) in files { model[(incident, server, path)] = content }
      }
      :remove(incident, server) => if state.servers.has((names[incident], names[server])) {
        state.remove_server(Responder { incident: names[incident] }, names[server], Moment.epoch())
        model.retain((key, _) => key.0 != incident or key.1 != server)
      }
      :delete_incident(incident) => {
        state.delete_incident(Commander { incident: names[incident] }, Moment.epoch())
        model.retain((key, _) => key.0 != incident)
      }
    }

    clear_all(edit state)
    for incident in 0..2 { expect_files(state, incident, model) }
  }
}

fn expect_files(state: State, incident: Two, model: Map<(Two, Few, Few), Few>) {
  by = Responder { incident: names[incident] }
  files = model.entry_list().filter(file => file.key.0 == incident)
  sizes = Set.of(files.map(file => file.value)).keys()
  expect state.usage(by.incident)
    == Usage { files: files.size, stored_files: sizes.size, stored_bytes: sizes.sum() }
  expect state.versions.count_under(by.incident)
    == Set.of(files.map(file => (file.key.2, file.value))).size
  for file in files {
    expect state.download(by, names[file.key.1], names[file.key.2]) == content_of(file.value).bytes
  }
}

// ## Quotas. slow/limits.py fills those for an incident's files and bytes.

test "a server has at most 10,000 files, and can still replace them" {
  var state = example(), many = Folder()
  for i in 1..10_000 { many.put("{i}", "") }
  state.upload(responder(), "open", many)
  expect is_over_quota(state, draft => draft.upload(responder(), "open", one_file("b", "1")))
  expect not is_over_quota(state, draft => draft.upload(responder(), "open", one_file("a", "2")))
  expect not is_over_quota(state, draft => draft.upload(responder(), "open2", one_file("b", "1")))
}

test "a server has at most 128 MiB" {
  var state = example()
  state.files.put(("outage", "open", "large"), File { digest: [0; 32], size: (128 << 20) - 2 })
  state.upload(responder(), "open", one_file("b", "1"))
  expect is_over_quota(state, draft => draft.upload(responder(), "open", one_file("b", "12")))
  expect not is_over_quota(state, draft => draft.upload(responder(), "open2", one_file("b", "12")))
}

type Copies16 = Int where 0 <= it <= 16

// Saving a file may read its content, and other writers wait for that. So it's not enough that the
// change is thrown away afterward.
test "an upload that's too large for its server is refused before any of it is saved" (
  stored: Copies16,
  sent: Copies16,
  replaced: Copies16,
) {
  // The server has room for just ten copies of this.
  (content, room) = ("12345", 50)
  var state = example(), batch = Folder()
  state.files.put(("outage", "open", "large"), File {
    digest: [0; 32],
    size: (128 << 20) - 1 - room,
  })

  kept = min(stored, 10)
  for i in 0..kept { state.upload(responder(), "open", one_file("{i}", content)) }

  first = kept - min(replaced, kept)
  for i in first..first + sent { batch.put("{i}", content) }
  is_too_large = first + sent > 10
  expect is_over_quota(state, draft => draft.upload(responder(), "open", batch)) == is_too_large

  state.upload(responder(), "open", batch) catch _ {
    expect state.files.count_under(("outage", "open")) == 2 + kept
  }
}

test "an incident has at most 200,000 distinct files, and can still take copies of them" {
  set_time_limit(120s)
  var state = example()
  for i in 2..200_000 { state.versions.put(("outage", [0; 32], "{i}"), 1) }
  state.upload(responder(), "open", one_file("b", "1"))
  for (path, content) in [("c", "1"), ("a", "2")] {
    expect is_over_quota(state, draft => draft.upload(responder(), "new", one_file(path, content)))
  }

  expect not is_over_quota(state, draft => draft.upload(responder(), "new", one_file("a", "1")))
  expect not is_over_quota(state, draft => draft.upload(responder(), "open", one_file("b", "2")))
  expect not is_over_quota(state, draft => draft.upload(elsewhere(), "new", one_file("c", "1")))
}
