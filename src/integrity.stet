// What the tables of files, versions and contents say about each other. `State.rules` proves that
// every change keeps all of it true.
part of state

spec fn State.is_intact(self) -> Bool {
  @counts_its_files() and @stores_its_versions() and @names_contents_by_hash()
}

// How many of the incident's servers have this content at this path.
spec fn State.server_count(self, version: (Text, Digest, Text)) -> Int {
  @files.entries().count(((key, file)) => {
    key.0 == version.0 and file.digest == version.1 and key.2 == version.2
  })
}

spec fn State.counts_its_files(self) -> Bool {
  every version: (Text, Digest, Text) {
    match @versions.row(version) {
      some(copies) => copies > 0 and copies == @server_count(version)
      none => @server_count(version) == 0
    }
  }
}

spec fn State.stores_its_versions(self) -> Bool {
  every version: (Text, Digest, Text) {
    @versions.row(version) is none or @contents.row((version.0, version.1)) is not none
  }
}

spec fn State.names_contents_by_hash(self) -> Bool {
  every key: (Text, Digest) {
    if @contents.row(key) is some(content) { sha256_of(content) == key.1 }
  }
}

pub proof fn a_new_state_is_intact() { claim State {}.is_intact() }

// ## What that means for a responder

// A file's content is never lost, or mistaken for another.
pub proof fn every_file_has_its_content(state: State, incident: Text, server: Text, path: Text) {
  require state.is_intact()
  claim if state.files.row((incident, server, path)) is some(file) {
    state.contents.row((incident, file.digest)) is some(content)
      and sha256_of(content) == file.digest
  }

  if state.files.row((incident, server, path)) is some(file) {
    prove state.server_count((incident, file.digest, path)) > 0
  }
}

pub proof fn no_content_is_stored_twice(state: State, incident: Text, one: Digest, other: Digest) {
  require state.is_intact(), state.contents.row((incident, one)) is not none
  claim if state.contents.row((incident, one)) == state.contents.row((incident, other)) {
    one == other
  }
}
