// Reads an incident into the plain values that are compared. Nothing here is saved or cached, so a
// comparison is never out of date.
part of state

// The fingerprints that one reading has worked out, by their patterns and their content's digest.
// A content may be at thousands of paths, and this saves reading it again for each.
type Known = Map<List<Text>, Map<Digest, Digest>>

// ## What a true reading is

// Whether these are the incident's servers, each once, and no other's.
spec fn State.has_servers(self, by: Responder, servers: [Server]) -> Bool {
  (every server in servers {
    @servers.row((by.incident, server.name)) is some(status)
      and status.label == server.label
      and status.is_finished == server.is_finished
  })
    and (every name: Text {
      @servers.row((by.incident, name)) is none or any server in servers { server.name == name }
    })
    and every i, server in servers {
      every j in 0..i { servers[j].name != server.name }
    }
}

// Whether this is the hash of what's compared of the stored content with that digest.
spec fn State.is_fingerprint(
  self,
  by: Responder,
  patterns: [Text],
  digest: Digest,
  found: Digest,
) -> Bool {
  if @names_contents_by_hash() and @contents.row((by.incident, digest)) is some(content) {
    sha256_of(ignoring.compared(content, patterns)) == found
  }
}

spec fn State.are_fingerprints(self, by: Responder, known: Known) -> Bool {
  every patterns, by_digest in known {
    every digest, found in by_digest { @is_fingerprint(by, patterns, digest, found) }
  }
}

// Whether a server has a fingerprint just if it has a file at this path, and it's that file's.
spec fn State.has_copies(
  self,
  by: Responder,
  servers: [Server],
  patterns: [Text],
  copies: Copies,
) -> Bool {
  every at, server in servers {
    match @files.row((by.incident, server.name, copies.path)) {
      some(file) => copies.fingerprints.get(at) is some(found)
        and @is_fingerprint(by, patterns, file.digest, found)
      none => not copies.fingerprints.has(at)
    }
  }
}

// Whether `digests` has the files at this path on the first `size` servers, and no others.
spec fn State.has_digests(
  self,
  by: Responder,
  servers: [Server],
  size: Int,
  path: Text,
  digests: Map<Size, Digest>,
) -> Bool {
  every at, server in servers {
    digests.get(at)
      == if at < size { @files.row((by.incident, server.name, path))?.digest } else { none }
  }
}

// ## The code

pub fn State.fleet(self, by: Responder) -> Fleet {
  claim @has_servers(by, result.servers)
  claim every copies in result.files {
    @has_copies(by, result.servers, ignoring.patterns_for(@rules_of(by), copies.path), copies)
  }

  // The pages of differences rely on this order.
  claim every i in 1..result.files.size { result.files[i - 1].path <= result.files[i].path }

  // No path is left out.
  claim every server in result.servers {
    every path: Text {
      @files.row((by.incident, server.name, path)) is none
        or any copies in result.files { copies.path == path }
    }
  }

  servers = @fleet_servers(by)
  rules = @rules_of(by)
  var files = List<Copies>(), known: Known = Map()
  for sent in take @sent_files(by, servers) {
    files.push(@fingerprinted(by, rules, sent, edit known))
  }

  Fleet { servers, files }
}

// Every path that any of these servers has, in order.
fn State.sent_files(self, by: Responder, servers: [Server]) -> List<SentFile> {
  claim every sent in result {
    @has_digests(by, servers, servers.size, sent.path, sent.digests)
  }

  claim every i in 1..result.size { result[i - 1].path <= result[i].path }
  claim every server in servers {
    every path: Text {
      @files.row((by.incident, server.name, path)) is none
        or any sent in result { sent.path == path }
    }
  }

  var files = List<SentFile>()
  for path, digests in take @digests_by_path(by, servers) { files.push(SentFile { path, digests }) }
  files.sort_by(sent => sent.path[..])
  files
}

fn State.digests_by_path(self, by: Responder, servers: [Server]) -> Map<Text, Map<Size, Digest>> {
  claim every path: Text {
    every at, server in servers {
      result.get(path)?.get(at) == @files.row((by.incident, server.name, path))?.digest
    }
  }

  var by_path = Map<Text, Map<Size, Digest>>()
  for at, server in servers {
    invariant every path: Text {
      every i, other in servers {
        by_path.get(path)?.get(i)
          == if i < at { @files.row((by.incident, other.name, path))?.digest } else { none }
      }
    }

    for row in @files.all().under((by.incident, server.name)) {
      invariant every path: Text {
        every i, other in servers {
          key = (by.incident, other.name, path)
          by_path.get(path)?.get(i)
            == if i < at or (i == at and not _rest.rows_left().has(key)) {
              @files.row(key)?.digest
            } else {
              none
            }
        }
      }

      by_path.get_or_insert(row.key().2, Map())[at] = row.value().digest
    }
  }

  by_path
}

// The copies of one path, on the servers that `fleet_servers` returned.
pub fn State.copies(self, by: Responder, servers: [Server], path: Str) -> Copies {
  claim succeeds
    == any server in servers { @files.row((by.incident, server.name, path)) is not none }
  claim if succeeds {
    result.path == path
      and @has_copies(by, servers, ignoring.patterns_for(@rules_of(by), path), result)
  }

  var known: Known = Map()
  @fingerprinted(by, @rules_of(by), @sent_file(by, servers, path), edit known)
}

fn State.sent_file(self, by: Responder, servers: [Server], path: Str) -> SentFile {
  var digests = Map<Size, Digest>()
  for at, server in servers {
    invariant @has_digests(by, servers, at, path, digests)

    if @files.get((by.incident, server.name, path)) is some(file) { digests[at] = file.digest }
  }

  if digests.is_empty() { fail error.not_found("no server has that path") }
  SentFile { path, digests }
}

// If there's a path in `only`, the result has just that file.
pub fn State.uploads(self, by: Responder, only: Text?) -> Uploads<IncidentContents> {
  claim fails
    == (only is some(path) and every name: Text {
      @servers.row((by.incident, name)) is none or @files.row((by.incident, name, path)) is none
    })

  claim if succeeds { @has_servers(by, result.servers) }
  claim if succeeds {
    result.rules == @rules_of(by) and result.contents.incident == by.incident
  }

  claim if succeeds {
    every sent in result.files {
      @has_digests(by, result.servers, result.servers.size, sent.path, sent.digests)
        and (only is none or only == sent.path)
    }
  }

  // No path that's asked for is left out.
  claim if succeeds {
    every server in result.servers {
      every path: Text {
        if @files.row((by.incident, server.name, path)) is not none
            and (only is none or only == path) {
          any sent in result.files { sent.path == path }
        }
      }
    }
  }

  servers = @fleet_servers(by)
  files: List<SentFile> = match only {
    some(path) => [@sent_file(by, servers, path)]
    none => @sent_files(by, servers)
  }

  contents = IncidentContents { state: self, incident: by.incident }
  Uploads { servers, files, rules: @rules_of(by), contents }
}

pub type IncidentContents { state: read State, incident: Text }

pub IncidentContents is Contents {
  spec fn stored(self, digest: Digest) -> [u8] { @state.contents.row((@incident, digest)) else [] }
  fn content(self, digest: Digest) -> List<u8> { @state.content(@incident, digest) }
}

pub fn State.fleet_servers(self, by: Responder) -> List<Server> {
  claim @has_servers(by, result)

  @servers.all().under(by.incident).to_list().map((((_, name), status)) => {
    Server { name, label: status.label, is_finished: status.is_finished }
  })
}

fn State.rules_of(self, by: Responder) -> List<Rule> {
  claim every rule in result {
    any (key, row) in @ignore_rules.entries() { key.0 == by.incident and row == rule }
  }

  claim every id: Text {
    if @ignore_rules.row((by.incident, id)) is some(rule) { result.has(rule) }
  }

  @ignore_rules.all().under(by.incident).values()
}

// Reads a content only if a rule applies to it, and its fingerprint isn't known yet.
fn State.fingerprinted(
  self,
  by: Responder,
  rules: [Rule],
  take sent: SentFile,
  edit known: Known,
) -> Copies {
  proved require @are_fingerprints(by, known)
  claim @are_fingerprints(by, known)
  claim result.path == (old sent).path
  claim every at: Size {
    match (old sent).digests.get(at) {
      some(digest) => result.fingerprints.get(at) is some(found)
        and @is_fingerprint(by, ignoring.patterns_for(rules, result.path), digest, found)
      none => not result.fingerprints.has(at)
    }
  }

  patterns = ignoring.patterns_for(rules, sent.path)
  if patterns.is_empty() {
    prove every content: List<u8> { ignoring.compared(content, patterns) == content } by {
      ignoring.with_no_patterns_all_is_compared(content, patterns)
    }

    return Copies { path: sent.path, fingerprints: sent.digests }
  }

  edit by_digest = known.get_or_insert(patterns, Map())

  // Each digest is replaced by its fingerprint where it is, which saves building another Map.
  for _, edit digest in sent.digests {
    invariant every stored, found in by_digest { @is_fingerprint(by, patterns, stored, found) }
    invariant every at, stored in (old sent).digests {
      sent.digests.get(at) is some(found)
        and if _rest.has(at) {
          found == stored
        } else {
          @is_fingerprint(by, patterns, stored, found)
        }
    }

    digest = by_digest.get_or_insert_by(
      digest,
      () => ignoring.fingerprint(@content(by.incident, digest), patterns),
    )
  }

  Copies { path: sent.path, fingerprints: sent.digests }
}
