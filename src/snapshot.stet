// Reads an incident into the plain values that are compared. Nothing here is saved or cached, so a
// comparison is never out of date.
part of state

pub fn State.fleet(self, by: Responder) -> Fleet {
  servers = @fleet_servers(by)
  var by_path = Map<Text, Map<Size, Digest>>()
  for at, server in servers {
    for row in @files.all().under((by.incident, server.name)) {
      by_path.get_or_insert(row.key().2, Map())[at] = row.value().digest
    }
  }

  rules = @ignore_rules.all().under(by.incident).values()
  var files = List<Copies>()
  for path, digests in take by_path { files.push(@fingerprinted(by, rules, path, digests)) }
  files.sort_by(copies => copies.path[..])
  Fleet { servers, files }
}

// The copies of one path, on the servers that `fleet_servers` returned.
pub fn State.copies(self, by: Responder, servers: [Server], path: Str) -> Copies {
  var digests = Map<Size, Digest>()
  for at, server in servers {
    if @files.get((by.incident, server.name, path)) is some(file) { digests[at] = file.digest }
  }

  if digests.is_empty() { fail error.not_found("no server has that path") }
  @fingerprinted(by, @ignore_rules.all().under(by.incident).values(), path, digests)
}

pub fn State.fleet_servers(self, by: Responder) -> List<Server> {
  @servers.all().under(by.incident).to_list().map((((_, name), status)) => {
    Server { name, label: status.label, is_finished: status.is_finished }
  })
}

// Reads each of the path's distinct contents once, and only if a rule applies to it.
fn State.fingerprinted(
  self,
  by: Responder,
  rules: [Rule],
  path: Str,
  take digests: Map<Size, Digest>,
) -> Copies {
  patterns = ignoring.patterns_for(rules, path)
  if patterns.is_empty() { return Copies { path, fingerprints: digests } }

  var known = Map<Digest, Digest>()
  for _, edit digest in digests {
    digest = known.get_or_insert_by(
      digest,
      () => ignoring.fingerprint(@content(by.incident, digest), patterns),
    )
  }

  Copies { path, fingerprints: digests }
}
