// An incident's servers and their files at one moment, and which variant of a path each one has.
import ./folder { Digest }

pub type Label = failing | healthy | unknown

// A server's upload is finished once a responder says that all of its files have been sent.
pub data Server { name: Text, label: Label, is_finished: Bool }

// The copies of one path, by their server's position. Those with the same fingerprint are one
// variant.
pub data Copies { path: Text, fingerprints: Map<Size, Digest> = Map() }

// The servers are in the order of their names, and the files in that of their paths.
pub data Fleet { servers: List<Server>, files: List<Copies> }

pub type Variant = missing | content(Digest)

// Returns each server's variant, or none where that's unknown.
pub fn Copies.variants(self, servers: [Server]) -> List<Variant?> {
  claim result.size == servers.size
  claim every at, server in servers {
    match result[at] {
      some(:content(fingerprint)) => @fingerprints.get(at) == fingerprint
      some(:missing) => not @fingerprints.has(at) and server.is_finished
      none => not @fingerprints.has(at) and not server.is_finished
    }
  }

  List.filled_by(servers.size, at => variant_of(@fingerprints.get(at), servers[at]))
}

fn variant_of(fingerprint: Digest?, server: Server) -> Variant? {
  if fingerprint is some(found) {
    :content(found)
  } else if server.is_finished {
    :missing
  } else {
    none
  }
}

// Returns the positions of the servers that have each variant.
pub fn Copies.groups(self, servers: [Server]) -> Map<Variant, List<Size>> {
  var groups = Map<Variant, List<Size>>()
  for at, variant in @variants(servers) { groups.get_or_insert(variant else continue, []).push(at) }
  groups
}
