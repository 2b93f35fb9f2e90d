// An incident's servers and their files at one moment, and which variant of a path each one has.
import ./folder { Digest }

pub type Label = failing | healthy | unknown

// A server's upload is finished once a responder says that all of its files have been sent.
pub data Server { name: Text, label: Label, is_finished: Bool }

// The copies of one path, by their server's position. A fingerprint is the hash of a copy without
// its ignored lines, so those with the same one are one variant.
pub data Copies { path: Text, fingerprints: Map<Size, Digest> = Map() }

// The servers are in the order of their names, and the files in that of their paths.
pub data Fleet { servers: List<Server>, files: List<Copies> }

pub type Variant = missing | content(Digest)

// Returns the variant that the server at this position has, or none if that's unknown.
pub fn Copies.variant_on(self, servers: [Server], at: Size) -> Variant? {
  require at < servers.size
  claim match result {
    some(:content(fingerprint)) => @fingerprints.get(at) == fingerprint
    some(:missing) => not @fingerprints.has(at) and servers[at].is_finished
    none => not @fingerprints.has(at) and not servers[at].is_finished
  }

  if @fingerprints.get(at) is some(found) { return :content(found) }
  if servers[at].is_finished { :missing } else { none }
}

// The positions of the servers that have this variant, or for none, whose variant is unknown.
pub spec fn Copies.servers_with(self, servers: [Server], variant: Variant?) -> [Int] {
  @servers_with_among(servers, variant, servers.size)
}

// The same, among just the first `size` servers.
pub spec fn Copies.servers_with_among(
  self,
  servers: [Server],
  variant: Variant?,
  size: Int,
) -> [Int] {
  range_list(0, size).filter(at => match variant {
    some(:content(fingerprint)) => @fingerprints.get(at) == fingerprint
    some(:missing) => not @fingerprints.has(at) and servers.get(at)?.is_finished == true
    none => not @fingerprints.has(at) and servers.get(at)?.is_finished == false
  })
}

// Returns the positions of the servers that have each variant.
pub fn Copies.groups(self, servers: [Server]) -> Map<Variant, List<Size>> {
  claim every variant: Variant {
    match result.get(variant) {
      some(group) => group.size > 0 and group == @servers_with(servers, variant)
      none => @servers_with(servers, variant).size == 0
    }
  }

  var groups = Map<Variant, List<Size>>()
  for at in 0..servers.size {
    invariant every variant: Variant {
      match groups.get(variant) {
        some(group) => group.size > 0 and group == @servers_with_among(servers, variant, at)
        none => @servers_with_among(servers, variant, at).size == 0
      }
    }

    variant = @variant_on(servers, at) else continue
    groups.get_or_insert(variant, []).push(at)
  }

  groups
}
