// What responders are told about each path's variants.
import codec
import json { Json }
import ./fleet { Copies, Fleet, Server, Variant }

pub fn variant_name(variant: Variant) -> Text {
  match variant {
    :missing => "missing"
    :content(fingerprint) => codec.hex(fingerprint)
  }
}

// Servers' names, by label.
pub data Names is Json {
  failing: List<Text> = [],
  healthy: List<Text> = [],
  unknown: List<Text> = [],
}

fn Names.add(edit self, server: Server) {
  match server.label {
    :failing => @failing.push(server.name)
    :healthy => @healthy.push(server.name)
    :unknown => @unknown.push(server.name)
  }
}

pub data Group is Json { variant: Text, servers: Names }

// `pending` is the servers whose unfinished uploads don't have the path yet.
pub data PathVariants is Json { path: Text, variants: List<Group>, pending: Names }

// The commonest variant comes first.
pub fn variants_of(copies: Copies, servers: [Server]) -> PathVariants {
  var variants = List<Group>(), pending = Names {}
  for group in copies.groups(servers).entry_list().sorted_by(entry => -entry.value.size) {
    var names = Names {}
    for at in group.value { names.add(servers[at]) }
    variants.push(Group { variant: variant_name(group.key), servers: names })
  }

  for at, server in servers {
    if copies.variant_on(servers, at) is none { pending.add(server) }
  }

  PathVariants { path: copies.path, variants, pending }
}

pub data Difference is Json { path: Text, variants: Size }
pub data Differences is Json { paths: List<Difference>, next: Text? }

// One page of the paths that have more than one variant, starting at the path `first`.
pub fn page(fleet: Fleet, first: Str, limit: Size) -> Differences {
  var paths = List<Difference>()
  for copies in fleet.files {
    if copies.path < first { continue }
    variants = copies.groups(fleet.servers).size
    if variants < 2 { continue }
    if paths.size == limit { return Differences { paths, next: copies.path } }
    paths.push(Difference { path: copies.path, variants })
  }

  Differences { paths, next: none }
}

test "a page ends where the next one starts" {
  fleet = Fleet {
    servers: ["web1", "web2"].map(name => Server { name, label: :unknown, is_finished: true }),
    files: ["a", "b"].map(path => Copies { path, fingerprints: Map.of_pairs([(0, [0; 32])]) }),
  }

  expect page(fleet, "", 1)
    == Differences { paths: [Difference { path: "a", variants: 2 }], next: "b" }
  expect page(fleet, "b", 1)
    == Differences { paths: [Difference { path: "b", variants: 2 }], next: none }
}
