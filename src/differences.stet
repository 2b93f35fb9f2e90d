// What responders are told about each path's variants.
import codec
import json { Json }
import ./fleet { Copies, Fleet, Label, Server, Variant }

pub fn variant_name(variant: Variant) -> Text {
  match variant {
    :missing => "missing"
    :content(fingerprint) => codec.hex(fingerprint)
  }
}

// Servers' names, by label.
pub data Names is Json {
  failing: List<Text> = [],
  healthy: List<Text> = [],
  unknown: List<Text> = [],
}

spec fn Names.are_those_of(self, servers: [Server], positions: [Int]) -> Bool {
  @failing == labeled(servers, positions, :failing)
    and @healthy == labeled(servers, positions, :healthy)
    and @unknown == labeled(servers, positions, :unknown)
}

spec fn labeled(servers: [Server], positions: [Int], label: Label) -> [Text] {
  positions.filter(at => servers.get(at)?.label == label).map(at => servers.get(at)?.name else "")
}

fn Names.of(servers: [Server], positions: [Size]) -> Names {
  claim result.are_those_of(servers, positions)

  var names = Names {}
  for done, at in positions {
    invariant names.are_those_of(servers, positions[..done])

    server = servers[at]
    match server.label {
      :failing => names.failing.push(server.name)
      :healthy => names.healthy.push(server.name)
      :unknown => names.unknown.push(server.name)
    }
  }

  names
}

pub data Group is Json { variant: Text, servers: Names }

// `pending` is the servers whose unfinished uploads don't have the path yet.
pub data PathVariants is Json { path: Text, variants: List<Group>, pending: Names }

// The commonest variant comes first.
pub fn variants_of(copies: Copies, servers: [Server]) -> PathVariants {
  claim result.path == copies.path
  claim result.pending.are_those_of(servers, copies.servers_with(servers, none))
  claim every group in result.variants {
    any variant: Variant { group.is_that_of(variant, copies, servers) }
  }

  claim every variant: Variant {
    copies.servers_with(servers, variant).size == 0
      or any group in result.variants { group.is_that_of(variant, copies, servers) }
  }

  groups = copies.groups(servers).entry_list().sorted_by(entry => -entry.value.size)
  variants = groups.map(group => {
    Group { variant: variant_name(group.key), servers: Names.of(servers, group.value) }
  })

  var pending = List<Size>()
  for at in 0..servers.size {
    invariant pending == copies.servers_with_among(servers, none, at)

    if copies.variant_on(servers, at) is none { pending.push(at) }
  }

  PathVariants { path: copies.path, variants, pending: Names.of(servers, pending) }
}

spec fn Group.is_that_of(self, variant: Variant, copies: Copies, servers: [Server]) -> Bool {
  group = copies.servers_with(servers, variant)
  group.size > 0 and @variant == variant_name(variant) and @servers.are_those_of(servers, group)
}

pub data Difference is Json { path: Text, variants: Size }
pub data Differences is Json { paths: List<Difference>, next: Text? }

// One page of the paths that have more than one variant, starting at the path `first`.
pub fn page(fleet: Fleet, first: Str, limit: Size) -> Differences {
  claim result.paths.map(found => found.path)
    == differing(fleet, first, fleet.files.size).first_items(limit)
  claim result.next == differing(fleet, first, fleet.files.size).get(limit)
  claim every found in result.paths {
    any copies in fleet.files {
      found.path == copies.path and found.variants == copies.groups(fleet.servers).size
    }
  }

  var paths = List<Difference>()
  for at, copies in fleet.files {
    invariant paths.size <= limit and paths.map(found => found.path) == differing(fleet, first, at)

    if copies.path < first { continue }
    variants = copies.groups(fleet.servers).size
    if variants < 2 { continue }
    if paths.size == limit { return Differences { paths, next: copies.path } }
    paths.push(Difference { path: copies.path, variants })
  }

  Differences { paths, next: none }
}

// The paths from `first` on that have several variants, among the first `size`.
spec fn differing(fleet: Fleet, first: Str, size: Int) -> [Text] {
  fleet.files.first_items(size)
    .filter(copies => copies.path >= first and copies.groups(fleet.servers).size > 1)
    .map(copies => copies.path)
}

test "a page ends where the next one starts" {
  fleet = Fleet {
    servers: ["web1", "web2"].map(name => Server { name, label: :unknown, is_finished: true }),
    files: ["a", "b"].map(path => Copies { path, fingerprints: Map.of_pairs([(0, [0; 32])]) }),
  }

  expect page(fleet, "", 1)
    == Differences { paths: [Difference { path: "a", variants: 2 }], next: "b" }
  expect page(fleet, "b", 1)
    == Differences { paths: [Difference { path: "b", variants: 2 }], next: none }
}
