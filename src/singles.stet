// The ranking of single variants.
part of ranking

// ## What should be listed

spec fn is_true_single(fleet: Fleet, scored: Scored) -> Bool {
  scored.explanation.clues.size == 1
    and scored.separation == true_separation(fleet, scored.explanation)
}

spec fn lists(ranked: [Scored], explanation: Explanation) -> Bool {
  any scored in ranked { scored.explanation == explanation }
}

pub spec fn deserves_listing(fleet: Fleet, single: Explanation) -> Bool {
  single.clues.size == 1
    and single.clues[0].file < fleet.files.size
    and true_separation(fleet, single) > 0
    and (single.points_to is :failing or labeled_variants(fleet, single.clues[0].file) != 2)
}

// How many variants of the file the failing and healthy servers have.
spec fn labeled_variants(fleet: Fleet, file: Int) -> Int {
  copies = fleet.files.get(file) else return 0
  copies.groups(fleet.servers)
    .count((_, group) => group.any(at => fleet.servers.get(at)?.label != :unknown))
}

// ## The code

// Returns the `wanted` best single variants. Ties are in the order of their paths.
pub fn best_singles(fleet: Fleet, wanted: Size) -> List<Scored> {
  claim is_best_first(result)
  claim every scored in result { is_true_single(fleet, scored) }

  // One is left out only if the list is full of others that are at least as good.
  claim every single: Explanation {
    if deserves_listing(fleet, single) {
      lists(result, single)
        or (result.size == wanted
          and every scored in result { scored.separation >= true_separation(fleet, single) })
    }
  }

  var found = List<Scored>()
  for file in 0..fleet.files.size {
    invariant every single: Explanation {
      if deserves_listing(fleet, single) and single.clues[0].file < file { lists(found, single) }
    }

    found.append(singles_of(fleet, file))
  }

  best_of(found, wanted)
}

fn singles_of(fleet: Fleet, file: Size) -> List<Scored> {
  require file < fleet.files.size
  claim every scored in result { is_true_single(fleet, scored) }
  claim every single: Explanation {
    if deserves_listing(fleet, single) and single.clues[0].file == file { lists(result, single) }
  }

  groups = fleet.files[file].groups(fleet.servers)
  sent_by = fleet.files[file].fingerprints
  known = (known_on(fleet.servers, sent_by, :failing), known_on(fleet.servers, sent_by, :healthy))

  // Of two variants, the healthy one would only repeat what the failing one says.
  lists_healthy =
    groups.count((_, group) => group.any(at => fleet.servers[at].label != :unknown)) != 2
  var found = List<Scored>()
  for variant, group in groups {
    invariant every single: Explanation {
      if deserves_listing(fleet, single)
          and single.clues[0].file == file
          and groups.has(single.clues[0].variant)
          and not _rest.has(single.clues[0].variant) {
        lists(found, single)
      }
    }

    clue = Clue { file, variant }
    lean = lean_of(fleet, clue, group, known)
    if lean > 0 or (lean < 0 and lists_healthy) {
      points_to: Side = if lean > 0 { :failing } else { :healthy }
      found.push(Scored {
        explanation: Explanation { points_to, clues: [clue] },
        separation: lean.abs(),
      })
    }
  }

  prove every single: Explanation {
    if deserves_listing(fleet, single) and single.clues[0].file == file {
      groups.has(single.clues[0].variant)
    }
  } by {
    evidence.a_single_divides_the_known_servers(fleet, single, :failing, fleet.servers.size)
    evidence.a_single_divides_the_known_servers(fleet, single, :healthy, fleet.servers.size)
  }

  found
}

// The clue's separation if it points to failing. `group` is the servers that have it.
fn lean_of(fleet: Fleet, clue: Clue, group: [Size], known: (Size, Size)) -> Int {
  proved require clue.file < fleet.files.size
    and group == fleet.files[clue.file].servers_with(fleet.servers, clue.variant)
  proved require known.0 == evidence.known_among(
    fleet.servers,
    fleet.files[clue.file].fingerprints,
    :failing,
    fleet.servers.size,
  )
  proved require known.1 == evidence.known_among(
    fleet.servers,
    fleet.files[clue.file].fingerprints,
    :healthy,
    fleet.servers.size,
  )
  claim every single: Explanation {
    if single.clues == [clue] {
      true_separation(fleet, single) == if single.points_to is :failing { result } else { -result }
    }
  } by {
    evidence.a_single_divides_the_known_servers(fleet, single, :failing, fleet.servers.size)
    evidence.a_single_divides_the_known_servers(fleet, single, :healthy, fleet.servers.size)
  }

  failing = group.count(at => fleet.servers[at].label is :failing)
  healthy = group.count(at => fleet.servers[at].label is :healthy)
  separation(
    Tally { supporting: failing, contradicting: known.0 - failing },
    Tally { supporting: known.1 - healthy, contradicting: healthy },
  )
}
