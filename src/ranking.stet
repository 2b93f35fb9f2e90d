// Finds the explanations that best separate the failing servers from the healthy ones. This only
// chooses and orders them. The counts that responders see come from evidence.stet, and report.stet
// checks that the two agree.
part pairs

import bitset { BitSet }
import ./evidence { Clue, Explanation, Side, Tally, separation }
import ./fleet { Fleet }

// The positions of one side's servers that are known to have a clue, and known not to.
data Split { present: BitSet, absent: BitSet }

// How a clue divides the labeled servers. `lean` is its separation if it points to failing, so it's
// negative for one that points to healthy.
data Division { clue: Clue, failing: Split, healthy: Split, lean: Int }

pub data Scored { explanation: Explanation, separation: Int } where separation > 0

pub spec fn is_best_first(ranked: [Scored]) -> Bool {
  every i in 1..ranked.size { ranked[i - 1].separation >= ranked[i].separation }
}

// Returns the `wanted` best single variants. Ties are in the order of their paths.
pub fn best_singles(fleet: Fleet, wanted: Size) -> List<Scored> {
  claim is_best_first(result)

  var found = List<Scored>()
  for file in 0..fleet.files.size {
    divisions = divisions_of(fleet, file)
    for Division { clue, lean, .. } in divisions {
      // Of two variants, the healthy one would only repeat what the failing one says.
      if lean == 0 or (lean < 0 and divisions.size == 2) { continue }
      points_to: Side = if lean > 0 { :failing } else { :healthy }
      found.push(Scored {
        explanation: Explanation { points_to, clues: [clue] },
        separation: lean.abs(),
      })
    }
  }

  best_of(found, wanted)
}

fn best_of(take found: List<Scored>, wanted: Size) -> List<Scored> {
  claim is_best_first(result)

  found.sort_by(scored => -scored.separation)
  found.truncate(wanted)
  found
}

// A Division for each of the file's variants that a failing or healthy server has.
fn divisions_of(fleet: Fleet, file: Size) -> List<Division> {
  groups = fleet.files[file].groups(fleet.servers)
  failing = splits_of(fleet, groups.values(), :failing)
  healthy = splits_of(fleet, groups.values(), :healthy)
  var divisions = List<Division>()
  for at, variant in groups.keys() {
    if failing[at].present.is_empty() and healthy[at].present.is_empty() { continue }
    lean = separation(
      Tally { supporting: failing[at].present.count(), contradicting: failing[at].absent.count() },
      Tally { supporting: healthy[at].absent.count(), contradicting: healthy[at].present.count() },
    )
    divisions.push(Division {
      clue: Clue { file, variant },
      failing: failing[at],
      healthy: healthy[at],
      lean,
    })
  }

  divisions
}

// A server is known to lack a group's variant only if it's in another of the groups.
fn splits_of(fleet: Fleet, groups: [List<Size>], side: Side) -> List<Split> {
  members =
    groups.map(group => BitSet.of(group.filter(at => fleet.servers[at].label == side.label)))
  var known = BitSet.new()
  for present in members { known.add_all(present) }
  members.map(present => {
    var absent = copy known
    absent.remove_all(present)
    Split { present, absent }
  })
}
