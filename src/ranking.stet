// Finds the explanations that best separate the failing servers from the healthy ones. This only
// chooses and orders them. The counts that responders see come from evidence.stet, and report.stet
// checks that the two agree.
part pairs, singles

import bitset { BitSet }
import sha256
import ./evidence { Clue, Explanation, Side, Tally, known_on, separation, true_separation }
import ./fleet { Fleet }
import ./folder { Digest }

pub data Scored { explanation: Explanation, separation: Int } where separation > 0

pub spec fn is_best_first(ranked: [Scored]) -> Bool {
  every i in 1..ranked.size { ranked[i - 1].separation >= ranked[i].separation }
}

fn best_of(take found: List<Scored>, wanted: Size) -> List<Scored> {
  claim is_best_first(result)
  claim every kept in result { (old found).has(kept) }
  claim every scored in old found {
    result.has(scored)
      or (result.size == wanted and every kept in result { kept.separation >= scored.separation })
  }

  found.sort_by(scored => -scored.separation)
  found.truncate(wanted)
  found
}
