// What each server says about an explanation, and how that adds up to a score.
import ./fleet { Fleet, Label, Server, Variant }
import ./folder { Digest }

pub table Side | label: Label {
  failing      | :failing
  healthy      | :healthy
}

// A variant of one path. `file` is the path's position in the fleet.
pub data Clue { file: Size, variant: Variant }

// Says that the servers with all of these clues are on one side, and the rest are on the other.
pub data Explanation { points_to: Side, clues: List<Clue> }

pub type Verdict = supports | contradicts | pending

// ## The rules, as the spec gives them

// The fingerprint of what the server sent at the clue's path.
spec fn sent(fleet: Fleet, at: Int, clue: Clue) -> Digest? {
  (try fleet.files.get(clue.file)).fingerprints.get(at)
}

spec fn has_finished(fleet: Fleet, at: Int) -> Bool { fleet.servers.get(at)?.is_finished == true }

spec fn is_known_to_have(fleet: Fleet, at: Int, clue: Clue) -> Bool {
  found = sent(fleet, at, clue)
  match clue.variant {
    :content(fingerprint) => found == fingerprint
    :missing => found is none and has_finished(fleet, at)
  }
}

spec fn is_known_to_lack(fleet: Fleet, at: Int, clue: Clue) -> Bool {
  is_known = sent(fleet, at, clue) is not none or has_finished(fleet, at)
  is_known and not is_known_to_have(fleet, at, clue)
}

// The verdict of a server on `side`.
spec fn true_verdict(fleet: Fleet, explanation: Explanation, side: Side, at: Int) -> Verdict {
  if any clue in explanation.clues { is_known_to_lack(fleet, at, clue) } {
    if side == explanation.points_to { :contradicts } else { :supports }
  } else if every clue in explanation.clues { is_known_to_have(fleet, at, clue) } {
    if side == explanation.points_to { :supports } else { :contradicts }
  } else {
    :pending
  }
}

pub spec fn true_witnesses(
  fleet: Fleet,
  explanation: Explanation,
  side: Side,
  verdict: Verdict,
) -> [Int] {
  witnesses_among(fleet, explanation, side, verdict, fleet.servers.size)
}

// The same, among just the first `size` servers.
spec fn witnesses_among(
  fleet: Fleet,
  explanation: Explanation,
  side: Side,
  verdict: Verdict,
  size: Int,
) -> [Int] {
  range_list(0, size).filter(at => {
    fleet.servers.get(at)?.label == side.label
      and true_verdict(fleet, explanation, side, at) == verdict
  })
}

// The pairings of a failing and a healthy server in which both support the explanation, less those
// in which both contradict it.
pub spec fn true_separation(fleet: Fleet, explanation: Explanation) -> Int {
  true_witnesses(fleet, explanation, :failing, :supports).size
      * true_witnesses(fleet, explanation, :healthy, :supports).size
    - true_witnesses(fleet, explanation, :failing, :contradicts).size
      * true_witnesses(fleet, explanation, :healthy, :contradicts).size
}

pub proof fn each_server_has_one_verdict(
  fleet: Fleet,
  explanation: Explanation,
  side: Side,
  size: Int,
) {
  require 0 <= size <= fleet.servers.size
  claim witnesses_among(fleet, explanation, side, :supports, size).size
      + witnesses_among(fleet, explanation, side, :contradicts, size).size
      + witnesses_among(fleet, explanation, side, :pending, size).size
    == fleet.servers[..size].count(server => server.label == side.label)

  if size > 0 {
    each_server_has_one_verdict(fleet, explanation, side, size - 1)
  }
}

// How many of the first `size` servers are on `side`, and have either sent a file or finished
// without it. `sent_by` has the positions of those that sent it.
pub spec fn known_among(
  servers: [Server],
  sent_by: Map<Size, Digest>,
  side: Side,
  size: Int,
) -> Int {
  range_list(0, size).count(at => {
    servers.get(at)?.label == side.label
      and (servers.get(at)?.is_finished == true or sent_by.has(at))
  })
}

// Those with a single's variant give one verdict, and those with another variant give the opposite.
pub proof fn a_single_divides_the_known_servers(
  fleet: Fleet,
  single: Explanation,
  side: Side,
  size: Int,
) {
  require 0 <= size <= fleet.servers.size,
    single.clues.size == 1,
    single.clues[0].file < fleet.files.size

  spec clue = single.clues[0]
  spec having = fleet.files[clue.file].servers_with_among(fleet.servers, clue.variant, size)
    .count(at => fleet.servers.get(at)?.label == side.label)
  claim witnesses_among(
    fleet,
    single,
    side,
    if side == single.points_to { :supports } else { :contradicts },
    size,
  ).size == having
  claim witnesses_among(
    fleet,
    single,
    side,
    if side == single.points_to { :contradicts } else { :supports },
    size,
  ).size == known_among(fleet.servers, fleet.files[clue.file].fingerprints, side, size) - having

  if size > 0 {
    a_single_divides_the_known_servers(fleet, single, side, size - 1)
  }
}

// ## The code

// How many of the servers on `side` have either sent a file or finished without it.
pub fn known_on(servers: [Server], sent_by: Map<Size, Digest>, side: Side) -> Size {
  claim result == known_among(servers, sent_by, side, servers.size)

  var known = 0
  for at, server in servers {
    if server.label != side.label { continue }
    if server.is_finished or sent_by.has(at) { known += 1 }
  }

  known
}

// The positions of the servers on `side` that give this verdict.
pub fn Explanation.witnesses(self, fleet: Fleet, side: Side, verdict: Verdict) -> List<Size> {
  claim result == true_witnesses(fleet, self, side, verdict)

  // No server is cited on the strength of files that it just hasn't sent yet.
  claim every at in result {
    verdict is :pending
      or @clues.is_empty()
      or has_finished(fleet, at)
      or any clue in @clues { sent(fleet, at, clue) is not none }
  }

  var found = List<Size>()
  for at, server in fleet.servers {
    if server.label == side.label and @verdict_of(fleet, side, at) == verdict { found.push(at) }
  }

  found
}

fn Explanation.verdict_of(self, fleet: Fleet, side: Side, at: Size) -> Verdict {
  claim result == true_verdict(fleet, self, side, at)

  should_match = side == @points_to
  var is_pending = false
  for clue in @clues {
    match fleet.files[clue.file].variant_on(fleet.servers, at) {
      none => is_pending = true
      some(variant) => if variant != clue.variant {
        return if should_match { :contradicts } else { :supports }
      }
    }
  }

  if is_pending { :pending } else if should_match { :supports } else { :contradicts }
}

// How many of one side's servers are for and against an explanation.
pub data Tally { supporting: Size, contradicting: Size }

// Take every pairing of a server from each side. This is how many the explanation tells apart
// correctly, less how many it gets backward.
pub fn separation(one_side: Tally, other_side: Tally) -> Int {
  // Something that all servers have in common explains nothing.
  claim if result > 0 { one_side.supporting > 0 and other_side.supporting > 0 }

  one_side.supporting * other_side.supporting - one_side.contradicting * other_side.contradicting
}

pub proof fn only_a_unanimous_explanation_is_perfect(
  failing: Tally,
  healthy: Tally,
  all_failing: Size,
  all_healthy: Size,
) {
  require all_failing > 0 and failing.supporting + failing.contradicting <= all_failing
  require all_healthy > 0 and healthy.supporting + healthy.contradicting <= all_healthy
  claim separation(failing, healthy) <= all_failing * all_healthy
  claim (separation(failing, healthy) == all_failing * all_healthy)
    == (failing.supporting == all_failing and healthy.supporting == all_healthy)
}
