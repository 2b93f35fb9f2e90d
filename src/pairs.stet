// The search for pairs. A pair is only listed if it needs both of its variants:
// - It scores higher than either does alone.
// - Each is seen without the other on a server of the opposite side. Otherwise a pair could gain
//   just because the servers that contradict one half haven't sent the other yet.
part of ranking

// A try compares two Alikes, so this is enough for all the pairs of 14,000. It bounds the search's
// time, and how many Candidates it has to keep.
const max_tries_per_side = 100_000_000

// `is_complete` is false if the search was cut short, so that a better pair may have been missed.
pub data Pairs { best: List<Scored>, is_complete: Bool }

data BySide<T> { failing: T, healthy: T }

fn BySide.on(self, side: Side) -> read T {
  if side is :failing { @failing } else { @healthy }
}

// How a clue divides one side: the positions of the servers that are known to have it, and of those
// known to lack it. The search needs their counts at every try, so they're only counted once.
data Split { having: BitSet, lacking: BitSet, counts: Counts }
data Counts { have: Size, lack: Size }

// Clues that divide the servers in the same way, as the files of one upgrade do, are searched as
// one. An incident may have 400,000 of these, so they keep only the counts of their Splits.
data Alike { clues: List<Clue> = [], counts: BySide<Counts> }

// All that could be half of a pair, and how many of each side's servers are known to lack any of
// it.
data Survey { alikes: List<Alike>, lack_any: BySide<Size> }

// An Alike that the search has reached. `own` is the side that the pair would point to, and `alone`
// is the clues' separation as singles.
data Candidate { own: Split, other: Split, alone: Int }

// Two candidates, by position.
data Match { first: Size, second: Size, separation: Int }

// One side, and the positions of its servers whose uploads are finished.
data Roster { side: Side, finished: BitSet }

// Returns the `wanted` best pairs, having tried at most `max_tries` for each side.
pub fn best_pairs(fleet: Fleet, wanted: Size, max_tries: Int = max_tries_per_side) -> Pairs {
  require wanted > 0
  claim is_best_first(result.best)

  rosters = BySide { failing: Roster.of(fleet, :failing), healthy: Roster.of(fleet, :healthy) }
  survey = Survey.of(fleet, rosters)
  var found = List<Scored>(), is_complete = true
  for points_to in Side.all {
    own = rosters.on(points_to)
    other = rosters.on(if points_to is :failing { :healthy } else { :failing })

    // Those that the most servers on their own side have come first.
    var order = survey.alikes.filter(alike => alike.counts.on(other.side).lack > 0)
    order.sort_by(alike => -alike.counts.on(own.side).have)

    var leaders = Leaders { wanted }
    most_others = survey.lack_any.on(other.side)
    if not search(fleet, order, own, other, most_others, edit leaders, max_tries) {
      is_complete = false
    }

    leaders.trim()
    found.append(spell_out(leaders, order, points_to))
  }

  Pairs { best: best_of(found, wanted), is_complete }
}

fn Roster.of(fleet: Fleet, side: Side) -> Roster {
  var finished = BitSet.new()
  for at, server in fleet.servers {
    if server.label == side.label and server.is_finished { finished.add(at) }
  }

  Roster { side, finished }
}

// This visits only the servers that sent the file, which may be few.
fn Roster.split(self, fleet: Fleet, clue: Clue) -> Split {
  var having = BitSet.new(), lacking = BitSet.new()
  if clue.variant is :missing { having = @finished } else { lacking = @finished }
  for at, fingerprint in fleet.files[clue.file].fingerprints {
    if fleet.servers[at].label != @side.label { continue }
    if clue.variant == :content(fingerprint) {
      having.add(at)
      lacking.remove(at)
    } else {
      lacking.add(at)
      having.remove(at)
    }
  }

  counts = Counts { have: having.count(), lack: lacking.count() }
  Split { having, lacking, counts }
}

fn Survey.of(fleet: Fleet, rosters: BySide<Roster>) -> Survey {
  var alikes = Map<Digest, Alike>()
  var lacking_any = BySide { failing: BitSet.new(), healthy: BitSet.new() }
  for file, copies in fleet.files {
    for variant, group in copies.groups(fleet.servers) {
      // Each half of a pair is seen on both sides, which rules out what's unique to one server.
      if not Side.all.all(side => group.any(at => fleet.servers[at].label == side.label)) {
        continue
      }

      clue = Clue { file, variant }
      (failing, healthy) = (rosters.failing.split(fleet, clue), rosters.healthy.split(fleet, clue))
      lacking_any.failing.add_all(failing.lacking)
      lacking_any.healthy.add_all(healthy.lacking)
      counts = BySide { failing: failing.counts, healthy: healthy.counts }
      alikes.get_or_insert(hash_of(failing, healthy), Alike { counts }).clues.push(clue)
    }
  }

  Survey {
    alikes: alikes.values(),
    lack_any: BySide { failing: lacking_any.failing.count(), healthy: lacking_any.healthy.count() },
  }
}

// Stands in for the four sets as an Alike's key, since they could take 1,000 bytes. Sets are equal
// just if their keys are, and each key follows its size, so only equal Splits give the same bytes.
// Different bytes are trusted to have different SHA-256s, as they are for contents.
fn hash_of(failing: Split, healthy: Split) -> Digest {
  var bytes = List<u8>()
  for set in [
    failing.having.key(),
    failing.lacking.key(),
    healthy.having.key(),
    healthy.lacking.key(),
  ] {
    bytes.put_le64(u64(set.size))
    for word in set { bytes.put_le64(word) }
  }

  sha256.sha256(bytes)
}

// Returns false if it ran out of tries. No pair has more than `most_others` supporters on the other
// side.
fn search(
  fleet: Fleet,
  order: [Alike],
  own: Roster,
  other: Roster,
  most_others: Size,
  edit leaders: Leaders,
  max_tries: Int,
) -> Bool {
  var candidates = List<Candidate>(), tries = 0
  for second, alike in order {
    // A pair has no more supporters on its own side than its rarer half, and later ones are rarer.
    if alike.counts.on(own.side).have * most_others <= leaders.to_beat { break }
    tries += second
    if tries > max_tries { return false }

    rarer = Candidate.of(own.split(fleet, alike.clues[0]), other.split(fleet, alike.clues[0]))
    for first, commoner in candidates {
      to_beat = max(leaders.to_beat, max(commoner.alone, rarer.alone))
      if separation_above(to_beat, commoner, rarer) is some(found) {
        leaders.add(Match { first, second, separation: found })
      }
    }

    candidates.push(rarer)
  }

  true
}

fn Candidate.of(take own: Split, take other: Split) -> Candidate {
  lean = separation(
    Tally { supporting: own.counts.have, contradicting: own.counts.lack },
    Tally { supporting: other.counts.lack, contradicting: other.counts.have },
  )

  Candidate { own, other, alone: lean.abs() }
}

// Returns the pair's separation, if it's over `to_beat` and each half is seen without the other.
//
// A separation is at most the product of the two sides' supporters, since those who contradict it
// only take away. So the two early exits, which use numbers that are no smaller than those, never
// drop a pair that could win.
fn separation_above(to_beat: Int, a: Candidate, b: Candidate) -> Int? {
  // A supporter on the other side lacks a half. This counts one that lacks both twice.
  most_others = a.other.counts.lack + b.other.counts.lack

  // A supporter on its own side has both halves, so there are no more than have the rarer.
  if min(a.own.counts.have, b.own.counts.have) * most_others <= to_beat { return none }
  own_with = with_both(a.own, b.own)
  if own_with * most_others <= to_beat { return none }
  found = separation(
    Tally { supporting: own_with, contradicting: lacking_one(a.own, b.own) },
    Tally { supporting: lacking_one(a.other, b.other), contradicting: with_both(a.other, b.other) },
  )

  if found > to_beat and is_seen_without(a.other, b.other) and is_seen_without(b.other, a.other) {
    found
  } else {
    none
  }
}

fn with_both(a: Split, b: Split) -> Size { a.having.count_shared(b.having) }

// How many servers are known to lack at least one of the two.
fn lacking_one(a: Split, b: Split) -> Size {
  a.counts.lack + b.counts.lack - a.lacking.count_shared(b.lacking)
}

fn is_seen_without(a: Split, b: Split) -> Bool { a.having.has_any(b.lacking) }

// The best matches so far. Of those that tie, the first to be found stays ahead, so asking for more
// never changes the order, and pages don't overlap.
data Leaders { wanted: Size, matches: List<Match> = [], to_beat: Int = 0 }

fn Leaders.add(edit self, found: Match) {
  @matches.push(found)
  if @matches.size >= 2 * @wanted { @trim() }
}

fn Leaders.trim(edit self) {
  @matches.sort_by(found => -found.separation)
  @matches.truncate(@wanted)
  if @matches.get(@wanted - 1) is some(last) { @to_beat = last.separation }
}

// Makes an explanation for each pair of clues that the matches stand for, until there are enough.
fn spell_out(leaders: Leaders, order: [Alike], points_to: Side) -> List<Scored> {
  var spelled = List<Scored>()
  for found in leaders.matches {
    for first in order[found.first].clues {
      for second in order[found.second].clues {
        if spelled.size == leaders.wanted { return spelled }
        explanation = Explanation { points_to, clues: [first, second].sorted_by(clue => clue.file) }
        spelled.push(Scored { explanation, separation: found.separation })
      }
    }
  }

  spelled
}
