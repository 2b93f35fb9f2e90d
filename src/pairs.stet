// The search for pairs. A pair is only listed if it needs both of its variants:
// - It scores higher than either does alone.
// - Each is seen without the other on a server of the opposite side. Otherwise a pair could gain
//   just because the servers that contradict one half haven't sent the other yet.
part of ranking

// `is_complete` is false if the search was cut short, so that a better pair may have been missed.
pub data Pairs { best: List<Scored>, is_complete: Bool }

// The positions of one side's servers that are known to have a clue, and known not to.
data Split { present: BitSet, absent: BitSet }

// Clues that divide the servers in the same way, as the files of one upgrade do, are searched as
// one. An incident may have 400,000 of these, so they have the sizes of their Splits and no sets.
data Alike { clues: List<Clue> = [], failing: Sizes, healthy: Sizes }
data Sizes { present: Size, absent: Size }

fn Alike.on(self, side: Side) -> Sizes {
  if side is :failing { @failing } else { @healthy }
}

// An Alike that the search has reached. `own` is the side that the pair would point to, and `alone`
// is the clues' separation as singles.
data Candidate { own: Counted, other: Counted, alone: Int }

data Counted { split: Split, present: Size, absent: Size }

fn Split.sizes(self) -> Sizes { Sizes { present: @present.count(), absent: @absent.count() } }

fn Split.counted(self) -> Counted {
  Counted { split: self, present: @present.count(), absent: @absent.count() }
}

// Two candidates, by position.
data Match { first: Size, second: Size, separation: Int }

// One side's servers. `lacking` is those that are known to lack the clues of any Alike.
data Roster { side: Side, finished: BitSet, lacking: BitSet = BitSet.new() }

// Returns the `wanted` best pairs, having tried at most `max_tries` for each side.
pub fn best_pairs(fleet: Fleet, wanted: Size, max_tries: Int = 100_000_000) -> Pairs {
  require wanted > 0
  claim is_best_first(result.best)

  var failing = Roster.of(fleet, :failing), healthy = Roster.of(fleet, :healthy)
  classes = alike_clues(fleet, edit failing, edit healthy)
  var found = List<Scored>(), is_complete = true
  for points_to in Side.all {
    own = if points_to is :failing { failing } else { healthy }
    other = if points_to is :failing { healthy } else { failing }

    // Those that the most servers on their own side have come first.
    var order = classes.filter(alike => alike.on(other.side).absent > 0)
    order.sort_by(alike => -alike.on(own.side).present)

    var leaders = Leaders { wanted }
    if not search(fleet, order, own, other, edit leaders, max_tries) { is_complete = false }
    leaders.trim()
    found.append(spell_out(leaders, order, points_to))
  }

  Pairs { best: best_of(found, wanted), is_complete }
}

fn Roster.of(fleet: Fleet, side: Side) -> Roster {
  var finished = BitSet.new()
  for at, server in fleet.servers {
    if server.label == side.label and server.is_finished { finished.add(at) }
  }

  Roster { side, finished }
}

// This visits only the servers that sent the file, which may be few.
fn Roster.split(self, fleet: Fleet, clue: Clue) -> Split {
  var split = if clue.variant is :missing {
    Split { present: @finished, absent: BitSet.new() }
  } else {
    Split { present: BitSet.new(), absent: @finished }
  }

  for at, fingerprint in fleet.files[clue.file].fingerprints {
    if fleet.servers[at].label != @side.label { continue }
    if clue.variant == :content(fingerprint) {
      split.present.add(at)
      split.absent.remove(at)
    } else {
      split.absent.add(at)
      split.present.remove(at)
    }
  }

  split
}

fn alike_clues(fleet: Fleet, edit failing: Roster, edit healthy: Roster) -> List<Alike> {
  var classes = Map<Digest, Alike>()
  for file, copies in fleet.files {
    for variant, group in copies.groups(fleet.servers) {
      // Each half of a pair is seen on both sides, which rules out what's unique to one server.
      if not Side.all.all(side => group.any(at => fleet.servers[at].label == side.label)) {
        continue
      }

      clue = Clue { file, variant }
      (on_failing, on_healthy) = (failing.split(fleet, clue), healthy.split(fleet, clue))
      failing.lacking.add_all(on_failing.absent)
      healthy.lacking.add_all(on_healthy.absent)
      classes
        .get_or_insert_by(hash_of(on_failing, on_healthy), () => Alike {
          failing: on_failing.sizes(),
          healthy: on_healthy.sizes(),
        }).clues
        .push(clue)
    }
  }

  classes.values()
}

fn hash_of(failing: Split, healthy: Split) -> Digest {
  var bytes = List<u8>()
  for set in [
    failing.present.key(),
    failing.absent.key(),
    healthy.present.key(),
    healthy.absent.key(),
  ] {
    bytes.put_le64(u64(set.size))
    for word in set { bytes.put_le64(word) }
  }

  sha256.sha256(bytes)
}

// Returns false if it ran out of tries, which bounds how many Candidates it has to keep.
fn search(
  fleet: Fleet,
  order: [Alike],
  own: Roster,
  other: Roster,
  edit leaders: Leaders,
  max_tries: Int,
) -> Bool {
  most_others = other.lacking.count()
  var candidates = List<Candidate>(), tries = 0
  for second, alike in order {
    // A pair has no more supporters on its own side than its rarer half, and later ones are rarer.
    if alike.on(own.side).present * most_others <= leaders.to_beat { break }
    tries += second
    if tries > max_tries { return false }

    rarer = Candidate.of(own.split(fleet, alike.clues[0]), other.split(fleet, alike.clues[0]))
    for first, commoner in candidates {
      to_beat = max(leaders.to_beat, max(commoner.alone, rarer.alone))
      if separation_above(to_beat, commoner, rarer) is some(found) {
        leaders.add(Match { first, second, separation: found })
      }
    }

    candidates.push(rarer)
  }

  true
}

fn Candidate.of(own_split: Split, other_split: Split) -> Candidate {
  (own, other) = (own_split.counted(), other_split.counted())
  lean = separation(
    Tally { supporting: own.present, contradicting: own.absent },
    Tally { supporting: other.absent, contradicting: other.present },
  )

  Candidate { own, other, alone: lean.abs() }
}

// Returns the pair's separation, if it's over `to_beat` and each half is seen without the other.
fn separation_above(to_beat: Int, a: Candidate, b: Candidate) -> Int? {
  most_without = a.other.absent + b.other.absent
  if min(a.own.present, b.own.present) * most_without <= to_beat { return none }
  own_with = with_both(a.own, b.own)
  if own_with * most_without <= to_beat { return none }
  found = separation(
    Tally { supporting: own_with, contradicting: lacking_one(a.own, b.own) },
    Tally { supporting: lacking_one(a.other, b.other), contradicting: with_both(a.other, b.other) },
  )

  if found > to_beat and is_seen_without(a.other, b.other) and is_seen_without(b.other, a.other) {
    found
  } else {
    none
  }
}

fn with_both(a: Counted, b: Counted) -> Size { a.split.present.count_shared(b.split.present) }

// How many servers are known to lack at least one of the two.
fn lacking_one(a: Counted, b: Counted) -> Size {
  a.absent + b.absent - a.split.absent.count_shared(b.split.absent)
}

fn is_seen_without(a: Counted, b: Counted) -> Bool { a.split.present.has_any(b.split.absent) }

// The best matches so far. Of those that tie, the first to be found stays ahead, so asking for more
// never changes the order, and pages don't overlap.
data Leaders { wanted: Size, matches: List<Match> = [], to_beat: Int = 0 }

fn Leaders.add(edit self, found: Match) {
  @matches.push(found)
  if @matches.size >= 2 * @wanted { @trim() }
}

fn Leaders.trim(edit self) {
  @matches.sort_by(found => -found.separation)
  @matches.truncate(@wanted)
  if @matches.get(@wanted - 1) is some(last) { @to_beat = last.separation }
}

// Makes an explanation for each pair of clues that the matches stand for, until there are enough.
fn spell_out(leaders: Leaders, order: [Alike], points_to: Side) -> List<Scored> {
  var spelled = List<Scored>()
  for found in leaders.matches {
    for first in order[found.first].clues {
      for second in order[found.second].clues {
        if spelled.size == leaders.wanted { return spelled }
        explanation = Explanation { points_to, clues: [first, second].sorted_by(clue => clue.file) }
        spelled.push(Scored { explanation, separation: found.separation })
      }
    }
  }

  spelled
}
