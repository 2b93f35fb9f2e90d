// The search for pairs. A pair is only listed if it needs both of its variants:
// - It scores higher than either does alone.
// - Each is seen without the other on a server of the opposite side. Otherwise a pair could gain
//   just because the servers that contradict one half haven't sent the other yet.
part of ranking

// `is_complete` is false if the search was cut short, so that a better pair may have been missed.
pub data Pairs { best: List<Scored>, is_complete: Bool }

// The positions of one side's servers that are known to have a clue, and known not to.
data Split { present: BitSet, absent: BitSet }

// How a clue divides the labeled servers. `lean` is its separation if it points to failing, so it's
// negative for one that points to healthy.
data Division { clue: Clue, failing: Split, healthy: Split, lean: Int }

// Clues that divide the servers in the same way, as the files of one upgrade do, are searched as
// one. `own` is the side that the pair would point to.
data Candidate { clues: List<Clue>, own: Counted, other: Counted, alone: Int }

data Counted { split: Split, present: Size, absent: Size }

fn Split.counted(self) -> Counted {
  Counted { split: self, present: @present.count(), absent: @absent.count() }
}

// Two candidates, by position.
data Match { first: Size, second: Size, separation: Int }

// Returns the `wanted` best pairs, having tried at most `max_tries` for each side.
pub fn best_pairs(fleet: Fleet, wanted: Size, max_tries: Int = 100_000_000) -> Pairs {
  require wanted > 0
  claim is_best_first(result.best)

  classes = alike_divisions(fleet)
  var found = List<Scored>(), is_complete = true
  for points_to in Side.all {
    candidates = candidates_for(classes, points_to)
    var leaders = Leaders { wanted }
    if not search(candidates, edit leaders, max_tries) { is_complete = false }
    leaders.trim()
    found.append(spell_out(leaders, candidates, points_to))
  }

  Pairs { best: best_of(found, wanted), is_complete }
}

data Alike { division: Division, clues: List<Clue> = [] }

fn alike_divisions(fleet: Fleet) -> List<Alike> {
  var classes = Map<List<List<u64>>, Alike>()
  for file in 0..fleet.files.size {
    for division in divisions_of(fleet, file) {
      Division { clue, failing, healthy, .. } = division

      // Each half of a pair is seen on both sides, which rules out what's unique to one server.
      if failing.present.is_empty() or healthy.present.is_empty() { continue }
      key = [failing.present, failing.absent, healthy.present, healthy.absent].map(
        set => copy set.key()
      )
      classes.get_or_insert_by(key, () => Alike { division }).clues.push(clue)
    }
  }

  classes.values()
}

// A Division for each of the file's variants that a failing or healthy server has.
fn divisions_of(fleet: Fleet, file: Size) -> List<Division> {
  groups = fleet.files[file].groups(fleet.servers)
  failing = splits_of(fleet, groups.values(), :failing)
  healthy = splits_of(fleet, groups.values(), :healthy)
  var divisions = List<Division>()
  for at, variant in groups.keys() {
    if failing[at].present.is_empty() and healthy[at].present.is_empty() { continue }
    lean = separation(
      Tally { supporting: failing[at].present.count(), contradicting: failing[at].absent.count() },
      Tally { supporting: healthy[at].absent.count(), contradicting: healthy[at].present.count() },
    )
    divisions.push(Division {
      clue: Clue { file, variant },
      failing: failing[at],
      healthy: healthy[at],
      lean,
    })
  }

  divisions
}

// A server is known to lack a group's variant only if it's in another of the groups.
fn splits_of(fleet: Fleet, groups: [List<Size>], side: Side) -> List<Split> {
  members =
    groups.map(group => BitSet.of(group.filter(at => fleet.servers[at].label == side.label)))
  var known = BitSet.new()
  for present in members { known.add_all(present) }
  members.map(present => {
    var absent = copy known
    absent.remove_all(present)
    Split { present, absent }
  })
}

// Those that the most servers on `side` have come first.
fn candidates_for(classes: [Alike], side: Side) -> List<Candidate> {
  var candidates = List<Candidate>()
  for Alike { division, clues } in classes {
    (failing, healthy) = (division.failing.counted(), division.healthy.counted())
    (own, other) = if side is :failing { (failing, healthy) } else { (healthy, failing) }
    if other.absent > 0 {
      candidates.push(Candidate { clues, own, other, alone: division.lean.abs() })
    }
  }

  candidates.sort_by(candidate => -candidate.own.present)
  candidates
}

// Returns false if it ran out of tries.
fn search(candidates: [Candidate], edit leaders: Leaders, max_tries: Int) -> Bool {
  var others = BitSet.new(), tries = 0
  for candidate in candidates { others.add_all(candidate.other.split.absent) }
  most_others = others.count()

  for second, rarer in candidates {
    // A pair has no more supporters on its own side than its rarer half, and later ones are rarer.
    if rarer.own.present * most_others <= leaders.to_beat { break }
    tries += second
    if tries > max_tries { return false }
    for first, commoner in candidates[..second] {
      to_beat = max(leaders.to_beat, max(commoner.alone, rarer.alone))
      if separation_above(to_beat, commoner, rarer) is some(found) {
        leaders.add(Match { first, second, separation: found })
      }
    }
  }

  true
}

// Returns the pair's separation, if it's over `to_beat` and each half is seen without the other.
fn separation_above(to_beat: Int, a: Candidate, b: Candidate) -> Int? {
  own_with = with_both(a.own, b.own)
  if own_with * (a.other.absent + b.other.absent) <= to_beat { return none }
  found = separation(
    Tally { supporting: own_with, contradicting: lacking_one(a.own, b.own) },
    Tally { supporting: lacking_one(a.other, b.other), contradicting: with_both(a.other, b.other) },
  )

  if found > to_beat and is_seen_without(a.other, b.other) and is_seen_without(b.other, a.other) {
    found
  } else {
    none
  }
}

fn with_both(a: Counted, b: Counted) -> Size { a.split.present.count_shared(b.split.present) }

// How many servers are known to lack at least one of the two.
fn lacking_one(a: Counted, b: Counted) -> Size {
  a.absent + b.absent - a.split.absent.count_shared(b.split.absent)
}

fn is_seen_without(a: Counted, b: Counted) -> Bool { a.split.present.has_any(b.split.absent) }

// The best matches so far. Of those that tie, the first to be found stays ahead, so asking for more
// never changes the order, and pages don't overlap.
data Leaders { wanted: Size, matches: List<Match> = [], to_beat: Int = 0 }

fn Leaders.add(edit self, found: Match) {
  @matches.push(found)
  if @matches.size >= 2 * @wanted { @trim() }
}

fn Leaders.trim(edit self) {
  @matches.sort_by(found => -found.separation)
  @matches.truncate(@wanted)
  if @matches.get(@wanted - 1) is some(last) { @to_beat = last.separation }
}

// Makes an explanation for each pair of clues that the matches stand for, until there are enough.
fn spell_out(leaders: Leaders, candidates: [Candidate], points_to: Side) -> List<Scored> {
  var spelled = List<Scored>()
  for found in leaders.matches {
    for first in candidates[found.first].clues {
      for second in candidates[found.second].clues {
        if spelled.size == leaders.wanted { return spelled }
        explanation = Explanation { points_to, clues: [first, second].sorted_by(clue => clue.file) }
        spelled.push(Scored { explanation, separation: found.separation })
      }
    }
  }

  spelled
}
