// Finds the lines that best separate the failing servers from the healthy ones. This only chooses
// and orders them. line_report.stet counts the servers again, and checks that the two agree.
//
// The fleet here is as it was uploaded, so its fingerprints are the digests of whole contents.
import ./evidence { Side, known_on }
import ./fleet { Fleet }
import ./folder { Digest }
import ./ignoring { Rule, patterns_for }
import ./lines { Read }

// The lines of one file that just these contents have. `holders` are positions in its `digests_of`.
pub data Ranked { file: Size, holders: List<Size>, points_to: Side, separation: Int }
  where separation > 0

// Returns the `wanted` best entries.
pub fn best_entries(fleet: Fleet, rules: [Rule], read_content: Read, wanted: Size) -> List<Ranked> {
  var found = List<Ranked>()
  for batch in batches(fleet, rules, List.filled_by(fleet.files.size, file => file)) {
    digests = digests_of(fleet, batch[0])
    leans = batch.map(file => leans_of(fleet, file, digests))

    // Most paths are the same everywhere, and needn't be read.
    if leans.all(of_file => of_file.all(lean => lean == 0)) { continue }

    patterns = patterns_for(rules, fleet.files[batch[0]].path)
    blocks = lines.blocks(lines.holders_by_line(digests, patterns, read_content))
    for at, file in batch {
      found.append(entries_of(file, blocks, leans[at]))
      if found.size >= 2 * wanted { found = best_of(found, wanted) }
    }
  }

  best_of(found, wanted)
}

// Groups the files that have the same contents and patterns. A content may be at thousands of
// paths, and this saves reading it again for each.
pub fn batches(fleet: Fleet, rules: [Rule], files: [Size]) -> List<List<Size>> {
  var found = List<List<Size>>()
  for _, alike in files.group_by(file => digests_of(fleet, file)) {
    found.append(alike.group_by(file => patterns_for(rules, fleet.files[file].path)).values())
  }

  found
}

// The contents that the failing and healthy servers have of this file, each once.
pub fn digests_of(fleet: Fleet, file: Size) -> List<Digest> {
  var digests = Set<Digest>()
  for at, digest in fleet.files[file].fingerprints {
    if fleet.servers[at].label != :unknown { digests.add(digest) }
  }

  digests.keys().sorted()
}

// The separation of a line that only one content has, if it points to failing, for each content. A
// line's own is the sum of its holders', since the pairings in which both servers have it cancel.
fn leans_of(fleet: Fleet, file: Size, digests: [Digest]) -> List<Int> {
  (failing, healthy) = (known_on(fleet, file, :failing), known_on(fleet, file, :healthy))
  var leans = Map<Digest, Int>()
  for at, digest in fleet.files[file].fingerprints {
    match fleet.servers[at].label {
      :failing => leans.get_or_insert(digest, 0) += healthy
      :healthy => leans.get_or_insert(digest, 0) -= failing
      :unknown => {}
    }
  }

  digests.map(digest => leans[digest])
}

fn entries_of(file: Size, blocks: [List<Size>], leans: [Int]) -> List<Ranked> {
  blocks.filter_map(holders => {
    lean = holders.sum(at => leans[at])
    if lean == 0 { return none }
    Ranked {
      file,
      holders,
      points_to: if lean > 0 { :failing } else { :healthy },
      separation: lean.abs(),
    }
  })
}

// The sort is stable, so a file's entries that tie stay in the order of their least lines.
fn best_of(take found: List<Ranked>, wanted: Size) -> List<Ranked> {
  found.sort_by(entry => (-entry.separation, entry.file, entry.points_to is :healthy))
  found.truncate(wanted)
  found
}
