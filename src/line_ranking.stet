// Finds the lines that best separate the failing servers from the healthy ones. This only chooses
// and orders them. line_report.stet counts the servers again, and checks that the two agree.
//
// The fleet here is as it was uploaded, so its fingerprints are the digests of whole contents.
import ./batches { batches_of }
import ./evidence { Side, known_on }
import ./fleet { Fleet }
import ./folder { Digest }
import ./ignoring { Rule }
import ./lines { Contents }

// The lines of one file that just the contents in `having` have.
pub data Ranked { file: Size, having: List<Digest>, points_to: Side, separation: Int }
  where separation > 0

pub spec fn is_best_first(ranked: [Ranked]) -> Bool {
  every i in 1..ranked.size { ranked[i - 1].separation >= ranked[i].separation }
}

// Returns the `wanted` best entries.
pub fn best_entries(
  fleet: Fleet,
  rules: [Rule],
  contents: any Contents,
  wanted: Size,
) -> List<Ranked> {
  claim is_best_first(result)

  var found = List<Ranked>()
  for batch in batches_of(fleet, rules, List.filled_by(fleet.files.size, file => file)) {
    leans = batch.files.map(file => leans_of(fleet, file, batch.digests))

    // Most paths are the same everywhere, and needn't be read.
    if leans.all(of_file => of_file.all(lean => lean == 0)) { continue }

    blocks = lines.blocks(batch.read_lines(fleet, rules, contents))
    for at, file in batch.files {
      found.append(entries_of(file, batch.digests, leans[at], blocks))
      if found.size >= 2 * wanted { found = best_of(found, wanted) }
    }
  }

  best_of(found, wanted)
}

// The separation of a line that only one content has, if it points to failing, for each content. A
// line's own is the sum of its holders', since the pairings in which both servers have it cancel.
fn leans_of(fleet: Fleet, file: Size, digests: [Digest]) -> List<Int> {
  (failing, healthy) = (known_on(fleet, file, :failing), known_on(fleet, file, :healthy))
  var leans = Map<Digest, Int>()
  for at, digest in fleet.files[file].fingerprints {
    match fleet.servers[at].label {
      :failing => leans.get_or_insert(digest, 0) += healthy
      :healthy => leans.get_or_insert(digest, 0) -= failing
      :unknown => {}
    }
  }

  digests.map(digest => leans[digest])
}

fn entries_of(file: Size, digests: [Digest], leans: [Int], blocks: [List<Size>]) -> List<Ranked> {
  blocks.filter_map(holders => {
    lean = holders.sum(at => leans[at])
    if lean == 0 { return none }
    Ranked {
      file,
      having: holders.map(at => digests[at]),
      points_to: if lean > 0 { :failing } else { :healthy },
      separation: lean.abs(),
    }
  })
}

// The sort is stable, so a file's entries that tie stay in the order of their least lines.
fn best_of(take found: List<Ranked>, wanted: Size) -> List<Ranked> {
  claim is_best_first(result)

  found.sort_by(entry => (-entry.separation, entry.file, entry.points_to is :healthy))
  found.truncate(wanted)
  found
}
