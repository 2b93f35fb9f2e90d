// Finds the lines that best separate the failing servers from the healthy ones. This only chooses
// and orders them. line_report.stet counts the servers again, and checks that the two agree.
part proofs/line_ranking

import ./batches { Batch, are_its_contents, are_its_lines, batches_of }
import ./evidence { Side, known_on }
import ./folder { Digest }
import ./line_evidence { is_ignored_in, lean, senders, stands_for, true_separation }
import ./lines { Contents, HoldersByLine, is_rising, lines_of }
import ./positions { Positions }
import ./uploads { Uploads }

// The lines of one file that just the contents in `having` have.
pub data Ranked { file: Size, having: List<Digest>, points_to: Side, separation: Int }
  where separation > 0

// ## What should be listed

pub spec fn is_best_first(ranked: [Ranked]) -> Bool {
  every i in 1..ranked.size { ranked[i - 1].separation >= ranked[i].separation }
}

pub spec fn deserves_listing(
  uploads: Uploads<any Contents>,
  file: Int,
  line: [u8],
  points_to: Side,
) -> Bool {
  not is_ignored_in(uploads, file, line) and true_separation(uploads, file, line, points_to) > 0
}

pub spec fn Ranked.is_for(
  self,
  uploads: Uploads<any Contents>,
  file: Int,
  line: [u8],
  points_to: Side,
) -> Bool {
  @file == file
    and @points_to == points_to
    and stands_for(@having, uploads, file, line)
    and @separation == true_separation(uploads, file, line, points_to)
}

// Whether the entry is in the list, or that starts with `wanted` others that are at least as good.
pub spec fn keeps(found: [Ranked], wanted: Int, entry: Ranked) -> Bool {
  found.has(entry)
    or (found.size >= wanted and every i in 0..wanted { found[i].separation >= entry.separation })
}

pub spec fn keeps_line(
  found: [Ranked],
  wanted: Int,
  uploads: Uploads<any Contents>,
  file: Int,
  line: [u8],
  points_to: Side,
) -> Bool {
  any entry: Ranked {
    entry.is_for(uploads, file, line, points_to) and keeps(found, wanted, entry)
  }
}

pub spec fn accounts_for(
  found: [Ranked],
  wanted: Int,
  uploads: Uploads<any Contents>,
  file: Int,
) -> Bool {
  every line: List<u8> {
    every points_to: Side {
      if deserves_listing(uploads, file, line, points_to) {
        keeps_line(found, wanted, uploads, file, line, points_to)
      }
    }
  }
}

// ## The code

// Returns the `wanted` best entries.
pub fn best_entries(uploads: Uploads<any Contents>, wanted: Size) -> List<Ranked> {
  claim is_best_first(result) and result.size <= wanted
  claim every file in 0..uploads.files.size { accounts_for(result, wanted, uploads, file) }

  batches = batches_of(uploads, List.filled_by(uploads.files.size, file => file))
  var found = List<Ranked>()
  for done, batch in batches {
    invariant every earlier in batches[..done] {
      every file in earlier.files { accounts_for(found, wanted, uploads, file) }
    }

    add_batch(edit found, wanted, uploads, batch)
  }

  keep_best(edit found, wanted)
  found
}

fn add_batch(edit found: List<Ranked>, wanted: Size, uploads: Uploads<any Contents>, batch: Batch) {
  claim every entry: Ranked {
    if keeps(old found, wanted, entry) { keeps(found, wanted, entry) }
  }

  claim every file in batch.files {
    if batch.serves(uploads, file) { accounts_for(found, wanted, uploads, file) }
  }

  var leans = List<List<Int>>()
  for done, file in batch.files {
    invariant leans.size == done
      and every at, of_file in leans { are_leans(of_file, uploads, batch.files[at], batch.digests) }

    leans.push(leans_of(uploads, file, batch.digests))
  }

  // Most paths are the same everywhere, and needn't be read.
  if leans.all(of_file => of_file.all(of_content => of_content == 0)) {
    prove every at, file in batch.files {
      if batch.serves(uploads, file) { accounts_for(found, wanted, uploads, file) }
    } by {
      without_leans_nothing_is_listed(found, wanted, uploads, file, batch.digests, leans[at])
    }

    return
  }

  by_line = batch.read_lines(uploads)
  blocks = lines.blocks(by_line)
  for at, file in batch.files {
    invariant every earlier in batch.files[..at] {
      if batch.serves(uploads, earlier) { accounts_for(found, wanted, uploads, earlier) }
    }

    add_file(edit found, wanted, file, batch.digests, leans[at], blocks)
    proof if batch.serves(uploads, file) {
      its_blocks_account_for_a_file(found, wanted, uploads, file, batch.digests, leans[at], by_line)
    }
  }
}

spec fn are_leans(
  leans: [Int],
  uploads: Uploads<any Contents>,
  file: Int,
  digests: [Digest],
) -> Bool {
  leans.size == digests.size
    and every at, digest in digests { leans[at] == lean(uploads, file, [digest]) }
}

// The separation of a line that only one content has, if it points to failing, for each content. A
// line's own is the sum of its holders', since the pairings in which both servers have it cancel.
fn leans_of(uploads: Uploads<any Contents>, file: Size, digests: [Digest]) -> List<Int> {
  claim are_leans(result, uploads, file, digests)

  sent_by = uploads.files[file].digests
  failing = known_on(uploads.servers, sent_by, :failing)
  healthy = known_on(uploads.servers, sent_by, :healthy)
  var leans = Map<Digest, Int>()
  for at, server in uploads.servers {
    invariant every digest: Digest {
      (leans.get(digest) else 0)
        == senders(uploads, file, [digest], :failing, at) * healthy
          - senders(uploads, file, [digest], :healthy, at) * failing
    }

    digest = sent_by.get(at) else continue
    match server.label {
      :failing => leans.get_or_insert(digest, 0) += healthy
      :healthy => leans.get_or_insert(digest, 0) -= failing
      :unknown => {}
    }
  }

  digests.map(digest => leans[digest])
}

// Whether the entry for the lines with these holders is kept, if there should be one.
spec fn keeps_block(
  found: [Ranked],
  wanted: Int,
  file: Int,
  digests: [Digest],
  leans: [Int],
  holders: [Int],
) -> Bool {
  total = holders.sum(at => leans.get(at) else 0)
  total == 0 or any entry: Ranked {
    is_block(entry, file, digests, holders, total) and keeps(found, wanted, entry)
  }
}

spec fn is_block(entry: Ranked, file: Int, digests: [Digest], holders: [Int], total: Int) -> Bool {
  entry.file == file
    and total == (if entry.points_to is :failing { entry.separation } else { -entry.separation })
    and entry.having.size == holders.size
    and every i, at in holders { digests.get(at) == entry.having[i] }
}

fn add_file(
  edit found: List<Ranked>,
  wanted: Size,
  file: Size,
  digests: [Digest],
  leans: [Int],
  blocks: [Positions],
) {
  claim every entry: Ranked {
    if keeps(old found, wanted, entry) { keeps(found, wanted, entry) }
  }

  claim every block in blocks {
    keeps_block(found, wanted, file, digests, leans, block.items())
  }

  for block in blocks {
    holders = block.list()
    total = holders.sum(at => leans[at])
    if total == 0 { continue }
    points_to: Side = if total > 0 { :failing } else { :healthy }
    entry = Ranked {
      file,
      having: holders.map(at => digests[at]),
      points_to,
      separation: total.abs(),
    }

    add_entry(edit found, wanted, entry)
  }
}

fn add_entry(edit found: List<Ranked>, wanted: Size, entry: Ranked) {
  claim keeps(found, wanted, entry)
  claim every other: Ranked {
    if keeps(old found, wanted, other) { keeps(found, wanted, other) }
  }

  found.push(entry)
  if found.size >= 2 * wanted { keep_best(edit found, wanted) }
}

// The sort is stable, so a file's entries that tie stay in the order of their least lines.
fn keep_best(edit found: List<Ranked>, wanted: Size) {
  claim is_best_first(found) and found.size <= wanted
  claim every entry: Ranked {
    if keeps(old found, wanted, entry) { keeps(found, wanted, entry) }
  }

  found.sort_by(entry => (-entry.separation, entry.file, entry.points_to is :healthy))
  prove every entry: Ranked {
    if keeps(old found, wanted, entry) { keeps(found, wanted, entry) }
  } by {
    sorting_keeps_the_leaders(old found, found, wanted, entry.separation)
  }

  found.truncate(wanted)
}
