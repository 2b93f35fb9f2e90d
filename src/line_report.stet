// What responders are told about the lines that best separate the servers.
part proofs/line_report

import json { Json }
import ./batches { are_its_contents, are_its_lines, batches_of }
import ./evidence { Side }
import ./folder { Digest }
import ./line_evidence { is_ignored_in, sent, stands_for, true_separation, true_witnesses }
import ./line_ranking { Ranked, deserves_listing, keeps }
import ./line_recount { counts, recount }
import ./lines { Contents, HoldersByLine, lines_of }
import ./neighbors { Context }
import ./paging
import ./positions { Positions }
import ./representatives { Locate }
import ./shown_lines {
  ShownLine, first_lines, has_kept_neighbors, has_neighbors, is_from, shows, with_context,
}
import ./testimony { Testimony, Totals, checked_score }
import ./uploads { Uploads }

pub data LineReport is Json { servers: Totals, explanations: List<Entry>, has_more: Bool }

pub data Entry is Json {
  path: Text,
  points_to: Side,
  score: F64,
  failing: Testimony,
  healthy: Testimony,
  representatives: Supporters,
  line_count: Size,
  lines: List<ShownLine>,
}

pub data Supporters is Json { failing: Supporter, healthy: Supporter }
pub data Supporter is Json { server: Text, download: Text? }

// ## What a true entry is

// Whether the entry's counts, score and representatives are those of this line.
spec fn is_exact_for(said: Entry, uploads: Uploads<any Contents>, file: Int, line: [u8]) -> Bool {
  opaque
  pairings = uploads.servers.count(server => server.label is :failing)
    * uploads.servers.count(server => server.label is :healthy)
  uploads.files.get(file)?.path == said.path
    and is_side_exact(
      said.failing, said.representatives.failing, uploads, file, line, said.points_to, :failing,
    )
    and is_side_exact(
      said.healthy, said.representatives.healthy, uploads, file, line, said.points_to, :healthy,
    )
    and identical(said.score, F64(shown_separation(said)) / F64(pairings))
}

spec fn is_side_exact(
  said: Testimony,
  first: Supporter,
  uploads: Uploads<any Contents>,
  file: Int,
  line: [u8],
  points_to: Side,
  side: Side,
) -> Bool {
  supporting = true_witnesses(uploads, file, line, points_to, side, :supports)
  against = true_witnesses(uploads, file, line, points_to, side, :contradicts)
  pending = true_witnesses(uploads, file, line, points_to, side, :pending)
  counts(said, uploads, supporting, against, pending)
    and supporting.first() is some(at)
    and names(first, uploads, file, at)
}

spec fn names(said: Supporter, uploads: Uploads<any Contents>, file: Int, at: Int) -> Bool {
  uploads.servers.get(at)?.name == said.server
    and (said.download is none) == (sent(uploads, file, at) is none)
}

spec fn shown_separation(said: Entry) -> Int {
  said.failing.supporting * said.healthy.supporting
    - said.failing.contradicting * said.healthy.contradicting
}

// Whether each line that's shown is in the representative's file at its number, isn't ignored, has
// the entry's counts, and has its neighbors from that file.
spec fn is_true(said: Entry, uploads: Uploads<any Contents>, context: Context) -> Bool {
  opaque
  any file: Size {
    any at: Size { is_true_of(said, uploads, context, file, at) }
  }
}

spec fn is_true_of(
  said: Entry,
  uploads: Uploads<any Contents>,
  context: Context,
  file: Int,
  at: Int,
) -> Bool {
  sides = said.representatives
  names(if said.points_to is :failing { sides.failing } else { sides.healthy }, uploads, file, at)
    and sent(uploads, file, at) is some(digest)
    and every shown in said.lines {
      is_true_line(shown, said, uploads, context, file, uploads.contents.stored(digest))
    }
}

spec fn is_true_line(
  shown: ShownLine,
  said: Entry,
  uploads: Uploads<any Contents>,
  context: Context,
  file: Int,
  content: [u8],
) -> Bool {
  opaque
  earlier = unignored(uploads, file, content, 1, shown.number)
  later = unignored(uploads, file, content, shown.number + 1, lines_of(content).size + 1)
  lines_of(content).get(shown.number - 1) is some(line)
    and shows(shown.text, shown.is_cut, line)
    and not is_ignored_in(uploads, file, line)
    and is_exact_for(said, uploads, file, line)
    and has_neighbors(shown, content, context, earlier, later)
}

// The numbers in `from..to` of the content's lines that no rule ignores.
spec fn unignored(
  uploads: Uploads<any Contents>,
  file: Int,
  content: [u8],
  from: Int,
  to: Int,
) -> [Int] {
  range_list(from, to).filter(number => {
    lines_of(content).get(number - 1) is some(line) and not is_ignored_in(uploads, file, line)
  })
}

spec fn describes(said: Entry, ranked: Ranked, uploads: Uploads<any Contents>) -> Bool {
  said.points_to == ranked.points_to and every line: List<u8> {
    if stands_for(ranked.having, uploads, ranked.file, line) {
      is_exact_for(said, uploads, ranked.file, line)
    }
  }
}

// Whether an entry with this separation belongs after a page that says there are more, or before
// it.
spec fn is_for_another_page(page: LineReport, offset: Int, limit: Int, its_own: Int) -> Bool {
  (page.has_more
      and page.explanations.size == limit
      and every said in page.explanations { shown_separation(said) >= its_own })
    or (offset > 0 and every said in page.explanations { shown_separation(said) <= its_own })
}

// ## The code

pub fn line_report(
  uploads: Uploads<any Contents>,
  offset: Size,
  limit: Size,
  context: Context,
  locate: Locate,
) -> LineReport {
  claim every said in result.explanations {
    is_true(said, uploads, context) and shown_separation(said) > 0
  }

  claim every i in 1..result.explanations.size {
    shown_separation(result.explanations[i - 1]) >= shown_separation(result.explanations[i])
  }

  // A line that separates the sides has its entry here, unless that belongs on another page.
  claim every file in 0..uploads.files.size {
    every line: List<u8> {
      every points_to: Side {
        if deserves_listing(uploads, file, line, points_to) {
          (any said in result.explanations {
            said.points_to == points_to and is_exact_for(said, uploads, file, line)
          })
            or is_for_another_page(
              result,
              offset,
              limit,
              true_separation(uploads, file, line, points_to),
            )
        }
      }
    }
  }

  wanted = paging.wanted(offset, limit)
  ranked = line_ranking.best_entries(uploads, wanted)
  (shown, has_more) = paging.cut(ranked, offset, limit)
  page = LineReport {
    servers: Totals.of(uploads.servers),
    explanations: entries(uploads, shown, context, locate),
    has_more,
  }

  prove every kept: Ranked {
    if keeps(ranked, wanted, kept) {
      (any said in page.explanations { describes(said, kept, uploads) })
        or is_for_another_page(page, offset, limit, kept.separation)
    }
  } by {
    if ranked.find(kept) is some(at) and offset <= at < offset + limit {
      // This page shows it.
      prove describes(page.explanations[at - offset], kept, uploads)
    } else {
      prove every i, said in page.explanations {
        shown_separation(said) == ranked[offset + i].separation
      }

      prove is_for_another_page(page, offset, limit, kept.separation)
    }
  }

  page
}

// The ranking keeps no lines, since they could fill the memory. So the page's paths are read again.
fn entries(
  uploads: Uploads<any Contents>,
  page: [Ranked],
  context: Context,
  locate: Locate,
) -> List<Entry> {
  claim result.size == page.size
  claim every place, said in result { shown_separation(said) == page[place].separation }
  claim every place, said in result {
    is_true(said, uploads, context) and describes(said, page[place], uploads)
  }

  var by_place = Map<Size, Entry>()
  for batch in batches_of(uploads, page.map(ranked => ranked.file)) {
    invariant every i, said in by_place {
      i < page.size and shown_separation(said) == page[i].separation
    }

    by_line = batch.read_lines(uploads)
    for place, ranked in page {
      invariant every i, said in by_place {
        is_true(said, uploads, context) and describes(said, page[i], uploads)
      }

      if batch.files.has(ranked.file) {
        by_place[place] = entry(uploads, ranked, batch.digests, by_line, context, locate)
      }
    }
  }

  List.filled_by(page.size, place => by_place[place])
}

fn entry(
  uploads: Uploads<any Contents>,
  ranked: Ranked,
  digests: [Digest],
  by_line: HoldersByLine,
  context: Context,
  locate: Locate,
) -> Entry {
  claim shown_separation(result) == ranked.separation
  claim describes(result, ranked, uploads)
  claim if are_its_lines(by_line, digests, uploads, ranked.file)
      and are_its_contents(digests, uploads, ranked.file) {
    is_true(result, uploads, context)
  }

  (failing, first_failing) = recount(uploads, ranked, :failing)
  (healthy, first_healthy) = recount(uploads, ranked, :healthy)
  score = checked_score(uploads.servers, failing, healthy, ranked.separation)

  sent_file = uploads.files[ranked.file]
  shown_from = if ranked.points_to is :failing { first_failing } else { first_healthy }
  holders = positions_of(ranked.having, digests)
  line_count = by_line.count((_, of_line) => of_line == holders)
  content = uploads.contents.content(sent_file.digests[shown_from])
  own_lines = first_lines(content, by_line, holders, line_count)
  said = Entry {
    path: sent_file.path,
    points_to: ranked.points_to,
    score,
    failing,
    healthy,
    representatives: Supporters {
      failing: supporter(uploads, ranked.file, first_failing, locate),
      healthy: supporter(uploads, ranked.file, first_healthy, locate),
    },
    line_count,
    lines: with_context(own_lines, content, by_line, context),
  }

  prove every line: List<u8> {
    if stands_for(ranked.having, uploads, ranked.file, line) {
      is_exact_for(said, uploads, ranked.file, line)
    }
  } by {
    line_evidence.contents_give_the_true_witnesses(
      uploads, ranked.file, line, ranked.having, ranked.points_to, :failing,
    )
    line_evidence.contents_give_the_true_witnesses(
      uploads, ranked.file, line, ranked.having, ranked.points_to, :healthy,
    )
  }

  prove if are_its_lines(by_line, digests, uploads, ranked.file)
      and are_its_contents(digests, uploads, ranked.file) {
    is_true_of(said, uploads, context, ranked.file, shown_from)
  } by {
    prove every line: List<u8> {
      if by_line.get(line) is some(found) and found == holders {
        stands_for(ranked.having, uploads, ranked.file, line)
      }
    }

    prove every line in lines_of(content) {
      by_line.has(line) == not is_ignored_in(uploads, ranked.file, line)
    }

    prove every shown in said.lines { is_from(shown, content, by_line, holders) }
    prove every shown in said.lines {
      is_true_line(shown, said, uploads, context, ranked.file, content)
    } by {
      a_kept_line_is_true(shown, said, uploads, context, ranked.file, content, by_line)
    }
  }

  proof is_true_if_shown_from(said, uploads, context, ranked.file, shown_from)
  said
}

proof fn is_true_if_shown_from(
  said: Entry,
  uploads: Uploads<any Contents>,
  context: Context,
  file: Size,
  at: Size,
) {
  claim if is_true_of(said, uploads, context, file, at) { is_true(said, uploads, context) }
}

fn positions_of(some_digests: [Digest], digests: [Digest]) -> Positions {
  claim every at, digest in digests { result.items().has(at) == some_digests.has(digest) }

  wanted = Set.of(some_digests)
  var found = Positions()
  for at, digest in digests {
    invariant every earlier in found.items() { earlier < at }
    invariant every i in 0..at { found.items().has(i) == some_digests.has(digests[i]) }

    if wanted.has(digest) { found.add(at) }
  }

  found
}

fn supporter(uploads: Uploads<any Contents>, file: Size, at: Size, locate: Locate) -> Supporter {
  (server, sent_file) = (uploads.servers[at].name, uploads.files[file])
  Supporter {
    server,
    download: if sent_file.digests.has(at) { locate(server, sent_file.path) } else { none },
  }
}
