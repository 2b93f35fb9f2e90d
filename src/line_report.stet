// What responders are told about the lines that best separate the servers. true_entry.stet defines
// the terms that the claims here use.
part true_entry, proofs/line_report

import json { Json }
import ./batches { are_its_contents, are_its_lines, batches_of }
import ./evidence { Side, Verdict }
import ./folder { Digest }
import ./line_evidence { is_ignored_in, sent, stands_for, true_separation, true_witnesses }
import ./line_ranking { Ranked, deserves_listing, keeps }
import ./line_recount { counts, recount, witnesses_of }
import ./lines { Contents, HoldersByLine, lines_of }
import ./neighbors { Context }
import ./paging
import ./positions { Positions }
import ./representatives { Locate }
import ./shown_lines {
  ShownLine, first_lines, has_kept_neighbors, has_neighbors, is_from, shows, with_context,
}
import ./testimony { Testimony, Totals, checked_score }
import ./uploads { Uploads }

pub data LineReport is Json { servers: Totals, explanations: List<Entry>, has_more: Bool }

pub data Entry is Json {
  path: Text,
  points_to: Side,
  score: F64,
  failing: Testimony,
  healthy: Testimony,
  representatives: Supporters,
  line_count: Size,
  lines: List<ShownLine>,
}

pub data Supporters is Json { failing: Supporter, healthy: Supporter }
pub data Supporter is Json { server: Text, download: Text? }

pub fn line_report(
  uploads: Uploads<any Contents>,
  offset: Size,
  limit: Size,
  context: Context,
  locate: Locate,
) -> LineReport {
  claim every said in result.explanations {
    is_true(said, uploads, context) and shown_separation(said) > 0
  }

  claim every i in 1..result.explanations.size {
    shown_separation(result.explanations[i - 1]) >= shown_separation(result.explanations[i])
  }

  // A line that separates the sides has its entry here, unless that belongs on another page.
  claim every file in 0..uploads.files.size {
    every line: List<u8> {
      every points_to: Side {
        if deserves_listing(uploads, file, line, points_to) {
          (any said in result.explanations {
            said.points_to == points_to and is_exact_for(said, uploads, file, line)
          })
            or is_for_another_page(
              result,
              offset,
              limit,
              true_separation(uploads, file, line, points_to),
            )
        }
      }
    }
  }

  wanted = paging.wanted(offset, limit)
  ranked = line_ranking.best_entries(uploads, wanted)
  (shown, has_more) = paging.cut(ranked, offset, limit)
  page = LineReport {
    servers: Totals.of(uploads.servers),
    explanations: entries(uploads, shown, context, locate),
    has_more,
  }

  proof a_page_accounts_for_its_ranking(page, ranked, uploads, offset, limit)
  page
}

// The ranking keeps no lines, since they could fill the memory. So the page's paths are read again.
fn entries(
  uploads: Uploads<any Contents>,
  page: [Ranked],
  context: Context,
  locate: Locate,
) -> List<Entry> {
  claim result.size == page.size
  claim every place, said in result { shown_separation(said) == page[place].separation }
  claim every place, said in result {
    is_true(said, uploads, context) and describes(said, page[place], uploads)
  }

  var by_place = Map<Size, Entry>()
  for batch in batches_of(uploads, page.map(ranked => ranked.file)) {
    invariant every i, said in by_place {
      i < page.size and shown_separation(said) == page[i].separation
    }

    by_line = batch.read_lines(uploads)
    for place, ranked in page {
      invariant every i, said in by_place {
        is_true(said, uploads, context) and describes(said, page[i], uploads)
      }

      if batch.files.has(ranked.file) {
        by_place[place] = entry(uploads, ranked, batch.digests, by_line, context, locate)
      }
    }
  }

  List.filled_by(page.size, place => by_place[place])
}

fn entry(
  uploads: Uploads<any Contents>,
  ranked: Ranked,
  digests: [Digest],
  by_line: HoldersByLine,
  context: Context,
  locate: Locate,
) -> Entry {
  claim shown_separation(result) == ranked.separation
  claim describes(result, ranked, uploads)
  claim if are_its_lines(by_line, digests, uploads, ranked.file)
      and are_its_contents(digests, uploads, ranked.file) {
    is_true(result, uploads, context)
  }

  (failing, first_failing) = recount(uploads, ranked, :failing)
  (healthy, first_healthy) = recount(uploads, ranked, :healthy)
  score = checked_score(uploads.servers, failing, healthy, ranked.separation)

  sent_file = uploads.files[ranked.file]
  shown_from = if ranked.points_to is :failing { first_failing } else { first_healthy }
  holders = positions_of(ranked.having, digests)
  line_count = by_line.count((_, of_line) => of_line == holders)
  content = uploads.contents.content(sent_file.digests[shown_from])
  own_lines = first_lines(content, by_line, holders, line_count)
  said = Entry {
    path: sent_file.path,
    points_to: ranked.points_to,
    score,
    failing,
    healthy,
    representatives: Supporters {
      failing: supporter(uploads, ranked.file, first_failing, locate),
      healthy: supporter(uploads, ranked.file, first_healthy, locate),
    },
    line_count,
    lines: with_context(own_lines, content, by_line, context),
  }

  proof a_recount_is_true_of_each_line(uploads, ranked)
  prove describes(said, ranked, uploads)
  proof an_entry_is_true(said, ranked, uploads, context, digests, by_line, holders, shown_from)
  said
}

fn positions_of(some_digests: [Digest], digests: [Digest]) -> Positions {
  claim every at, digest in digests { result.items().has(at) == some_digests.has(digest) }

  wanted = Set.of(some_digests)
  var found = Positions()
  for at, digest in digests {
    invariant every earlier in found.items() { earlier < at }
    invariant every i in 0..at { found.items().has(i) == some_digests.has(digests[i]) }

    if wanted.has(digest) { found.add(at) }
  }

  found
}

fn supporter(uploads: Uploads<any Contents>, file: Size, at: Size, locate: Locate) -> Supporter {
  (server, sent_file) = (uploads.servers[at].name, uploads.files[file])
  Supporter {
    server,
    download: if sent_file.digests.has(at) { locate(server, sent_file.path) } else { none },
  }
}
