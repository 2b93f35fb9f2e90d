// Why each entry that's shown is true, and none is left out.
part of line_report

// An entry that the ranking keeps is on this page, or belongs on another.
proof fn a_page_accounts_for_its_ranking(
  page: LineReport,
  ranked: [Ranked],
  uploads: Uploads<any Contents>,
  offset: Size,
  limit: Size,
) {
  require line_ranking.is_best_first(ranked), ranked.size <= offset + limit + 1
  require page.explanations.size == min(limit, max(ranked.size - offset, 0))
  require page.has_more == (ranked.size > offset + limit)
  require every i, said in page.explanations {
    shown_separation(said) == ranked[offset + i].separation
      and describes(said, ranked[offset + i], uploads)
  }

  claim every kept: Ranked {
    if keeps(ranked, offset + limit + 1, kept) {
      (any said in page.explanations { describes(said, kept, uploads) })
        or is_for_another_page(page, offset, limit, kept.separation)
    }
  } by {
    if ranked.find(kept) is some(at) and offset <= at < offset + limit {
      // This page shows it.
      prove describes(page.explanations[at - offset], kept, uploads)
    }
  }
}

// The servers are recounted by the contents that they sent, and claimed of each line.
proof fn a_recount_is_true_of_each_line(uploads: Uploads<any Contents>, ranked: Ranked) {
  claim every line: List<u8> {
    if stands_for(ranked.having, uploads, ranked.file, line) {
      every side: Side {
        every verdict: Verdict {
          true_witnesses(uploads, ranked.file, line, ranked.points_to, side, verdict)
            == witnesses_of(uploads, ranked, side, verdict)
        }
      }
    }
  }
}

// Lines that have the entry's holders have its counts. `at` is the server that they're shown from.
proof fn an_entry_is_true(
  said: Entry,
  ranked: Ranked,
  uploads: Uploads<any Contents>,
  context: Context,
  digests: [Digest],
  by_line: HoldersByLine,
  holders: Positions,
  at: Size,
) {
  spec file = ranked.file
  spec sides = said.representatives
  spec content = uploads.contents.stored(sent(uploads, file, at) else [0; 32])

  require describes(said, ranked, uploads)
  require every i, digest in digests { holders.items().has(i) == ranked.having.has(digest) }
  require names(
    if said.points_to is :failing { sides.failing } else { sides.healthy },
    uploads,
    file,
    at,
  )
  require uploads.servers.get(at)?.label == said.points_to.label,
    sent(uploads, file, at) is not none
  require every shown in said.lines {
    is_from(shown, content, by_line, holders)
      and has_kept_neighbors(shown, content, by_line, context)
  }

  claim if are_its_lines(by_line, digests, uploads, file)
      and are_its_contents(digests, uploads, file) {
    is_true(said, uploads, context)
  } by {
    prove every line: List<u8> {
      if by_line.get(line) is some(found) and found == holders {
        stands_for(ranked.having, uploads, file, line)
      }
    }

    prove every line in lines_of(content) {
      by_line.has(line) == not is_ignored_in(uploads, file, line)
    }

    prove every shown in said.lines {
      is_true_line(shown, said, uploads, context, file, content)
    } by {
      a_kept_line_is_true(shown, said, uploads, context, file, content, by_line)
    }

    is_true_if_shown_from(said, uploads, context, file, at)
  }
}

proof fn is_true_if_shown_from(
  said: Entry,
  uploads: Uploads<any Contents>,
  context: Context,
  file: Size,
  at: Size,
) {
  claim if is_true_of(said, uploads, context, file, at) { is_true(said, uploads, context) }
}

// The neighbors are found among the lines that have holders, and claimed of those that no rule
// ignores. This and the next lemma show that it comes to the same.
proof fn a_kept_line_is_true(
  shown: ShownLine,
  said: Entry,
  uploads: Uploads<any Contents>,
  context: Context,
  file: Int,
  content: [u8],
  by_line: HoldersByLine,
) {
  require every line in lines_of(content) {
    by_line.has(line) == not is_ignored_in(uploads, file, line)
  }

  require lines_of(content).get(shown.number - 1) is some(line)
    and shows(shown.text, shown.is_cut, line)
    and by_line.has(line)
    and is_exact_for(said, uploads, file, line)
  require has_kept_neighbors(shown, content, by_line, context)
  claim is_true_line(shown, said, uploads, context, file, content)

  kept_lines_are_the_unignored(uploads, file, content, by_line, 1, shown.number)
  kept_lines_are_the_unignored(
    uploads,
    file,
    content,
    by_line,
    shown.number + 1,
    lines_of(content).size + 1,
  )
}

proof fn kept_lines_are_the_unignored(
  uploads: Uploads<any Contents>,
  file: Int,
  content: [u8],
  by_line: HoldersByLine,
  from: Int,
  to: Int,
) {
  require every line in lines_of(content) {
    by_line.has(line) == not is_ignored_in(uploads, file, line)
  }

  claim neighbors.kept(content, line => not by_line.has(line), from, to)
    == unignored(uploads, file, content, from, to)
  decreases to - from

  if from < to {
    kept_lines_are_the_unignored(uploads, file, content, by_line, from, to - 1)
  }
}
