// What it means for an entry of lines to be true, and to be on the right page. Only claims use
// this.
part of line_report

// Whether the entry's counts, score and representatives are those of this line.
spec fn is_exact_for(said: Entry, uploads: Uploads<any Contents>, file: Int, line: [u8]) -> Bool {
  opaque
  pairings = uploads.servers.count(server => server.label is :failing)
    * uploads.servers.count(server => server.label is :healthy)
  uploads.files.get(file)?.path == said.path
    and is_side_exact(
      said.failing, said.representatives.failing, uploads, file, line, said.points_to, :failing,
    )
    and is_side_exact(
      said.healthy, said.representatives.healthy, uploads, file, line, said.points_to, :healthy,
    )
    and identical(said.score, F64(shown_separation(said)) / F64(pairings))
}

spec fn is_side_exact(
  said: Testimony,
  first: Supporter,
  uploads: Uploads<any Contents>,
  file: Int,
  line: [u8],
  points_to: Side,
  side: Side,
) -> Bool {
  supporting = true_witnesses(uploads, file, line, points_to, side, :supports)
  against = true_witnesses(uploads, file, line, points_to, side, :contradicts)
  pending = true_witnesses(uploads, file, line, points_to, side, :pending)
  counts(said, uploads, supporting, against, pending)
    and supporting.first() is some(at)
    and names(first, uploads, file, at)
}

spec fn names(said: Supporter, uploads: Uploads<any Contents>, file: Int, at: Int) -> Bool {
  uploads.servers.get(at)?.name == said.server
    and (said.download is none) == (sent(uploads, file, at) is none)
}

spec fn shown_separation(said: Entry) -> Int {
  said.failing.supporting * said.healthy.supporting
    - said.failing.contradicting * said.healthy.contradicting
}

// Whether each line that's shown is in the representative's file at its number, isn't ignored, has
// the entry's counts, and has its neighbors from that file.
spec fn is_true(said: Entry, uploads: Uploads<any Contents>, context: Context) -> Bool {
  opaque
  any file: Size {
    any at: Size { is_true_of(said, uploads, context, file, at) }
  }
}

spec fn is_true_of(
  said: Entry,
  uploads: Uploads<any Contents>,
  context: Context,
  file: Int,
  at: Int,
) -> Bool {
  sides = said.representatives
  names(if said.points_to is :failing { sides.failing } else { sides.healthy }, uploads, file, at)
    and sent(uploads, file, at) is some(digest)
    and every shown in said.lines {
      is_true_line(shown, said, uploads, context, file, uploads.contents.stored(digest))
    }
}

spec fn is_true_line(
  shown: ShownLine,
  said: Entry,
  uploads: Uploads<any Contents>,
  context: Context,
  file: Int,
  content: [u8],
) -> Bool {
  opaque
  earlier = unignored(uploads, file, content, 1, shown.number)
  later = unignored(uploads, file, content, shown.number + 1, lines_of(content).size + 1)
  lines_of(content).get(shown.number - 1) is some(line)
    and shows(shown.text, shown.is_cut, line)
    and not is_ignored_in(uploads, file, line)
    and is_exact_for(said, uploads, file, line)
    and has_neighbors(shown, content, context, earlier, later)
}

// The numbers in `from..to` of the content's lines that no rule ignores.
spec fn unignored(
  uploads: Uploads<any Contents>,
  file: Int,
  content: [u8],
  from: Int,
  to: Int,
) -> [Int] {
  range_list(from, to).filter(number => {
    lines_of(content).get(number - 1) is some(line) and not is_ignored_in(uploads, file, line)
  })
}

spec fn describes(said: Entry, ranked: Ranked, uploads: Uploads<any Contents>) -> Bool {
  said.points_to == ranked.points_to and every line: List<u8> {
    if stands_for(ranked.having, uploads, ranked.file, line) {
      is_exact_for(said, uploads, ranked.file, line)
    }
  }
}

// Whether an entry with this separation belongs after a page that says there are more, or before
// it.
spec fn is_for_another_page(page: LineReport, offset: Int, limit: Int, its_own: Int) -> Bool {
  (page.has_more
      and page.explanations.size == limit
      and every said in page.explanations { shown_separation(said) >= its_own })
    or (offset > 0 and every said in page.explanations { shown_separation(said) <= its_own })
}
