// Why no line that separates the sides is left out of the ranking.
part of line_ranking

proof fn sorting_keeps_the_leaders(before: [Ranked], after: [Ranked], wanted: Int, bar: Int) {
  require is_permutation(before, after), is_best_first(after), wanted >= 0
  claim if before.size >= wanted and every i in 0..wanted { before[i].separation >= bar } {
    every i in 0..wanted { after[i].separation >= bar }
  }

  if wanted > 0 and before.size >= wanted and every i in 0..wanted { before[i].separation >= bar } {
    prove before[..wanted].count(entry => entry.separation >= bar) == wanted
    if after[wanted - 1].separation < bar {
      prove after[wanted - 1..].count(entry => entry.separation >= bar) == 0
    }
  }
}

proof fn without_leans_nothing_is_listed(
  found: [Ranked],
  wanted: Int,
  uploads: Uploads<any Contents>,
  file: Int,
  digests: [Digest],
  leans: [Int],
) {
  require are_its_contents(digests, uploads, file), are_leans(leans, uploads, file, digests)
  require every of_content in leans { of_content == 0 }
  claim accounts_for(found, wanted, uploads, file)

  prove every line: List<u8> {
    every points_to: Side { true_separation(uploads, file, line, points_to) == 0 }
  } by {
    without_leans_nothing_separates(uploads, file, digests, leans, line, :failing)
    without_leans_nothing_separates(uploads, file, digests, leans, line, :healthy)
  }
}

proof fn without_leans_nothing_separates(
  uploads: Uploads<any Contents>,
  file: Int,
  digests: [Digest],
  leans: [Int],
  line: List<u8>,
  points_to: Side,
) {
  require are_its_contents(digests, uploads, file), are_leans(leans, uploads, file, digests)
  require every of_content in leans { of_content == 0 }
  claim true_separation(uploads, file, line, points_to) == 0

  having = digests.filter(digest => lines_of(uploads.contents.stored(digest)).has(line))
  line_evidence.leans_add_up(uploads, file, having)
  prove every digest in digests { lean(uploads, file, [digest]) == 0 }
  prove lean(uploads, file, having) == 0
  line_evidence.the_lean_is_the_separation(uploads, file, line, having, points_to)
}

proof fn its_blocks_account_for_a_file(
  found: [Ranked],
  wanted: Int,
  uploads: Uploads<any Contents>,
  file: Int,
  digests: [Digest],
  leans: [Int],
  by_line: HoldersByLine,
) {
  require are_its_contents(digests, uploads, file), are_leans(leans, uploads, file, digests)
  require are_its_lines(by_line, digests, uploads, file)
  require every _, holders in by_line {
    keeps_block(found, wanted, file, digests, leans, holders.items())
  }

  claim accounts_for(found, wanted, uploads, file)

  prove every line: List<u8> {
    (if deserves_listing(uploads, file, line, :failing) {
      keeps_line(found, wanted, uploads, file, line, :failing)
    })
      and if deserves_listing(uploads, file, line, :healthy) {
        keeps_line(found, wanted, uploads, file, line, :healthy)
      }
  } by {
    its_block_accounts_for_a_line(
      found, wanted, uploads, file, digests, leans, by_line, line, :failing,
    )
    its_block_accounts_for_a_line(
      found, wanted, uploads, file, digests, leans, by_line, line, :healthy,
    )
  }
}

proof fn its_block_accounts_for_a_line(
  found: [Ranked],
  wanted: Int,
  uploads: Uploads<any Contents>,
  file: Int,
  digests: [Digest],
  leans: [Int],
  by_line: HoldersByLine,
  line: List<u8>,
  points_to: Side,
) {
  require are_its_contents(digests, uploads, file), are_leans(leans, uploads, file, digests)
  require are_its_lines(by_line, digests, uploads, file)
  require every _, holders in by_line {
    keeps_block(found, wanted, file, digests, leans, holders.items())
  }

  claim if deserves_listing(uploads, file, line, points_to) {
    keeps_line(found, wanted, uploads, file, line, points_to)
  }

  if not deserves_listing(uploads, file, line, points_to) { return }
  if by_line.get(line) is some(block) {
    holders = block.items()
    having = holders.map(at => digests.get(at) else [0; 32])
    total = holders.sum(at => leans.get(at) else 0)
    prove stands_for(having, uploads, file, line)
    line_evidence.leans_add_up(uploads, file, having)
    prove total == lean(uploads, file, having)
    line_evidence.the_lean_is_the_separation(uploads, file, line, having, points_to)
    prove every entry: Ranked {
      if is_block(entry, file, digests, holders, total) {
        entry.having == having and entry.is_for(uploads, file, line, points_to)
      }
    }
  } else {
    line_evidence.leans_add_up(uploads, file, [])
    line_evidence.the_lean_is_the_separation(uploads, file, line, [], points_to)
  }
}
