// What responders are told about the lines that best separate the servers. The fleet here is as it
// was uploaded, so its fingerprints are the digests of whole contents.
import json { Json }
import ./batches { batches_of }
import ./evidence { Side, Verdict, separation }
import ./fleet { Copies, Fleet, Server }
import ./folder { Digest }
import ./ignoring { Rule }
import ./line_ranking { Ranked }
import ./lines { Holders, Read }
import ./report { Testimony, Totals }
import ./representatives { Locate }

const max_shown_lines = 20
const max_shown_chars = 500

pub data LineReport is Json { servers: Totals, explanations: List<Entry>, has_more: Bool }

pub data Entry is Json {
  path: Text,
  points_to: Side,
  score: F64,
  failing: Testimony,
  healthy: Testimony,
  representatives: Supporters,
  line_count: Size,
  lines: List<ShownLine>,
}

pub data Supporters is Json { failing: Supporter, healthy: Supporter }
pub data Supporter is Json { server: Text, download: Text? }
pub data ShownLine is Json { text: Text, is_cut: Bool, number: Size }

pub fn line_report(
  fleet: Fleet,
  rules: [Rule],
  read_content: Read,
  offset: Size,
  limit: Size,
  locate: Locate,
) -> LineReport {
  wanted = offset + limit + 1  // The last shows whether there are more.
  ranked = line_ranking.best_entries(fleet, rules, read_content, wanted)
  rest = ranked[min(offset, ranked.size)..]
  LineReport {
    servers: report.totals(fleet),
    explanations: entries(fleet, rules, read_content, rest.first_items(limit), locate),
    has_more: rest.size > limit,
  }
}

// The ranking keeps no lines, since they could fill the memory. So the page's paths are read again.
fn entries(
  fleet: Fleet,
  rules: [Rule],
  read_content: Read,
  page: [Ranked],
  locate: Locate,
) -> List<Entry> {
  var by_place = Map<Size, Entry>()
  for batch in batches_of(fleet, rules, page.map(ranked => ranked.file)) {
    by_line = batch.read_lines(fleet, rules, read_content)
    for place, ranked in page {
      if batch.files.has(ranked.file) {
        by_place[place] = entry(fleet, ranked, batch.digests, by_line, read_content, locate)
      }
    }
  }

  List.filled_by(page.size, place => by_place[place])
}

fn entry(
  fleet: Fleet,
  ranked: Ranked,
  digests: [Digest],
  by_line: Holders,
  read_content: Read,
  locate: Locate,
) -> Entry {
  copies = fleet.files[ranked.file]
  having = Set.of(ranked.having)
  (failing, first_failing) = hear(fleet.servers, copies, having, ranked.points_to, :failing)
  (healthy, first_healthy) = hear(fleet.servers, copies, having, ranked.points_to, :healthy)
  if separation(failing.tally(), healthy.tally()) != ranked.separation {
    panic("the ranking's counts are the same as the evidence's")
  }

  totals = report.totals(fleet)
  shown_from = if ranked.points_to is :failing { first_failing } else { first_healthy }
  holders = List<Size>.filled_by(digests.size, at => at).filter(at => having.has(digests[at]))
  line_count = by_line.count((_, of_line) => of_line == holders)
  Entry {
    path: copies.path,
    points_to: ranked.points_to,
    score: F64(ranked.separation) / F64(totals.failing * totals.healthy),
    failing,
    healthy,
    representatives: Supporters {
      failing: supporter(fleet.servers, copies, first_failing, locate),
      healthy: supporter(fleet.servers, copies, first_healthy, locate),
    },
    line_count,
    lines: first_lines(
      read_content(copies.fingerprints[shown_from]),
      by_line,
      holders,
      min(line_count, max_shown_lines),
    ),
  }
}

// What one side says about the lines that the contents in `having` have, and the position of its
// first supporter.
fn hear(
  servers: [Server],
  copies: Copies,
  having: Set<Digest>,
  points_to: Side,
  side: Side,
) -> (Testimony, Size) {
  supporting = witnesses(servers, copies, having, points_to, side, :supports)
  against = witnesses(servers, copies, having, points_to, side, :contradicts)
  testimony = Testimony {
    supporting: supporting.size,
    contradicting: against.size,
    pending: witnesses(servers, copies, having, points_to, side, :pending).size,
    contradicting_servers: against.map(at => servers[at].name),
  }

  (testimony, supporting.first() else panic("a ranked entry has a supporter on each side"))
}

// The positions of the servers on `side` that give this verdict.
fn witnesses(
  servers: [Server],
  copies: Copies,
  having: Set<Digest>,
  points_to: Side,
  side: Side,
  verdict: Verdict,
) -> List<Size> {
  var found = List<Size>()
  for at, server in servers {
    if server.label != side.label { continue }
    given: Verdict = match copies.variant_on(servers, at) {
      none => :pending
      some(variant) => {
        has_lines = variant is :content(digest) and having.has(digest)
        if has_lines == (side == points_to) { :supports } else { :contradicts }
      }
    }

    if given == verdict { found.push(at) }
  }

  found
}

fn supporter(servers: [Server], copies: Copies, at: Size, locate: Locate) -> Supporter {
  server = servers[at].name
  Supporter {
    server,
    download: if copies.fingerprints.has(at) { locate(server, copies.path) } else { none },
  }
}

// The first `wanted` of the content's lines that have exactly these holders, each once.
fn first_lines(content: [u8], by_line: Holders, holders: [Size], wanted: Size) -> List<ShownLine> {
  body = lines.body_of(content) else panic("a supporter's file has the entry's lines")
  var shown = List<ShownLine>(), seen = List<[u8]>(), number = 0
  for line in body.split('\n') {
    if shown.size == wanted { break }
    number += 1
    if by_line.get(line) is some(found) and found == holders and not seen.has(line) {
      seen.push(line)
      shown.push(shown_line(line, number))
    }
  }

  shown
}

fn shown_line(line: [u8], number: Size) -> ShownLine {
  // A character is at most four bytes, so this is enough to tell whether there's more.
  start = line.first_items(4 * (max_shown_chars + 1)).utf8_lossy()
  text = start.first_chars(max_shown_chars)
  ShownLine { text, is_cut: text.size < start.size, number }
}
