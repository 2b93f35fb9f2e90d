// What each server says about a line, as NOTES.md gives it. Only claims use this.
//
// The fleet here is as it was uploaded, so its fingerprints are the digests of whole contents.
import glob
import ./evidence { Side, Verdict, known_among }
import ./fleet { Fleet }
import ./folder { Digest }
import ./ignoring { Rule }
import ./lines { Contents, lines_of }

pub spec fn sent(fleet: Fleet, file: Int, at: Int) -> Digest? {
  (try fleet.files.get(file)).fingerprints.get(at)
}

pub spec fn has_line(fleet: Fleet, contents: any Contents, file: Int, at: Int, line: [u8]) -> Bool {
  sent(fleet, file, at) is some(digest) and lines_of(contents.stored(digest)).has(line)
}

pub spec fn is_ignored_in(fleet: Fleet, rules: [Rule], file: Int, line: [u8]) -> Bool {
  fleet.files.get(file) is some(copies) and any rule in rules {
    glob.matches_wildcard(rule.path, copies.path)
      and glob.matches_wildcard(rule.line.trim(), line.trim())
  }
}

// The verdict of a server that has some lines or doesn't. A file that may yet arrive is no
// evidence.
pub spec fn verdict_of(fleet: Fleet, file: Int, at: Int, has: Bool, should_have: Bool) -> Verdict {
  if sent(fleet, file, at) is none and fleet.servers.get(at)?.is_finished != true {
    return :pending
  }

  if has == should_have { :supports } else { :contradicts }
}

pub spec fn true_witnesses(
  fleet: Fleet,
  contents: any Contents,
  file: Int,
  line: [u8],
  points_to: Side,
  side: Side,
  verdict: Verdict,
) -> [Int] {
  range_list(0, fleet.servers.size).filter(at => {
    fleet.servers.get(at)?.label == side.label
      and verdict_of(fleet, file, at, has_line(fleet, contents, file, at, line), side == points_to)
        == verdict
  })
}

// The pairings of a failing and a healthy server in which both support the line, less those in
// which both contradict it.
pub spec fn true_separation(
  fleet: Fleet,
  contents: any Contents,
  file: Int,
  line: [u8],
  points_to: Side,
) -> Int {
  true_witnesses(fleet, contents, file, line, points_to, :failing, :supports).size
      * true_witnesses(fleet, contents, file, line, points_to, :healthy, :supports).size
    - true_witnesses(fleet, contents, file, line, points_to, :failing, :contradicts).size
      * true_witnesses(fleet, contents, file, line, points_to, :healthy, :contradicts).size
}

// ## From lines to the contents that have them, which is how the code counts

pub spec fn sent_one_of(fleet: Fleet, file: Int, at: Int, having: [Digest]) -> Bool {
  sent(fleet, file, at) is some(digest) and having.has(digest)
}

// Whether the failing and healthy servers that have the line are just those with these contents.
pub spec fn stands_for(
  having: [Digest],
  fleet: Fleet,
  contents: any Contents,
  file: Int,
  line: [u8],
) -> Bool {
  every at, server in fleet.servers {
    server.label is :unknown
      or has_line(fleet, contents, file, at, line) == sent_one_of(fleet, file, at, having)
  }
}

// Among the first `size` servers.
pub spec fn witnesses_by_content(
  fleet: Fleet,
  file: Int,
  having: [Digest],
  points_to: Side,
  side: Side,
  verdict: Verdict,
  size: Int,
) -> [Int] {
  range_list(0, size).filter(at => {
    fleet.servers.get(at)?.label == side.label
      and verdict_of(fleet, file, at, sent_one_of(fleet, file, at, having), side == points_to)
        == verdict
  })
}

pub proof fn contents_give_the_true_witnesses(
  fleet: Fleet,
  contents: any Contents,
  file: Int,
  line: [u8],
  having: [Digest],
  points_to: Side,
  side: Side,
) {
  require stands_for(having, fleet, contents, file, line)
  claim every verdict: Verdict {
    true_witnesses(fleet, contents, file, line, points_to, side, verdict)
      == witnesses_by_content(fleet, file, having, points_to, side, verdict, fleet.servers.size)
  }
}

// ## A line's separation is a sum over the contents that have it

// How many of the first `size` servers are on `side` and sent one of these contents.
pub spec fn senders(fleet: Fleet, file: Int, having: [Digest], side: Side, size: Int) -> Int {
  range_list(0, size).count(
    at => fleet.servers.get(at)?.label == side.label and sent_one_of(fleet, file, at, having)
  )
}

// The separation of a line that just these contents have, if it points to failing.
pub spec fn lean(fleet: Fleet, file: Int, having: [Digest]) -> Int {
  size = fleet.servers.size
  senders(fleet, file, having, :failing, size) * known_among(fleet, file, :healthy, size)
    - senders(fleet, file, having, :healthy, size) * known_among(fleet, file, :failing, size)
}

pub proof fn the_lean_is_the_separation(
  fleet: Fleet,
  contents: any Contents,
  file: Int,
  line: [u8],
  having: [Digest],
  points_to: Side,
) {
  require stands_for(having, fleet, contents, file, line)
  claim true_separation(fleet, contents, file, line, points_to)
    == if points_to is :failing { lean(fleet, file, having) } else { -lean(fleet, file, having) }

  contents_give_the_true_witnesses(fleet, contents, file, line, having, points_to, :failing)
  contents_give_the_true_witnesses(fleet, contents, file, line, having, points_to, :healthy)
  contents_divide_the_known_servers(fleet, file, having, points_to, :failing, fleet.servers.size)
  contents_divide_the_known_servers(fleet, file, having, points_to, :healthy, fleet.servers.size)
}

proof fn contents_divide_the_known_servers(
  fleet: Fleet,
  file: Int,
  having: [Digest],
  points_to: Side,
  side: Side,
  size: Int,
) {
  require 0 <= size <= fleet.servers.size

  spec with_it = senders(fleet, file, having, side, size)
  spec without = known_among(fleet, file, side, size) - with_it
  claim witnesses_by_content(fleet, file, having, points_to, side, :supports, size).size
    == if side == points_to { with_it } else { without }
  claim witnesses_by_content(fleet, file, having, points_to, side, :contradicts, size).size
    == if side == points_to { without } else { with_it }

  if size > 0 {
    contents_divide_the_known_servers(fleet, file, having, points_to, side, size - 1)
  }
}

pub proof fn leans_add_up(fleet: Fleet, file: Int, having: [Digest]) {
  require every i, digest in having {
    every j in 0..i { having[j] != digest }
  }

  claim lean(fleet, file, having) == having.sum(digest => lean(fleet, file, [digest]))
  decreases having.size

  senders_add_up(fleet, file, having, :failing, fleet.servers.size)

  // A lean counts the senders on both sides.
  senders_add_up(fleet, file, having, :healthy, fleet.servers.size)
  if having.size > 0 { leans_add_up(fleet, file, having[..having.size - 1]) }
}

proof fn senders_add_up(fleet: Fleet, file: Int, having: [Digest], side: Side, size: Int) {
  require 0 <= size,
    every i, digest in having {
      every j in 0..i { having[j] != digest }
    }

  claim senders(fleet, file, having, side, size) == match having.last() {
    some(last) => senders(fleet, file, having[..having.size - 1], side, size)
      + senders(fleet, file, [last], side, size)
    none => 0
  }

  if size > 0 { senders_add_up(fleet, file, having, side, size - 1) }
}
