// What each server says about a line, as README.md and NOTES.md give it. Only claims use this.
import glob
import ./evidence { Side, Verdict, known_among }
import ./folder { Digest }
import ./lines { Contents, lines_of }
import ./uploads { Uploads }

pub spec fn sent(uploads: Uploads<any Contents>, file: Int, at: Int) -> Digest? {
  (try uploads.files.get(file)).digests.get(at)
}

pub spec fn has_line(uploads: Uploads<any Contents>, file: Int, at: Int, line: [u8]) -> Bool {
  sent(uploads, file, at) is some(digest) and lines_of(uploads.contents.stored(digest)).has(line)
}

pub spec fn is_ignored_in(uploads: Uploads<any Contents>, file: Int, line: [u8]) -> Bool {
  uploads.files.get(file) is some(sent_file) and any rule in uploads.rules {
    glob.matches_wildcard(rule.path, sent_file.path)
      and glob.matches_wildcard(rule.line.trim(), line.trim())
  }
}

// The verdict of a server that has some lines or doesn't. A file that may yet arrive is no
// evidence.
pub spec fn verdict_of(
  uploads: Uploads<any Contents>,
  file: Int,
  at: Int,
  has: Bool,
  should_have: Bool,
) -> Verdict {
  if sent(uploads, file, at) is none and uploads.servers.get(at)?.is_finished != true {
    return :pending
  }

  if has == should_have { :supports } else { :contradicts }
}

pub spec fn true_witnesses(
  uploads: Uploads<any Contents>,
  file: Int,
  line: [u8],
  points_to: Side,
  side: Side,
  verdict: Verdict,
) -> [Int] {
  range_list(0, uploads.servers.size).filter(at => {
    uploads.servers.get(at)?.label == side.label
      and verdict_of(uploads, file, at, has_line(uploads, file, at, line), side == points_to)
        == verdict
  })
}

// The pairings of a failing and a healthy server in which both support the line, less those in
// which both contradict it.
pub spec fn true_separation(
  uploads: Uploads<any Contents>,
  file: Int,
  line: [u8],
  points_to: Side,
) -> Int {
  true_witnesses(uploads, file, line, points_to, :failing, :supports).size
      * true_witnesses(uploads, file, line, points_to, :healthy, :supports).size
    - true_witnesses(uploads, file, line, points_to, :failing, :contradicts).size
      * true_witnesses(uploads, file, line, points_to, :healthy, :contradicts).size
}

// ## From lines to the contents that have them, which is how the code counts

pub spec fn sent_one_of(
  uploads: Uploads<any Contents>,
  file: Int,
  at: Int,
  having: [Digest],
) -> Bool {
  sent(uploads, file, at) is some(digest) and having.has(digest)
}

// Whether the failing and healthy servers that have the line are just those with these contents.
pub spec fn stands_for(
  having: [Digest],
  uploads: Uploads<any Contents>,
  file: Int,
  line: [u8],
) -> Bool {
  every at, server in uploads.servers {
    server.label is :unknown
      or has_line(uploads, file, at, line) == sent_one_of(uploads, file, at, having)
  }
}

// Among the first `size` servers.
pub spec fn witnesses_by_content(
  uploads: Uploads<any Contents>,
  file: Int,
  having: [Digest],
  points_to: Side,
  side: Side,
  verdict: Verdict,
  size: Int,
) -> [Int] {
  range_list(0, size).filter(at => {
    uploads.servers.get(at)?.label == side.label
      and verdict_of(uploads, file, at, sent_one_of(uploads, file, at, having), side == points_to)
        == verdict
  })
}

pub proof fn contents_give_the_true_witnesses(
  uploads: Uploads<any Contents>,
  file: Int,
  line: [u8],
  having: [Digest],
  points_to: Side,
  side: Side,
) {
  require stands_for(having, uploads, file, line)
  claim every verdict: Verdict {
    true_witnesses(uploads, file, line, points_to, side, verdict)
      == witnesses_by_content(uploads, file, having, points_to, side, verdict, uploads.servers.size)
  }
}

// ## A line's separation is a sum over the contents that have it

// How many of the first `size` servers are on `side` and sent one of these contents.
pub spec fn senders(
  uploads: Uploads<any Contents>,
  file: Int,
  having: [Digest],
  side: Side,
  size: Int,
) -> Int {
  range_list(0, size).count(
    at => uploads.servers.get(at)?.label == side.label and sent_one_of(uploads, file, at, having)
  )
}

// How many of the first `size` servers are on `side` and aren't pending.
spec fn known(uploads: Uploads<any Contents>, file: Int, side: Side, size: Int) -> Int {
  known_among(uploads.servers, uploads.files.get(file)?.digests else Map(), side, size)
}

// The separation of a line that just these contents have, if it points to failing.
pub spec fn lean(uploads: Uploads<any Contents>, file: Int, having: [Digest]) -> Int {
  size = uploads.servers.size
  senders(uploads, file, having, :failing, size) * known(uploads, file, :healthy, size)
    - senders(uploads, file, having, :healthy, size) * known(uploads, file, :failing, size)
}

pub proof fn the_lean_is_the_separation(
  uploads: Uploads<any Contents>,
  file: Int,
  line: [u8],
  having: [Digest],
  points_to: Side,
) {
  require stands_for(having, uploads, file, line)
  claim true_separation(uploads, file, line, points_to)
    == if points_to is :failing {
      lean(uploads, file, having)
    } else {
      -lean(uploads, file, having)
    }

  contents_give_the_true_witnesses(uploads, file, line, having, points_to, :failing)
  contents_give_the_true_witnesses(uploads, file, line, having, points_to, :healthy)
  contents_divide_the_known_servers(
    uploads, file, having, points_to, :failing, uploads.servers.size,
  )
  contents_divide_the_known_servers(
    uploads, file, having, points_to, :healthy, uploads.servers.size,
  )
}

proof fn contents_divide_the_known_servers(
  uploads: Uploads<any Contents>,
  file: Int,
  having: [Digest],
  points_to: Side,
  side: Side,
  size: Int,
) {
  require 0 <= size <= uploads.servers.size

  spec with_it = senders(uploads, file, having, side, size)
  spec without = known(uploads, file, side, size) - with_it
  claim witnesses_by_content(uploads, file, having, points_to, side, :supports, size).size
    == if side == points_to { with_it } else { without }
  claim witnesses_by_content(uploads, file, having, points_to, side, :contradicts, size).size
    == if side == points_to { without } else { with_it }

  if size > 0 {
    contents_divide_the_known_servers(uploads, file, having, points_to, side, size - 1)
  }
}

pub proof fn leans_add_up(uploads: Uploads<any Contents>, file: Int, having: [Digest]) {
  require every i, digest in having {
    every j in 0..i { having[j] != digest }
  }

  claim lean(uploads, file, having) == having.sum(digest => lean(uploads, file, [digest]))
  decreases having.size

  senders_add_up(uploads, file, having, :failing, uploads.servers.size)

  // A lean counts the senders on both sides.
  senders_add_up(uploads, file, having, :healthy, uploads.servers.size)
  if having.size > 0 { leans_add_up(uploads, file, having[..having.size - 1]) }
}

proof fn senders_add_up(
  uploads: Uploads<any Contents>,
  file: Int,
  having: [Digest],
  side: Side,
  size: Int,
) {
  require 0 <= size,
    every i, digest in having {
      every j in 0..i { having[j] != digest }
    }

  claim senders(uploads, file, having, side, size) == match having.last() {
    some(last) => senders(uploads, file, having[..having.size - 1], side, size)
      + senders(uploads, file, [last], side, size)
    none => 0
  }

  if size > 0 { senders_add_up(uploads, file, having, side, size - 1) }
}
