// Which of a path's contents have each line. Those are the line's holders, and each is given by its
// position in a list of the contents' digests.
import ./folder { Digest }
import ./ignoring { is_ignored }
import ./matching { Matcher }
import ./positions { Positions }

// Where contents are read from. A closure won't do, since a claim can't call one that reads the
// disk.
pub trait Contents {
  spec stored(self, digest: Digest) -> [u8]
  content(self, digest: Digest) -> List<u8>
    claim result == @stored(digest)
}

// ## The rules, as NOTES.md gives them

// A file's lines in order, with its repeats and its ignored ones.
pub spec fn lines_of(content: [u8]) -> [[u8]] {
  if content.has(0) { return [] }
  parts = content.parts('\n')
  if content.size == 0 or content[content.size - 1] == '\n' {
    parts[..parts.size - 1]
  } else {
    parts
  }
}

pub spec fn is_rising(positions: [Int], size: Int) -> Bool {
  every i, at in positions {
    0 <= at < size and every j in 0..i { positions[j] < at }
  }
}

// Whether these are just the lines that the first `size` contents have and that aren't ignored,
// each with just the contents that have it.
pub spec fn are_holders(
  by_line: HoldersByLine,
  digests: [Digest],
  patterns: [Text],
  contents: any Contents,
  size: Int,
) -> Bool {
  (every line: List<u8> {
    if by_line.get(line) is some(holders) {
      holders.items().size > 0
        and is_rising(holders.items(), size)
        and not is_ignored(line, patterns)
    }
  })
    and every line: List<u8> {
      every at, digest in digests {
        if at < size and not is_ignored(line, patterns) {
          (by_line.get(line) is some(holders) and holders.items().has(at))
            == lines_of(contents.stored(digest)).has(line)
        }
      }
    }
}

// ## The code

// The part of a file that's split at line feeds to give its lines, or none if it has no lines.
pub fn body_of(content: [u8]) -> [u8]? {
  claim match result {
    some(body) => body.parts('\n') == lines_of(content)
    none => lines_of(content).size == 0
  }

  if content.size > 0 {
    proof parts_join(content[..content.size - 1], '\n', [])
  }

  if content.is_empty() or content.has(0) { return none }
  content.strip_suffix("\n") else content
}

// It has just the lines that aren't ignored.
pub type HoldersByLine = Map<List<u8>, Positions>

// Only one content is in memory at a time, and a line that many have is kept once.
pub fn holders_by_line(
  digests: [Digest],
  patterns: [Text],
  contents: any Contents,
) -> HoldersByLine {
  claim are_holders(result, digests, patterns, contents, digests.size)

  var by_line: HoldersByLine = Map()
  for at, digest in digests {
    invariant are_holders(by_line, digests, patterns, contents, at)

    add_lines(edit by_line, contents.content(digest), at, patterns)
  }

  by_line
}

spec fn has_added(
  before: HoldersByLine,
  after: HoldersByLine,
  added: [[u8]],
  at: Int,
  patterns: [Text],
) -> Bool {
  every line: List<u8> {
    match before.get(line) {
      some(holders) => after.get(line) is some(now)
        and now.items() == if added.has(line) { holders.items() + [at] } else { holders.items() }
      none => if added.has(line) and not is_ignored(line, patterns) {
        after.get(line) is some(now) and now.items() == [at]
      } else {
        not after.has(line)
      }
    }
  }
}

fn add_lines(edit by_line: HoldersByLine, content: [u8], at: Size, patterns: [Text]) {
  spec is_next = every line: List<u8> {
    if (old by_line).get(line) is some(holders) {
      every earlier in holders.items() { earlier < at }
    }
  }

  claim if is_next {
    has_added(old by_line, by_line, lines_of(content), at, patterns)
  }

  body = body_of(content) else return
  matcher = Matcher(patterns)
  spec var done = 0
  for line in body.split('\n') {
    invariant 0 <= done <= lines_of(content).size and _rest.remaining() == lines_of(content)[done..]
    invariant if is_next {
      has_added(old by_line, by_line, lines_of(content)[..done], at, patterns)
    }

    spec done += 1
    if edit by_line.get(line) is some(holders) {
      holders.add(at)
    } else if not matcher.matches(line.trim()) {
      var holders = Positions()
      holders.add(at)
      by_line[line] = holders
    }
  }
}

// Each set of contents that are the only ones to have some line, in the order of their least lines.
pub fn blocks(by_line: HoldersByLine) -> List<Positions> {
  claim every _, holders in by_line { result.has(holders) }
  claim every holders in result {
    any _, other in by_line { other == holders }
  }

  var least = Map<Positions, [u8]>()
  for line, holders in by_line {
    edit so_far = least.get_or_insert(holders, line)
    if line < so_far { so_far = line }
  }

  // There may be millions, so they're moved and not copied.
  var in_order = least.into_list(), found = List<Positions>()
  in_order.sort_by(block => block.1)
  for (holders, _) in take in_order { found.push(holders) }
  found
}
