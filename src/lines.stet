// Which of a path's contents have each line.
import ./folder { Digest }
import ./matching { Matcher }

// Returns the stored content that has this digest.
pub type Read = fn(Digest) -> List<u8>

// The part of a file that's split at line feeds to give its lines, or none if it has no lines.
pub fn body_of(content: [u8]) -> [u8]? {
  if content.is_empty() or content.has(0) { return none }
  content.strip_suffix("\n") else content
}

// For each line that isn't ignored, the positions in a list of digests of the contents that have
// it.
pub type Holders = Map<List<u8>, List<Size>>

// Only one content is in memory at a time, and a line that many have is kept once.
pub fn holders_by_line(digests: [Digest], patterns: [Text], read_content: Read) -> Holders {
  matcher = Matcher(patterns)
  var by_line: Holders = Map()
  for at, digest in digests { add_lines(edit by_line, read_content(digest), at, matcher) }

  by_line
}

fn add_lines(edit by_line: Holders, content: [u8], at: Size, matcher: Matcher) {
  body = body_of(content) else return
  for line in body.split('\n') {
    if edit by_line.get(line) is some(holders) {
      if holders.last() != at { holders.push(at) }
    } else if not matcher.matches(line.trim()) {
      by_line[line] = [at]
    }
  }
}

// Each set of contents that are the only ones to have some line, in the order of their least lines.
pub fn blocks(by_line: Holders) -> List<List<Size>> {
  var least = Map<List<Size>, [u8]>()
  for line, holders in by_line {
    edit so_far = least.get_or_insert(holders, line)
    if line < so_far { so_far = line }
  }

  least.into_list().sorted_by(block => block.1).map(block => block.0)
}
