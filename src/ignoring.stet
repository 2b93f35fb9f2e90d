// Which lines are naturally different, and what a file amounts to without them.
import glob
import sha256 { Sha256, sha256_of }
import ./folder { Digest, FilePath }
import ./matching { Matcher }

pub type LinePattern = Text
  where it.size <= 1_024 and not it.has('\n'), "must be one line of up to 1,024 bytes"

// Ignores the lines that match `line`, in the files whose paths match `path`. Both are wildcards.
pub data Rule { path: FilePath, line: LinePattern }

// ## The rule, as NOTES.md gives it

pub spec fn is_ignored(line: [u8], patterns: [Text]) -> Bool {
  any pattern in patterns { glob.matches_wildcard(pattern.trim(), line.trim()) }
}

// The lines that aren't ignored, in order and with their endings.
spec fn other_lines(content: [u8], patterns: [Text]) -> [u8] {
  decreases content.size

  if content.size == 0 { return [] }
  size = if content.find('\n') is some(end) { end + 1 } else { content.size }
  rest = other_lines(content[size..], patterns)
  if is_ignored(content[..size], patterns) { rest } else { content[..size] + rest }
}

// What's compared of a file. A binary one is compared whole.
pub spec fn compared(content: [u8], patterns: [Text]) -> [u8] {
  if content.has(0) { content } else { other_lines(content, patterns) }
}

pub proof fn with_no_patterns_all_is_compared(content: [u8], patterns: [Text]) {
  require patterns.size == 0
  claim compared(content, patterns) == content and other_lines(content, patterns) == content
  decreases content.size

  if content.size > 0 {
    size = if content.find('\n') is some(end) { end + 1 } else { content.size }
    with_no_patterns_all_is_compared(content[size..], patterns)
  }
}

// ## The code

pub fn patterns_for(rules: [Rule], path: Str) -> List<Text> {
  claim every rule in rules {
    if glob.matches_wildcard(rule.path, path) { result.has(rule.line) }
  }

  claim every line in result {
    any rule in rules { rule.line == line and glob.matches_wildcard(rule.path, path) }
  }

  rules.filter(rule => glob.matches_wildcard(rule.path, path)).map(rule => rule.line)
}

// The hash of the lines that aren't ignored, with their endings.
pub fn fingerprint(content: [u8], patterns: [Text]) -> Digest {
  claim result == sha256_of(compared(content, patterns))

  // A binary file has no lines, and a chance match in one would hide a real difference.
  if content.has(0) { return sha256.sha256(content) }

  matcher = Matcher(patterns)

  // The lines from `kept_from` to `at` are kept, and are hashed together when their run ends.
  var hash = Sha256.new(), kept_from = 0, at = 0
  spec var hashed: [u8] = []
  while at < content.size {
    invariant 0 <= kept_from <= at <= content.size
    invariant hash.has_input(hashed) and hashed.size <= kept_from
    invariant hashed + content[kept_from..at] + other_lines(content[at..], patterns)
      == other_lines(content, patterns)

    end = if content[at..].find('\n') is some(size) { at + size + 1 } else { content.size }
    is_match = matcher.matches(content[at..end].trim())
    prove is_match == is_ignored(content[at..end], patterns)
    if is_match {
      hash.add(content[kept_from..at])
      spec hashed = hashed + content[kept_from..at]
      kept_from = end
    }

    at = end
  }

  hash.add(content[kept_from..])
  proof hash.digest_matches_spec(hashed + content[kept_from..])
  hash.digest()
}
