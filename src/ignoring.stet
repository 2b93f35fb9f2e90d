// Which lines are naturally different, and what a file amounts to without them.
import glob
import sha256 { Sha256 }
import ./folder { Digest, FilePath }

pub type LinePattern = Text
  where it.size <= 1_024 and not it.has('\n'), "must be one line of up to 1,024 bytes"

// Ignores the lines that match `line`, in the files whose paths match `path`. Both are wildcards.
pub data Rule { path: FilePath, line: LinePattern }

pub fn patterns_for(rules: [Rule], path: Str) -> List<Text> {
  rules.filter(rule => glob.matches_wildcard(rule.path, path)).map(rule => rule.line)
}

// The hash of the lines that aren't ignored, with their endings.
pub fn fingerprint(content: [u8], patterns: [Text]) -> Digest {
  // A binary file has no lines, and a chance match in one would hide a real difference.
  if content.has(0) { return sha256.sha256(content) }

  matchers = patterns.map(pattern => Matcher(pattern.trim()))

  // The lines from `kept_from` to `at` are kept, and are hashed together when their run ends.
  var hash = Sha256.new(), kept_from = 0, at = 0
  while at < content.size {
    end = if content[at..].find('\n') is some(size) { at + size + 1 } else { content.size }
    words = content[at..end].trim()
    if matchers.any(matcher => matcher.matches(words)) {
      hash.add(content[kept_from..at])
      kept_from = end
    }

    at = end
  }

  hash.add(content[kept_from..])
  hash.digest()
}

// A pattern, and the plain text that it starts with. Comparing that rules out most lines, in a
// small part of the time that matching them would take.
type Matcher { pattern: Str, start: [u8] }

const special = ascii_set(`*?\`)

fn Matcher.new(pattern: Str) -> Matcher {
  Matcher { pattern, start: pattern.bytes[..pattern.bytes.find_in_or_end(special)] }
}

inline fn Matcher.matches(self, words: [u8]) -> Bool {
  words.starts_with(@start) and glob.matches_wildcard(@pattern, words)
}
