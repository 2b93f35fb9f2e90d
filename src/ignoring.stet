// Which lines are naturally different, and what a file amounts to without them.
import glob
import sha256 { Sha256 }
import ./folder { Digest, FilePath }

pub type LinePattern = Text
  where it.size <= 1_024 and not it.has('\n'), "must be one line of up to 1,024 bytes"

// Ignores the lines that match `line`, in the files whose paths match `path`. Both are wildcards.
pub data Rule { path: FilePath, line: LinePattern }

pub fn patterns_for(rules: [Rule], path: Str) -> List<Text> {
  rules.filter(rule => glob.matches_wildcard(rule.path, path)).map(rule => rule.line)
}

// The hash of the lines that aren't ignored, with their endings.
pub fn fingerprint(content: [u8], patterns: [Text]) -> Digest {
  // A binary file has no lines, and a chance match in one would hide a real difference.
  if content.has(0) { return sha256.sha256(content) }

  var hash = Sha256.new(), rest = content
  while not rest.is_empty() {
    size = if rest.find('\n') is some(end) { end + 1 } else { rest.size }
    if not is_ignored(rest[..size], patterns) { hash.add(rest[..size]) }
    rest = rest[size..]
  }

  hash.digest()
}

fn is_ignored(line: [u8], patterns: [Text]) -> Bool {
  words = line.trim()
  patterns.any(pattern => glob.matches_wildcard(pattern.trim(), words))
}
