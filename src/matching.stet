// Tells whether any of some wildcard patterns matches a line. Trying each on every line would take
// minutes in a large incident, so a pattern is only tried where its plain text has been seen.
import glob

// A pattern, and where its plain text is. Any line that it matches has that text.
type Pattern { text: Str, from: Size, to: Size }
  claim @from <= @to <= @text.size and every i in @from..@to { is_plain(@text[i]) }

spec fn is_plain(byte: u8) -> Bool { byte != '*' and byte != '?' and byte != '\\' }

// Chooses the longest word, since that's likely to be in the fewest lines.
fn Pattern.new(text: Str) -> Pattern {
  claim result.text == text

  var longest = Pattern { text, from: 0, to: 0 }, from = 0
  for at, byte in text.bytes {
    if byte is '*' | '?' | '\\' | ' ' {
      from = at + 1
    } else if at + 1 - from > longest.to - longest.from {
      longest = Pattern { text, from, to: at + 1 }
    }
  }

  longest
}

inline fn Pattern.plain(self) -> [u8] { @text.bytes[@from..@to] }
inline fn Pattern.matches(self, line: [u8]) -> Bool { glob.matches_wildcard(@text, line) }

const slots = 1_024

inline fn slot_of(first: u8, second: u8) -> Size { (Int(first) * 37 + Int(second)) % slots }

// The other fields hold positions in `patterns`.
pub type Matcher {
  patterns: List<Pattern>,
  by_start: List<List<Size>>,  // by the slot of their plain text's first two bytes
  short: List<Size>,           // those whose plain text is shorter than that
  counting: List<Size>,        // those that have a `?`
}
  claim @by_start.size == slots
  claim every at, pattern in @patterns { is_filed(at, pattern, @by_start, @short, @counting) }

spec fn is_filed(
  at: Int,
  pattern: Pattern,
  by_start: [List<Size>],
  short: [Size],
  counting: [Size],
) -> Bool {
  plain = pattern.text.bytes[pattern.from..pattern.to]
  (if plain.size < 2 { short.has(at) } else { by_start[slot_of(plain[0], plain[1])].has(at) })
    and (counting.has(at) or not pattern.text.has('?'))
}

// The spaces around a pattern don't count.
pub spec fn Matcher.is_for(self, texts: [Text]) -> Bool {
  @patterns.size == texts.size and every at, text in texts { @patterns[at].text == text.trim() }
}

pub fn Matcher.new(texts: [Text]) -> Matcher {
  claim result.is_for(texts)

  patterns = texts.map(text => Pattern(text.trim()))
  var by_start = List.filled(slots, List<Size>()), short = List<Size>(), counting = List<Size>()
  for at, pattern in patterns {
    plain = pattern.plain()
    if plain.size < 2 { short.push(at) } else { by_start[slot_of(plain[0], plain[1])].push(at) }
    if pattern.text.has('?') { counting.push(at) }
  }

  Matcher { patterns, by_start, short, counting }
}

pub fn Matcher.matches(self, line: [u8]) -> Bool {
  claim result == any pattern in @patterns { glob.matches_wildcard(pattern.text, line) }

  prove every pattern in @patterns {
    if glob.matches_bytewise(pattern.text.bytes, line) { line.contains(pattern.plain()) }
  } by {
    a_match_has_the_plain_text(pattern.text.bytes, line, pattern.from, pattern.to)
  }

  // The library only says what `?` does in ASCII, so any other line is left to it.
  if not @counting.is_empty() and not line.is_ascii() {
    if @counting.any(at => @patterns[at].matches(line)) { return true }
  }

  @short.any(at => line.contains(@patterns[at].plain()) and @patterns[at].matches(line))
    or @seen_in(line).any(at => @patterns[at].matches(line))
}

// The patterns whose plain text is in the line, each once, apart from the short ones.
fn Matcher.seen_in(self, line: [u8]) -> List<Size> {
  claim every at, pattern in @patterns {
    if pattern.to - pattern.from >= 2 and line.contains(pattern.plain()) { result.has(at) }
  }

  var seen = List<Size>()
  for start in 0..max(line.size - 1, 0) {
    invariant every at, pattern in @patterns {
      every earlier in 0..start {
        if pattern.to - pattern.from >= 2 and appears_at(line, pattern.plain(), earlier) {
          seen.has(at)
        }
      }
    }

    filed = @by_start[slot_of(line[start], line[start + 1])]
    for done, at in filed {
      invariant every tried in filed[..done] {
        if @patterns.get(tried) is some(pattern) and appears_at(line, pattern.plain(), start) {
          seen.has(tried)
        }
      }

      if line[start..].starts_with(@patterns[at].plain()) { _ = seen.push_unique(at) }
    }
  }

  seen
}

proof fn a_match_has_the_plain_text(pattern: [u8], line: [u8], from: Int, to: Int) {
  require 0 <= from <= to <= pattern.size, every i in from..to { is_plain(pattern[i]) }
  claim if glob.matches_bytewise(pattern, line) { line.contains(pattern[from..to]) }
  decreases pattern.size + line.size

  if from == 0 {
    a_match_has_the_plain_start(pattern, line, to)
  } else {
    a_match_has_the_plain_text(pattern[1..], line, from - 1, to - 1)
    if line.size > 0 {
      a_match_has_the_plain_text(pattern, line[1..], from, to)
      a_match_has_the_plain_text(pattern[1..], line[1..], from - 1, to - 1)
      if from > 1 {
        a_match_has_the_plain_text(pattern[2..], line[1..], from - 2, to - 2)
      }
    }
  }
}

proof fn a_match_has_the_plain_start(pattern: [u8], text: [u8], plain: Int) {
  require 0 <= plain <= pattern.size, every i in 0..plain { is_plain(pattern[i]) }
  claim if glob.matches_bytewise(pattern, text) { text.starts_with(pattern[..plain]) }

  if plain > 0 and text.size > 0 {
    a_match_has_the_plain_start(pattern[1..], text[1..], plain - 1)
  }
}
