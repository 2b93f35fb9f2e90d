// Ignoring lines as README.md and NOTES.md describe it, for tests to compare with. It's slow, and
// shares no code with ignoring.stet or the library that matches its wildcards.

pub fn matches(pattern: Str, text: Str) -> Bool {
  chars_match(pattern.char_list(), text.char_list())
}

fn chars_match(pattern: [Char], text: [Char]) -> Bool {
  match pattern {
    [] => text.is_empty()
    ['*', ..] => any skipped in 0..=text.size { chars_match(pattern[1..], text[skipped..]) }
    ['?', ..] => not text.is_empty() and chars_match(pattern[1..], text[1..])
    ['\\', escaped, ..] => text.first() == escaped and chars_match(pattern[2..], text[1..])
    [plain, ..] => text.first() == plain and chars_match(pattern[1..], text[1..])
  }
}

// What's left of a file once the lines that match any of the patterns are taken out.
pub fn remaining(content: Str, patterns: [Text]) -> Text {
  if content.has(0) { return content }
  lines = content.split('\n').list()
  var kept = ""
  for at, line in lines {
    if patterns.any(pattern => matches(pattern.trim(), line.trim())) { continue }
    kept.add(line)
    if at < lines.size - 1 { kept.add("\n") }
  }

  kept
}
