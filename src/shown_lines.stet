// Chooses which of an entry's lines are shown, cuts those that are long, and adds the lines around
// them.
import json { Json }
import ./lines { HoldersByLine, lines_of }
import ./neighbors { Context, Numbered }
import ./positions { Positions }

const max_shown_lines = 20
const max_shown_chars = 500

// The lists are left out unless context was asked for.
pub data ShownLine is Json {
  text: Text,
  is_cut: Bool,
  number: Size,
  before: List<Neighbor>? = none,
  after: List<Neighbor>? = none,
}

pub data Neighbor is Json { text: Text, is_cut: Bool, number: Size }

// ## What should be shown

pub spec fn shows(text: Str, is_cut: Bool, line: [u8]) -> Bool {
  line.size <= Size.max_items() and text == text_of(line).0 and is_cut == text_of(line).1
}

// Whether it shows the content's line at its number, and that line has these holders.
pub spec fn is_from(
  shown: ShownLine,
  content: [u8],
  by_line: HoldersByLine,
  holders: Positions,
) -> Bool {
  lines_of(content).get(shown.number - 1) is some(line)
    and shows(shown.text, shown.is_cut, line)
    and by_line.get(line) is some(found)
    and found == holders
}

// Whether the line's lists have the nearest of these earlier and later lines.
pub spec fn has_neighbors(
  shown: ShownLine,
  content: [u8],
  context: Context,
  earlier: [Int],
  later: [Int],
) -> Bool {
  if context == 0 { return shown.before is none and shown.after is none }
  shown.before is some(before)
    and shown.after is some(after)
    and are_neighbors(before, content, earlier.last_items(context))
    and are_neighbors(after, content, later.first_items(context))
}

spec fn are_neighbors(side: [Neighbor], content: [u8], numbers: [Int]) -> Bool {
  side.size == numbers.size and every i, near in side {
    near.number == numbers[i]
      and lines_of(content).get(near.number - 1) is some(line)
      and shows(near.text, near.is_cut, line)
  }
}

pub spec fn has_kept_neighbors(
  shown: ShownLine,
  content: [u8],
  by_line: HoldersByLine,
  context: Context,
) -> Bool {
  opaque
  earlier = neighbors.kept(content, line => not by_line.has(line), 1, shown.number)
  later = neighbors.kept(
    content,
    line => not by_line.has(line),
    shown.number + 1,
    lines_of(content).size + 1,
  )
  has_neighbors(shown, content, context, earlier, later)
}

// ## The code

// The content's first lines that have exactly these holders, each once. There are `line_count` of
// those in all, so it can stop at the last.
pub fn first_lines(
  content: [u8],
  by_line: HoldersByLine,
  holders: Positions,
  line_count: Size,
) -> List<ShownLine> {
  claim every shown in result { is_from(shown, content, by_line, holders) }
  claim every shown in result { shown.before is none and shown.after is none }

  body = lines.body_of(content) else panic("a supporter's file has the entry's lines")
  wanted = min(line_count, max_shown_lines)
  var shown = List<ShownLine>(), seen = List<[u8]>(), number = 0
  for line in body.split('\n') {
    invariant 0 <= number <= lines_of(content).size
      and _rest.remaining() == lines_of(content)[number..]

    if shown.size == wanted { break }
    number += 1
    if by_line.get(line) is some(found) and found == holders and not seen.has(line) {
      seen.push(line)
      (text, is_cut) = text_of(line)
      shown.push(ShownLine { text, is_cut, number })
    }
  }

  shown
}

// Adds each line's neighbors. A line that has no holders is an ignored one.
pub fn with_context(
  take shown: List<ShownLine>,
  content: [u8],
  by_line: HoldersByLine,
  context: Context,
) -> List<ShownLine> {
  // The lines themselves are left as they were.
  claim result.size == (old shown).size and every at, own in old shown {
    result[at].text == own.text
      and result[at].is_cut == own.is_cut
      and result[at].number == own.number
  }

  claim if every own in old shown { own.before is none and own.after is none } {
    every own in result { has_kept_neighbors(own, content, by_line, context) }
  }

  if context == 0 { return shown }
  found =
    neighbors.around(content, line => not by_line.has(line), shown.map(own => own.number), context)
  List.filled_by(shown.size, at => ShownLine {
    ..shown[at],
    before: found[at].before.map(neighbor),
    after: found[at].after.map(neighbor),
  })
}

fn neighbor(near: Numbered) -> Neighbor {
  (text, is_cut) = text_of(near.line)
  Neighbor { text, is_cut, number: near.number }
}

// What's shown of a line, and whether there was more.
fn text_of(line: [u8]) -> (Text, Bool) {
  // A character is at most four bytes, so this is enough to tell whether there's more.
  start = line.first_items(4 * (max_shown_chars + 1)).utf8_lossy()
  text = start.first_chars(max_shown_chars)
  (text, text.size < start.size)
}
