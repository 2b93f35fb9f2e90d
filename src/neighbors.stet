// Finds the lines around some of a file's lines.
import ./lines { Holders }

// How many lines to show on each side.
pub type Context = Int where 0 <= it <= 10

// `number` counts from 1, and includes ignored lines.
pub data Numbered { number: Size, line: [u8] }
pub data Around { before: List<Numbered>, after: List<Numbered> }

// The nearest lines on each side of each of these numbers, which have to be rising. A line that
// isn't in `by_line` is an ignored one, and is passed over.
//
// A file may have tens of millions of lines, so this reads it once and keeps only those it needs.
pub fn around(content: [u8], by_line: Holders, numbers: [Size], context: Context) -> List<Around> {
  body = lines.body_of(content) else return []
  var found = List<Around>(), recent = List<Numbered>(), number = 0
  for line in body.split('\n') {
    if found.size == numbers.size and found.all(near => near.after.size == context) { break }
    number += 1
    if not by_line.has(line) { continue }

    here = Numbered { number, line }
    for edit near in found {
      if near.after.size < context { near.after.push(here) }
    }

    if numbers.get(found.size) == number { found.push(Around { before: recent, after: [] }) }
    recent.push(here)
    if recent.size > context { _ = recent.remove(0) }
  }

  found
}
