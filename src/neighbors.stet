// Finds the lines around some of a file's lines.
import ./lines { lines_of }

// How many lines to show on each side.
pub type Context = Int where 0 <= it <= 10

// `number` counts from 1, and includes ignored lines.
pub data Numbered { number: Size, line: [u8] }
pub data Around { before: List<Numbered>, after: List<Numbered> }

// ## What should be found

// The numbers in `from..to` of the lines that aren't ignored.
pub spec fn kept(content: [u8], is_ignored: fn([u8]) -> Bool, from: Int, to: Int) -> [Int] {
  range_list(from, to).filter(number => {
    lines_of(content).get(number - 1) is some(line) and not is_ignored(line)
  })
}

pub spec fn are_lines_at(side: [Numbered], content: [u8], numbers: [Int]) -> Bool {
  side.size == numbers.size and every i, near in side {
    near.number == numbers[i] and lines_of(content).get(near.number - 1) == near.line
  }
}

// Whether these are the nearest lines to `number`, among the content's first `size`.
pub spec fn Around.is_nearest(
  self,
  content: [u8],
  is_ignored: fn([u8]) -> Bool,
  number: Int,
  context: Context,
  size: Int,
) -> Bool {
  are_lines_at(@before, content, kept(content, is_ignored, 1, number).last_items(context))
    and are_lines_at(
      @after,
      content,
      kept(content, is_ignored, number + 1, size + 1).first_items(context),
    )
}

// ## The code

// The nearest lines on each side of each of these numbers, which have to be rising. An ignored line
// is passed over.
//
// A file may have tens of millions of lines, so this reads it once and keeps only those it needs.
pub fn around(
  content: [u8],
  is_ignored: fn([u8]) -> Bool,
  numbers: [Size],
  context: Context,
) -> List<Around> {
  claim result.size <= numbers.size and every i, near in result {
    near.is_nearest(content, is_ignored, numbers[i], context, lines_of(content).size)
  }

  body = lines.body_of(content) else return []
  var found = List<Around>(), recent = List<Numbered>(), number = 0
  for line in body.split('\n') {
    invariant 0 <= number <= lines_of(content).size
      and _rest.remaining() == lines_of(content)[number..]
    invariant are_lines_at(
      recent,
      content,
      kept(content, is_ignored, 1, number + 1).last_items(context),
    )
    invariant found.size <= numbers.size and every i, near in found {
      1 <= numbers[i] <= number
        and near.is_nearest(content, is_ignored, numbers[i], context, number)
    }

    if found.size == numbers.size and found.all(near => near.after.size == context) { break }
    number += 1
    prove every from in 1..=number {
      kept(content, is_ignored, from, number + 1)
        == kept(content, is_ignored, from, number)
          + if not is_ignored(line) { [number] } else { [] }
    }

    if is_ignored(line) { continue }

    here = Numbered { number, line }
    add_after(edit found, here, context)
    if numbers.get(found.size) == number { found.push(Around { before: recent, after: [] }) }
    recent.push(here)
    if recent.size > context { _ = recent.remove(0) }
  }

  prove every i, near in found {
    near.is_nearest(content, is_ignored, numbers[i], context, lines_of(content).size)
  } by {
    kept_joins(content, is_ignored, numbers[i] + 1, number + 1, lines_of(content).size + 1)
  }

  found
}

fn add_after(edit found: List<Around>, next: Numbered, context: Context) {
  from next

  claim found.size == (old found).size and every i, was in old found {
    found[i].before == was.before
      and found[i].after == if was.after.size < context { was.after + [next] } else { was.after }
  }

  for edit near in found {
    if near.after.size < context { near.after.push(next) }
  }
}

proof fn kept_joins(content: [u8], is_ignored: fn([u8]) -> Bool, from: Int, middle: Int, to: Int) {
  require from <= middle <= to
  claim kept(content, is_ignored, from, to)
    == kept(content, is_ignored, from, middle) + kept(content, is_ignored, middle, to)
  decreases to - middle

  if middle < to { kept_joins(content, is_ignored, from, middle, to - 1) }
}
