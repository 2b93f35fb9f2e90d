// A model of the ranking, which tries every explanation on every pairing of a sketch's rows.

// A path's position and a letter.
pub type Mark = (Int, u8)

// Whether the server has all of these, or none if that's unknown.
pub fn has_marks(row: Str, marks: [Mark]) -> Bool? {
  known = marks.filter(((file, _)) => row[0] is 'A'..='Z' or row[2 + file] != '-')
  if known.any(((file, letter)) => row[2 + file] != letter) { return false }
  if known.size == marks.size { true } else { none }
}

fn rows_labeled(rows: [Text], label: u8) -> List<Text> {
  rows.filter(row => row[0].lower_ascii() == label)
}

// Positive if the marks point to failing.
fn lean_of(rows: [Text], marks: [Mark]) -> Int {
  healthy = rows_labeled(rows, 'h').map(row => has_marks(row, marks))
  rows_labeled(rows, 'f').sum(row => match has_marks(row, marks) {
    some(true) => healthy.count(has => has == false)
    some(false) => -healthy.count(has => has == true)
    none => 0
  })
}

fn marks_in(rows: [Text]) -> List<Mark> {
  var marks = Set<Mark>()
  for row in rows_labeled(rows, 'f') + rows_labeled(rows, 'h') {
    for file, letter in row.bytes[2..] {
      if has_marks(row, [(file, letter)]) == true { marks.add((file, letter)) }
    }
  }

  marks.keys().sorted()
}

pub fn name_of(lean: Int, marks: [Mark]) -> Text {
  side = if lean > 0 { "failing" } else { "healthy" }
  "{side} {marks.map(((file, letter)) => "{file}{Char(letter)}").join(" ")}"
}

// This and `pairs` give the separation of each explanation that should be listed, by its name.
pub fn singles(rows: [Text]) -> Map<Text, Int> {
  marks = marks_in(rows)
  var scores = Map<Text, Int>()
  for mark in marks {
    lean = lean_of(rows, [mark])
    if lean > 0 or (lean < 0 and marks.count(other => other.0 == mark.0) > 2) {
      scores[name_of(lean, [mark])] = lean.abs()
    }
  }

  scores
}

pub fn pairs(rows: [Text]) -> Map<Text, Int> {
  marks = marks_in(rows)
  var scores = Map<Text, Int>()
  for at, a in marks {
    for b in marks[at + 1..] {
      lean = lean_of(rows, [a, b])
      opposite = rows_labeled(rows, if lean > 0 { 'h' } else { 'f' })
      needs_both = [(a, b), (b, a)].all(((half, rest)) => {
        lean.abs() > lean_of(rows, [half]).abs()
          and opposite.any(
            row => has_marks(row, [half]) == true and has_marks(row, [rest]) == false
          )
      })

      if needs_both { scores[name_of(lean, [a, b])] = lean.abs() }
    }
  }

  scores
}
