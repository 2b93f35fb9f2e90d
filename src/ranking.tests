import random
import ./sketches { sketch }

// As in "failing 0a 2-", for content a at path 0 and nothing at path 2.
fn describe(explanation: Explanation) -> Text {
  clues = explanation.clues.map(clue => match clue.variant {
    :missing => "{clue.file}-"
    :content(fingerprint) => "{clue.file}{Char(fingerprint[0])}"
  })

  "{explanation.points_to.name} {clues.join(" ")}"
}

fn singles(rows: [Text]) -> List<Text> { best_singles(sketch(rows), 1_000).map(describe) }

// The variant that no server contradicts comes first, and a file that's the same everywhere is left
// out.
expect singles(["F aaa", "F aaa", "H aab", "H abb"]) == ["failing 2a", "failing 1a"]

// The failing servers may each be broken in their own way.
expect singles(["F b", "F c", "F -", "H a", "H a"])[0] == "healthy 0a"

// It takes a server on each side, and what an unfinished upload lacks is no evidence.
expect singles(each([], ["F a", "F b"], ["F a", "U b"], ["f -", "H a"], ["F a", "h -", "H a"]))
  .is_empty()

expect singles(["F -", "H a"]) == ["failing 0-"]

// More evidence ranks higher.
expect singles(["F aa", "f -a", "H bb"]) == ["failing 1a", "failing 0a"]

fn pairs(rows: [Text]) -> List<Text> { best_pairs(sketch(rows), 1_000).best.map(describe) }

// Two variants may only be harmful together, even if neither says anything alone.
expect pairs(["F aa", "H ab", "H ba", "H bb"]) == ["failing 0a 1a"]
expect pairs(["F aa", "F bb", "H ab", "H ba"]).has("failing 0a 1a")

// If there are two separate causes, it's the healthy servers that have a pair in common.
expect pairs(["F ab", "F ba", "H aa"]) == ["healthy 0a 1a"]

// A good single isn't padded with a bystander, or with a file that its opponent hasn't sent yet.
expect pairs(["F aa", "H ba", "H bb"]).is_empty()
expect pairs(["F aa", "F aa", "F ba", "h a-", "H ba", "H bb"]).is_empty()

test "a search that's cut short says so" {
  expect not best_pairs(sketch(["F aa", "H ab", "H ba"]), 1, max_tries: 0).is_complete
}

// ## A model, which tries every explanation on every pairing of the sketch's rows

// A path's position and a letter.
type Mark = (Int, u8)

// Whether the server has all of these, or none if that's unknown.
fn model_has(row: Str, marks: [Mark]) -> Bool? {
  known = marks.filter(((file, _)) => row[0] is 'A'..='Z' or row[2 + file] != '-')
  if known.any(((file, letter)) => row[2 + file] != letter) { return false }
  if known.size == marks.size { true } else { none }
}

fn rows_labeled(rows: [Text], label: u8) -> List<Text> {
  rows.filter(row => row[0].lower_ascii() == label)
}

// Positive if the marks point to failing.
fn model_lean(rows: [Text], marks: [Mark]) -> Int {
  healthy = rows_labeled(rows, 'h').map(row => model_has(row, marks))
  rows_labeled(rows, 'f').sum(row => match model_has(row, marks) {
    some(true) => healthy.count(has => has == false)
    some(false) => -healthy.count(has => has == true)
    none => 0
  })
}

fn model_marks(rows: [Text]) -> List<Mark> {
  var marks = Set<Mark>()
  for row in rows_labeled(rows, 'f') + rows_labeled(rows, 'h') {
    for file, letter in row.bytes[2..] {
      if model_has(row, [(file, letter)]) == true { marks.add((file, letter)) }
    }
  }

  marks.keys().sorted()
}

fn model_name(lean: Int, marks: [Mark]) -> Text {
  side = if lean > 0 { "failing" } else { "healthy" }
  "{side} {marks.map(((file, letter)) => "{file}{Char(letter)}").join(" ")}"
}

fn model_singles(rows: [Text]) -> Map<Text, Int> {
  marks = model_marks(rows)
  var scores = Map<Text, Int>()
  for mark in marks {
    lean = model_lean(rows, [mark])
    if lean > 0 or (lean < 0 and marks.count(other => other.0 == mark.0) > 2) {
      scores[model_name(lean, [mark])] = lean.abs()
    }
  }

  scores
}

fn model_pairs(rows: [Text]) -> Map<Text, Int> {
  marks = model_marks(rows)
  var scores = Map<Text, Int>()
  for at, a in marks {
    for b in marks[at + 1..] {
      lean = model_lean(rows, [a, b])
      opposite = rows_labeled(rows, if lean > 0 { 'h' } else { 'f' })
      needs_both = [(a, b), (b, a)].all(((half, rest)) => {
        lean.abs() > model_lean(rows, [half]).abs()
          and opposite.any(
            row => model_has(row, [half]) == true and model_has(row, [rest]) == false
          )
      })

      if needs_both { scores[model_name(lean, [a, b])] = lean.abs() }
    }
  }

  scores
}

fn expect_best(found: [Explanation], scores: Map<Text, Int>, wanted: Size) {
  names = found.map(describe)
  expect Set.of(names).size == names.size
  expect names.all(name => scores.has(name))
  expect names.filter_map(name => scores.get(name))
    == scores.values().sorted().reversed().first_items(wanted)
}

// Most are small, so that there are ties. Some have more servers than fit in a word of a BitSet.
fn random_sketch(seed: u64) -> List<Text> {
  var rng = random.new(seed), rows = List<Text>()
  servers = if rng.below(10) == 0 { 70 } else { rng.below(12) }
  (paths, letters) = (1 + rng.below(7), 2 + rng.below(4))
  for _ in 0..servers {
    var row = "{Char("FFFHHHfhUu"[rng.below(10)])} "
    for _ in 0..paths { row.push_char(Char("ab-ac"[rng.below(letters)])) }
    rows.push(row)
  }

  rows
}

test "the best singles are the model's" (seed: u64) {
  (rows, wanted) = (random_sketch(seed), each(1, 3, 1_000))
  expect_best(best_singles(sketch(rows), wanted), model_singles(rows), wanted)
}

test "the best pairs are the model's, in the same order however many are wanted" (seed: u64) {
  (rows, wanted) = (random_sketch(seed), each(1, 3, 1_000))
  found = best_pairs(sketch(rows), wanted)
  expect found.is_complete
  expect_best(found.best, model_pairs(rows), wanted)
  expect found.best.map(describe) == pairs(rows).first_items(wanted)
}
