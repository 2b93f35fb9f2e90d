import ./plain_ranking
import ./sketches { random_sketch, sketch }

// As in "failing 0a 2-", for content a at path 0 and nothing at path 2.
fn describe(scored: Scored) -> Text {
  explanation = scored.explanation
  clues = explanation.clues.map(clue => match clue.variant {
    :missing => "{clue.file}-"
    :content(fingerprint) => "{clue.file}{Char(fingerprint[0])}"
  })

  "{explanation.points_to.name} {clues.join(" ")}"
}

fn singles(rows: [Text]) -> List<Text> { best_singles(sketch(rows), 1_000).map(describe) }

// The variant that no server contradicts comes first, and a file that's the same everywhere is left
// out.
expect singles(["F aaa", "F aaa", "H aab", "H abb"]) == ["failing 2a", "failing 1a"]

// The failing servers may each be broken in their own way.
expect singles(["F b", "F c", "F -", "H a", "H a"])[0] == "healthy 0a"

// It takes a server on each side, and what an unfinished upload lacks is no evidence.
expect singles(each([], ["F a", "F b"], ["F a", "U b"], ["f -", "H a"], ["F a", "h -", "H a"]))
  .is_empty()

expect singles(["F -", "H a"]) == ["failing 0-"]

// More evidence ranks higher.
expect singles(["F aa", "f -a", "H bb"]) == ["failing 1a", "failing 0a"]

fn pairs(rows: [Text]) -> List<Text> { best_pairs(sketch(rows), 1_000).best.map(describe) }

// Two variants may only be harmful together, even if neither says anything alone.
expect pairs(["F aa", "H ab", "H ba", "H bb"]) == ["failing 0a 1a"]
expect pairs(["F aa", "F bb", "H ab", "H ba"]).has("failing 0a 1a")

// If there are two separate causes, it's the healthy servers that have a pair in common.
expect pairs(["F ab", "F ba", "H aa"]) == ["healthy 0a 1a"]

// A good single isn't padded with a bystander, or with a file that its opponent hasn't sent yet.
expect pairs(["F aa", "H ba", "H bb"]).is_empty()
expect pairs(["F aa", "F aa", "F ba", "h a-", "H ba", "H bb"]).is_empty()

test "a search that's cut short says so" {
  expect not best_pairs(sketch(["F aa", "H ab", "H ba"]), 1, max_tries: 0).is_complete
}

fn expect_best(found: [Scored], scores: Map<Text, Int>, wanted: Size) {
  names = found.map(describe)
  expect Set.of(names).size == names.size
  expect found.all(scored => scores.get(describe(scored)) == scored.separation)
  expect names.filter_map(name => scores.get(name))
    == scores.values().sorted().reversed().first_items(wanted)
}

test "the best singles are the model's" (seed: u64) {
  (rows, wanted) = (random_sketch(seed), each(1, 3, 1_000))
  expect_best(best_singles(sketch(rows), wanted), plain_ranking.singles(rows), wanted)
}

test "the best pairs are the model's, in the same order however many are wanted" (seed: u64) {
  (rows, wanted) = (random_sketch(seed), each(1, 3, 1_000))
  found = best_pairs(sketch(rows), wanted)
  expect found.is_complete
  expect_best(found.best, plain_ranking.pairs(rows), wanted)
  expect found.best.map(describe) == pairs(rows).first_items(wanted)
}
