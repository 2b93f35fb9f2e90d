import ./sketches { sketch }

fn verdicts(rows: [Text], explanation: Explanation, side: Side) -> List<List<Size>> {
  Verdict.all.map(verdict => explanation.witnesses(sketch(rows), side, verdict))
}

test "only a finished upload shows that a file is missing, and an unlabeled server isn't asked" {
  rows: List<Text> = ["F -", "f -", "f a", "H -", "h -", "h a", "U -"]
  explanation = Explanation { points_to: :failing, clues: [sketches.clue(0, '-')] }
  expect verdicts(rows, explanation, :failing) == [[0], [2], [1]]
  expect verdicts(rows, explanation, :healthy) == [[5], [3], [4]]
}

test "half of a pair can rule it out, but can't confirm it" {
  clues: List<Clue> = [sketches.clue(0, 'a'), sketches.clue(1, 'b')]
  rows: List<Text> = ["f ab", "f a-", "f -x", "F a-"]
  expect verdicts(rows, Explanation { points_to: :failing, clues }, :failing) == [[0], [2, 3], [1]]
  expect verdicts(rows, Explanation { points_to: :healthy, clues }, :failing) == [[2, 3], [0], [1]]
}
