import ./sketches { address, sketch }

test "a representative is a typical supporter, and never an opponent" {
  explanation = Explanation { points_to: :failing, clues: [sketches.clue(0, 'a')] }
  fleet = sketch(["F b", "F a", "H a", "H a", "H a", "H b", "H c", "H c"])
  expect choose(fleet, explanation, :failing, address).server == "s1"
  expect choose(fleet, explanation, :healthy, address).files[0].download == "s6/p0"
}

test "a file that's missing or unknown has no download, and one that's known is preferred" {
  explanation = Explanation {
    points_to: :failing,
    clues: [sketches.clue(0, 'a'), sketches.clue(1, 'a')],
  }

  expect choose(sketch(["h b-", "h b-", "H b-"]), explanation, :healthy, address).files[1]
    == Sample { path: "p1", variant: "missing", download: none }
  expect choose(sketch(["h b-"]), explanation, :healthy, address).files[1]
    == Sample { path: "p1", variant: "unknown", download: none }
}
