import ./sketches { address, random_sketch, sketch }

// `finding` panics if they differ.
test "the ranking's counts are the same as the evidence's" (seed: u64) {
  found = report(sketch(random_sketch(seed)), 0, 100, address)
  for page in [found.singles, found.pairs] {
    expect page.explanations.is_sorted_by(said => -said.score)
    expect page.explanations.all(said => 0.0 < said.score <= 1.0)
  }
}
