import ./sketches { sketch }

test "paths are read together only if they have the same contents and patterns" {
  fleet = sketch(["F abaac", "H baabb", "U cdaaa"])
  found = batches_of(fleet, [Rule { path: "p3", line: "a" }], [0, 1, 2, 3, 4])
  expect found.map(batch => batch.files) == [[0, 1], [3], [2], [4]]
  expect found[0].digests == [['a'; 32], ['b'; 32]]
}
