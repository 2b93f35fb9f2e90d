import ./ignoring { Rule }
import ./line_sketches { unreadable_uploads }

test "paths are read together only if they have the same contents and patterns" {
  uploads = unreadable_uploads(["F abaac", "H baabb", "U cdaaa"], [Rule { path: "p3", line: "a" }])
  found = batches_of(uploads, [0, 1, 2, 3, 4])
  expect found.map(batch => batch.files) == [[0, 1], [3], [2], [4]]
  expect found[0].digests == [['a'; 32], ['b'; 32]]
}
