import ./tar_writer { entry, tar }

test "files read back as they were written" (contents: List<List<u8>>) {
  written = tar(contents.map(content => entry('0', "a", content)))
  entries = read(written)
  expect entries.size == contents.size
  for at, found in entries { expect found.item is :file(body) and body == contents[at] }
}

test "a long path is read in each format, and only applies to its own entry" {
  written = tar([
    each(
      entry('0', "b", prefix: "a"),
      entry('L', "@LongLink", "a/b") + entry('0', "cut"),
      entry('x', "pax", "12 path=a/b\n") + entry('0', "cut"),
    ),
    entry('0', "next"),
  ])

  expect read(written).map(found => found.path.utf8_lossy()) == ["a/b", "next"]
}

test "a long path outlasts a pax header that only gives a time" {
  written = tar(["a/b", "a/c"].map(path => {
    entry('L', "@LongLink", path) + entry('x', "pax", "13 mtime=1.5\n") + entry('0', "cut")
  }))

  expect read(written).map(found => found.path.utf8_lossy()) == ["a/b", "a/c"]
}

// Otherwise two links that differ after their first 100 bytes would be one variant.
test "a link's long target is read in each format" {
  extension = each(entry('K', "@LongLink", "a/b"), entry('x', "pax", "16 linkpath=a/b\n"))
  entries = read(tar([extension, entry('2', "first", link: "cut"), entry('2', "next", link: "c")]))
  expect entries.size == 2
  for at, target in ["a/b", "c"] {
    expect entries[at].item is :symbolic_link(found) and found == target.bytes
  }
}

test "a pax size takes the place of the header's" {
  entries = read(tar([entry('x', "pax", "10 size=2\n"), entry('0', "a", "123")]))
  expect entries.size == 1 and entries[0].item is :file(body) and body == "12".bytes
}

test "an archive that's cut short anywhere is refused" {
  written = tar([entry('0', "a", "1"), entry('0', "b", "2".repeat(512))])
  for size in 0..written.size { expect read(written[..size]) fails :cut_short }
}

test "an archive that names a file and then ends is refused" {
  extension = each(entry('L', "@LongLink", "a/b"), entry('x', "pax", "12 path=a/b\n"))
  expect read(tar([entry('0', "a"), extension])) fails :cut_short
}

test "what can't be read in full is refused" {
  one = tar([entry('0', "a")])
  expect read(one + one) fails :not_tar
  expect read(concat(["b", one[1..]])) fails :not_tar
  expect read(tar([entry('S', "sparse")])) fails :unsupported
  expect read(tar([entry('x', "pax", "22 GNU.sparse.major=1\n")])) fails :unsupported
  expect read(tar([entry('x', "pax", each("0 ", "1 ", "99 a=b\n", "5 ab\n"))])) fails :not_tar
  expect read(tar([
    entry('x', "pax", "28 size=9223372036854775807\n"),
    entry('0', "a"),
  ])) fails :cut_short
}

test "no entries cause a panic" (parts: List<(u8, List<u8>)>, records: List<u8>) {
  written = tar(
    [each(entry('x', "pax", records), entry('5', "a/"))]
      + parts.map(((kind, body)) => entry(kind, "a", body))
  )
  _ = read(written) catch _ { return }
}
