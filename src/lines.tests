// A digest's first byte is its content's position.
data Listed { texts: List<Text> }

Listed is Contents {
  spec fn stored(self, digest: Digest) -> [u8] { (@texts.get(digest[0]) else "").bytes }
  fn content(self, digest: Digest) -> List<u8> { @texts[digest[0]].bytes }
}

fn holders_in(contents: [Text], patterns: [Text] = []) -> HoldersByLine {
  digests = List.filled_by(contents.size, at => [u8(at); 32])
  holders_by_line(digests, patterns, Listed { texts: contents })
}

fn lines_in(content: Str, patterns: [Text] = []) -> List<Text> {
  holders_in([content], patterns).keys().map(line => line.utf8_lossy())
}

expect lines_in(each("a\nb\n", "a\nb", "a\nb\na\n")) == ["a", "b"]
expect lines_in("a\r\n a\na\rb\n") == ["a\r", " a", "a\rb"]

// A blank line counts, but what follows the last line feed isn't one.
expect lines_in("\n") == [""]
expect lines_in(each("a\n\n", "a\n\n\n")) == ["a", ""]
expect lines_in(each("", "a\n\0", "\0\na\n")).is_empty()

// The spaces around a line don't hide it from a rule.
expect lines_in("id = 1\n\tid = 2\r\n \npool = 5", ["id = ?", ""]) == ["pool = 5"]

test "a line's holders are each listed once" {
  by_line = holders_in(["a\nb\na\n", "b\nb", "", "c\na"])
  expect ["a", "b", "c"].map(line => by_line[line].list()) == [[0, 3], [0, 1], [3]]
}

test "lines with the same holders are one block, and the least line decides its place" {
  expect blocks(holders_in(["z\nboth\nA\n", "é\nboth\nc\n"])).map(block => block.list())
    == [[0], [0, 1], [1]]
}
