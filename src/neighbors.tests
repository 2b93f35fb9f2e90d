// As in "1a 2b | 4d", for each number. The lines that start with # are ignored.
fn sketch_around(content: Str, numbers: [Size], context: Context) -> List<Text> {
  around(content, line => line.starts_with("#"), numbers, context).map(near => {
    [near.before, near.after]
      .map(side => side.map(it => "{it.number}{it.line.utf8_lossy()}").join(" "))
      .join(" | ")
  })
}

expect sketch_around("a\nb\nc\nd\ne\nf\ng\n", [4], 2) == ["2b 3c | 5e 6f"]

// The lists stop at the file's ends, and what follows the last line feed isn't a line.
expect sketch_around(each("a", "a\n"), [1], 10) == [" | "]
expect sketch_around(each("a\nb\nc", "a\nb\nc\n"), [2], 10) == ["1a | 3c"]

// Blank lines and repeats count.
expect sketch_around("a\n\na\nb\na\n\n", [4], 3) == ["1a 2 3a | 5a 6"]

// Each line has its own lists, even where they overlap.
expect sketch_around("a\nb\nc\nd\ne\nf\ng\nh", [1, 2, 7], 2)
  == [" | 2b 3c", "1a | 3c 4d", "5e 6f | 8h"]

// An ignored line keeps its number, and the next nearest takes its place.
expect sketch_around("a\nb\n#\nc\n#\nd\n#\n#\ne\n#", [6], 2) == ["2b 4c | 9e"]
