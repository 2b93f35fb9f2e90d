import random

test "a line is cut after 500 characters, however many bytes they take" {
  char = each("a", "é", "€", "🐛")
  text = char.repeat(500)
  expect text_of(text) == (text, false)
  expect text_of(text + each("a", "🐛", "🐛🐛")) == (text, true)
}

test "a line that isn't UTF-8 is shown as if all of it had been decoded" (seed: u64) {
  var rng = random.new(seed)
  pieces: List<List<u8>> = [[0xe9], [0xf0, 0x9f, 0x90], [0x9b], [0xf0, 0x9f, 0x90, 0x9b]]
  line = List
    .filled_by(495 + rng.below(12), _ => pieces[min(rng.below(200), 3)])
    .flat_map(piece => piece)
  chars = line.utf8_lossy().char_list()
  (text, is_cut) = text_of(line)
  expect text.char_list() == chars.first_items(500) and is_cut == (chars.size > 500)
}
