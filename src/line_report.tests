import random
import ./line_sketches { random_incident, uploads_of }
import ./plain_lines
import ./sketches { address }

test "each page is the model's" (seed: u64) {
  (offset, limit) = each((0, 100), (0, 1), (2, 3), (1_000, 1))
  (incident, context) = (random_incident(seed), each(0, 1, 3, 10))
  uploads = uploads_of(incident)
  said = line_report(uploads, offset, limit, context, address)
  all = plain_lines.shown_entries(incident, context, address)
  expect said.explanations == all[min(offset, all.size)..].first_items(limit)
  expect said.has_more == (all.size > offset + limit)
}

test "context changes nothing else on a page" (seed: u64, context: Context) {
  (offset, limit) = each((0, 100), (2, 3))
  uploads = uploads_of(random_incident(seed))
  var said = line_report(uploads, offset, limit, context, address)
  for edit entry in said.explanations {
    for edit line in entry.lines { line = ShownLine { ..line, before: none, after: none } }
  }

  expect said == line_report(uploads, offset, limit, 0, address)
}

test "a line is cut after 500 characters, however many bytes they take" {
  char = each("a", "é", "€", "🐛")
  text = char.repeat(500)
  expect text_of(text) == (text, false)
  expect text_of(text + each("a", "🐛", "🐛🐛")) == (text, true)
}

test "a line that isn't UTF-8 is shown as if all of it had been decoded" (seed: u64) {
  var rng = random.new(seed)
  pieces: List<List<u8>> = [[0xe9], [0xf0, 0x9f, 0x90], [0x9b], [0xf0, 0x9f, 0x90, 0x9b]]
  line = List
    .filled_by(495 + rng.below(12), _ => pieces[min(rng.below(200), 3)])
    .flat_map(piece => piece)
  chars = line.utf8_lossy().char_list()
  (text, is_cut) = text_of(line)
  expect text.char_list() == chars.first_items(500) and is_cut == (chars.size > 500)
}
