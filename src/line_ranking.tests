import ./line_sketches { Stored, random_incident, stored }
import ./plain_lines { PlainEntry }
import ./sketches { sketch }

fn spelled_out(entry: Ranked, from: Stored) -> PlainEntry {
  path = from.fleet.files[entry.file].path
  batch = batches_of(from.fleet, from.rules, [entry.file])[0]
  own = batch.read_lines(from.fleet, from.rules, from)
    .filter((_, holders) => holders.list().map(at => batch.digests[at]) == entry.having)
    .keys()
    .map(line => line.utf8_lossy())
  PlainEntry { path, points_to: entry.points_to, separation: entry.separation, lines: own.sorted() }
}

test "the best entries are the model's, in its order" (seed: u64) {
  (incident, wanted) = (random_incident(seed), each(1, 3, 1_000))
  from = stored(incident)
  found = best_entries(from.fleet, from.rules, from, wanted)
  expect found.map(entry => spelled_out(entry, from))
    == plain_lines.entries(incident).first_items(wanted)
}

test "a path that can't separate the sides isn't read" {
  rows: List<Text> =
    each(["F a", "H a", "h -", "U b"], ["F a", "F b"], ["F a", "F b", "H b", "H a"])
  unreadable = Stored { fleet: sketch(rows), rules: [], contents: Map() }
  expect best_entries(unreadable.fleet, [], unreadable, 10).is_empty()
}
