import ./line_sketches { Stored, random_incident, unreadable_uploads, uploads_of }
import ./plain_lines { PlainEntry }

fn spelled_out(entry: Ranked, uploads: Uploads<Stored>) -> PlainEntry {
  path = uploads.files[entry.file].path
  batch = batches_of(uploads, [entry.file])[0]
  own = batch.read_lines(uploads)
    .filter((_, holders) => holders.list().map(at => batch.digests[at]) == entry.having)
    .keys()
    .map(line => line.utf8_lossy())
  PlainEntry { path, points_to: entry.points_to, separation: entry.separation, lines: own.sorted() }
}

test "the best entries are the model's, in its order" (seed: u64) {
  (incident, wanted) = (random_incident(seed), each(1, 3, 1_000))
  uploads = uploads_of(incident)
  found = best_entries(uploads, wanted)
  expect found.map(entry => spelled_out(entry, uploads))
    == plain_lines.entries(incident).first_items(wanted)
}

test "a path that can't separate the sides isn't read" {
  rows: List<Text> =
    each(["F a", "H a", "h -", "U b"], ["F a", "F b"], ["F a", "F b", "H b", "H a"])
  expect best_entries(unreadable_uploads(rows), 10).is_empty()
}
