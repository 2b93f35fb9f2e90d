import ./line_sketches { random_incident, uploads_of }
import ./plain_lines
import ./sketches { address }

test "each page is the model's" (seed: u64) {
  (offset, limit) = each((0, 100), (0, 1), (2, 3), (1_000, 1))
  (incident, context) = (random_incident(seed), each(0, 1, 3, 10))
  uploads = uploads_of(incident)
  said = line_report(uploads, offset, limit, context, address)
  all = plain_lines.shown_entries(incident, context, address)
  expect said.explanations == all[min(offset, all.size)..].first_items(limit)
  expect said.has_more == (all.size > offset + limit)
}

test "context changes nothing else on a page" (seed: u64, context: Context) {
  (offset, limit) = each((0, 100), (2, 3))
  uploads = uploads_of(random_incident(seed))
  var said = line_report(uploads, offset, limit, context, address)
  for edit entry in said.explanations {
    for edit line in entry.lines { line = ShownLine { ..line, before: none, after: none } }
  }

  expect said == line_report(uploads, offset, limit, 0, address)
}
