// An incident may have 2,000 servers, each with its own content.
type Position = Int where 0 <= it < 2_000

fn packed(rising: [Position]) -> Positions {
  var positions = Positions()
  for at in rising { positions.add(at) }
  positions
}

test "positions come back once each, and repeats make no difference" (drawn: List<Position>) {
  distinct = Set.of(drawn).keys().sorted()
  expect packed(drawn.sorted()).list() == distinct
  expect packed(drawn.sorted()) == packed(distinct)
}

test "all 2,000 take 250 chunks" {
  expect packed(List.filled_by(2_000, at => at)).chunks.size == 250
}
