test "an incident has at most 2,000 servers" {
  var state = example()
  for i in 2..2_000 { state.note_server(responder(), "web{i}", none) }
  expect is_over_quota(state, draft => draft.note_server(responder(), "extra", :failing))
  expect is_over_quota(state, draft => draft.upload(responder(), "extra", one_file("a", "1")))
  expect not is_over_quota(state, draft => draft.note_server(responder(), "open", :failing))
  expect not is_over_quota(state, draft => draft.upload(elsewhere(), "extra", one_file("a", "1")))
}
