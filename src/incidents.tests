// routes/incidents.tests fills the quota of incidents.

fn member(name: Str) -> Member { Member { id: name, name, role: 0 } }

test "an incident has at most 1,000 responders" {
  var state = example()
  (by, by_other) = (Commander { incident: "outage" }, Commander { incident: "outage2" })
  for i in 2..1_000 { state.add_responder(by, member("{i}")) }
  expect is_over_quota(state, draft => draft.add_responder(by, member("cy")))
  expect not is_over_quota(state, draft => draft.add_responder(by, member("bo")))
  expect not is_over_quota(state, draft => draft.add_responder(by_other, member("cy")))
}
