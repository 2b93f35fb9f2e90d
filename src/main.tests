// Tests that find every route by themselves, including any that's added later.
import server/access_test { Customer }
import server/request_search
import server/scenarios
import ./scenes { log_in, open_incident, sign_up }

fn with_server(scene: fn()) { scenarios.run(main, scene) }

// A commander and their incident. If a test can't make a route work, send it a request here.
fn set_up_customer(name: Str) -> Customer {
  (commander, spare) = (sign_up(name), log_in(name))
  _ = open_incident(commander)
  Customer { people: [commander], leavers: [(spare, spare.new_request("POST", "/logout", ""))] }
}

test "each route keeps incidents apart" with scenarios {
  set_time_limit(5m)
  access_test.run(with_server, set_up_customer)
}

test "no sequence of requests breaks a rule" (seed: request_search.Seed) with scenarios {
  request_search.run(with_server, seed, set_up_customer)
}
