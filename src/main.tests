// Tests that find every route by themselves, including any that's added later.
import json
import server/access_test { Customer }
import server/request_search
import server/scenarios { anonymous }
import server/two_worlds
import ./scenes { open_incident, put_file, sign_up, upload, with_server }

// An incident and its people. If a test can't make a route work, send it a request here.
fn set_up_customer(name: Str) -> Customer {
  (commander, responder, spare) = (sign_up(name), sign_up("{name}2"), sign_up("{name}3"))
  incident = open_incident(commander)
  _ = commander.put("{incident}/responders/{responder.name}", "")
  _ = commander.put("{incident}/responders/{spare.name}", "")
  _ = commander.put("{incident}/commander", json.object().put("name", name).finish())
  _ = responder.put("{incident}/servers/{name}-web1", `{"label":"failing"}`)
  _ = put_file(responder, incident, "{name}-web1", "app.conf", "owner = {name}")
  _ = responder.get("{incident}/servers/{name}-web1/file?path=app.conf")
  _ = upload(responder, incident, "{name}-web1", "label=failing&finish=false", [("hosts", name)])
  _ = upload(responder, incident, "{name}-web2", "label=healthy&finish=true", [("hosts", name)])
  _ = responder.get("{incident}/variants?path=app.conf")
  _ = responder.get("{incident}/lines?path=app.conf")
  _ = commander.post(
    "{incident}/ignores",
    json.object().put("path", "*").put("line", name).finish(),
  )
  Customer {
    people: [commander, responder],
    refused: [
      (responder, "PUT /incidents/:id/commander"),
      (responder, "PUT DELETE /incidents/:id/responders/*"),
      (responder, "POST DELETE /incidents/:id/ignores/*"),
    ],
    leavers: [(spare, commander.new_request("DELETE", "{incident}/responders/{spare.name}", ""))],
  }
}

test "each route keeps incidents apart" with scenarios {
  set_time_limit(5m)

  // Names are public, since a commander may call on anyone who has an account.
  access_test.run(with_server, set_up_customer, [
    :shared_input("PUT /incidents/:id/responders/:name", "name"),
  ])
}

test "no sequence of requests breaks a rule" (seed: request_search.Seed) with scenarios {
  request_search.run(with_server, seed, set_up_customer)
}

// This tries every word of its scene in each of a route's inputs, and a download has three. So the
// scene is kept small.
test "nobody else can tell that Ann has an incident" with scenarios {
  set_time_limit(5m)
  two_worlds.run(with_server, worlds => {
    (ann, bo) = (sign_up("ann"), sign_up("bo"))
    _ = open_incident(bo)
    opened = worlds.secretly(
      owner: ann,
      outsiders: [bo, anonymous()],
      () => ann.post("/incidents", `{"title":"Checkout is down"}`),
    )

    for outsider in [bo, anonymous()] {
      _ = upload(outsider, "/incidents/{opened.text_at("id")}", "a", "", [("a", "a")])
    }
  })
}

// Bo was once a responder, so he knows the incident's address. His own incident has the same names
// and contents, in case anything is shared between the two.
test "nobody else can tell which servers, files and rules Ann's incident has" with scenarios {
  set_time_limit(5m)
  two_worlds.run(with_server, worlds => {
    (ann, bo) = (sign_up("ann"), sign_up("bo"))
    (hers, his) = (open_incident(ann), open_incident(bo))
    _ = ann.put("{hers}/responders/bo", "")
    _ = ann.delete("{hers}/responders/bo")
    _ = upload(bo, his, "b", "label=healthy&finish=true", [("a", "b")])
    _ = worlds.secretly(owner: ann, outsiders: [bo, anonymous()], () => {
      _ = upload(ann, hers, "a", "label=failing&finish=true", [("a", "a"), ("b", "b")])
      ann.post("{hers}/ignores", `{"path":"a","line":"a"}`)
    })

    for outsider in [bo, anonymous()] {
      for incident in [hers, his] {
        _ = upload(outsider, incident, "a", "label=failing", [("a", "a")])
        for route in [
          "servers/a/files", "servers/a/file?path=b", "variants?path=b", "lines?path=b",
        ] {
          _ = outsider.get("{incident}/{route}")
        }
      }
    }
  })
}
