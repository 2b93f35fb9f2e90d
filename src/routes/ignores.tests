import json
import tasks
import server/scenarios
import /src/scenes { open_incident, sign_up, upload, with_server }

test "the commander's rule regroups earlier and later uploads, and leaves downloads whole"
    with scenarios {
  with_server(() => {
    (ann, bo) = (sign_up("ann"), sign_up("bo"))
    incident = open_incident(ann)
    _ = ann.put("{incident}/responders/bo", "")
    _ = upload(bo, incident, "web1", "", [("a", "host = 1\npool = 5\n"), ("b", "host = 1")])
    _ = upload(bo, incident, "web2", "", [("a", "host = 2\npool = 5\n"), ("b", "host = 2")])

    rule = `{"path":"a","line":"host = *"}`
    expect bo.post("{incident}/ignores", rule).status() == 403
    expect bo.get("{incident}/variants?path=a").int_at("variants.size") == 2

    id = ann.post("{incident}/ignores", rule).text_at("id")
    _ = upload(bo, incident, "web3", "", [("a", "host = 3\npool = 5\n")])
    expect bo.get("{incident}/ignores").text_at("ignores.0.id") == id
    expect bo.get("{incident}/variants?path=a").int_at("variants.size") == 1
    expect bo.get("{incident}/differences").json_at("paths") == `[{"path":"b","variants":2}]`
    for i in 1..=3 {
      expect bo.get("{incident}/servers/web{i}/file?path=a").body == "host = {i}\npool = 5\n"
    }

    expect bo.delete("{incident}/ignores/{id}").status() == 403
    expect ann.delete("{incident}/ignores/{id}").status() == 204
    expect bo.get("{incident}/variants?path=a").int_at("variants.size") == 3
  })
}

test "an incident has at most 200 rules, even if several are sent at once" with scenarios {
  with_server(() => {
    ann = sign_up("ann")
    (full, other) = ("{open_incident(ann)}/ignores", "{open_incident(ann)}/ignores")
    rule = `{"path":"*","line":"host = *"}`
    for _ in 0..199 { expect ann.post(full, rule).status() == 201 }
    statuses = tasks.map_index(3, _ => ann.post(full, rule).status())
    expect statuses.sorted() == [201, 409, 409]
    expect ann.post(full, rule).text_at("error") == "over_quota"
    expect ann.post(other, rule).status() == 201

    listed = ann.get(full)
    expect listed.int_at("ignores.size") == 200
    _ = ann.delete("{full}/{listed.text_at("ignores.0.id")}")
    expect ann.post(full, rule).status() == 201
  })
}

test "a rule's pattern is one line of up to 1,024 letters" with scenarios {
  with_server(() => {
    ann = sign_up("ann")
    ignores = "{open_incident(ann)}/ignores"
    for (line, status) in [("a".repeat(1_024), 201), ("a".repeat(1_025), 400), ("a\nb", 400)] {
      rule = json.object().put("path", "*").put("line", line).finish()
      expect ann.post(ignores, rule).status() == status
    }
  })
}
