import server/scenarios
import /src/scenes { open_incident, sign_up, upload, with_server }

with scenarios

test "a file that wasn't sent is unknown until the upload is finished, and then it's a variant" {
  with_server(() => {
    ann = sign_up("ann")
    incident = open_incident(ann)
    _ = upload(ann, incident, "web1", "label=healthy&finish=true", [("a", "1"), ("b", "2")])
    _ = upload(ann, incident, "web2", "finish=true", [("a", "1"), ("b", "2")])
    _ = upload(ann, incident, "web3", "label=failing", [("a", "1")])

    before = ann.get("{incident}/variants?path=b")
    expect before.int_at("variants.size") == 1
    expect before.json_at("variants.0.servers")
      == `{"failing":[],"healthy":["web1"],"unknown":["web2"]}`
    expect before.json_at("pending.failing") == `["web3"]`
    expect ann.get("{incident}/differences").json_at("paths") == "[]"

    _ = ann.post("{incident}/servers/web3/finish", "")
    after = ann.get("{incident}/variants?path=b")
    expect after.text_at("variants.1.variant") == "missing"
    expect after.json_at("variants.1.servers.failing") == `["web3"]`
    expect after.json_at("pending.failing") == "[]"
    expect ann.get("{incident}/differences").json_at("paths") == `[{"path":"b","variants":2}]`
    expect ann.get("{incident}/variants?path=c").status() == 404
  })
}

test "an empty file isn't a missing one" {
  with_server(() => {
    ann = sign_up("ann")
    incident = open_incident(ann)
    _ = upload(ann, incident, "web1", "finish=true", [("a", "")])
    _ = upload(ann, incident, "web2", "finish=true", [])
    expect ann.get("{incident}/variants?path=a").int_at("variants.size") == 2
  })
}

test "an explanation counts each side, names those against it, and follows a new label" {
  with_server(() => {
    ann = sign_up("ann")
    incident = open_incident(ann)
    expect ann.get("{incident}/explanations").json_at("singles.explanations") == "[]"
    for (server, label, pool) in [
      ("web1", "failing", "5"),
      ("web2", "healthy", "5"),
      ("web3", "healthy", "50"),
      ("web4", "healthy", "50"),
      ("web5", "unknown", "5"),
    ] {
      _ = upload(ann, incident, server, "label={label}&finish=true", [("pool", pool)])
    }

    _ = upload(ann, incident, "web6", "label=healthy", [])
    reply = ann.get("{incident}/explanations")
    best = "singles.explanations.0"
    expect reply.json_at("servers") == `{"failing":1,"healthy":4,"unknown":1}`
    expect reply.json_at("{best}.score") == "0.5"
    expect reply.text_at("{best}.variants.0.path") == "pool"
    expect reply.json_at("{best}.failing")
      == `{"supporting":1,"contradicting":0,"pending":0,"contradicting_servers":[]}`
    expect reply.json_at("{best}.healthy")
      == `{"supporting":2,"contradicting":1,"pending":1,"contradicting_servers":["web2"]}`

    _ = ann.put("{incident}/servers/web2", `{"label":"failing"}`)
    _ = ann.post("{incident}/servers/web6/finish", "")
    expect ann.get("{incident}/explanations").json_at("{best}.score") == "1"
  })
}

test "a page of explanations says whether there are more" {
  with_server(() => {
    ann = sign_up("ann")
    incident = open_incident(ann)
    _ = upload(ann, incident, "web1", "label=failing", [("a", ""), ("b", "")])
    _ = upload(ann, incident, "web2", "label=healthy&finish=true", [])
    for offset, (path, has_more) in [("a", "true"), ("b", "false")] {
      reply = ann.get("{incident}/explanations?offset={offset}&limit=1")
      expect reply.text_at("singles.explanations.0.variants.0.path") == path
      expect reply.json_at("singles.has_more") == has_more
    }

    expect ann.get("{incident}/explanations?offset=9").json_at("singles.explanations") == "[]"
  })
}

test "a pair explains what neither of its variants can" {
  with_server(() => {
    ann = sign_up("ann")
    incident = open_incident(ann)
    _ = upload(ann, incident, "web1", "label=failing&finish=true", [("tls", "on")])
    _ = upload(ann, incident, "web2", "label=healthy&finish=true", [("tls", "on"), ("key", "1")])
    _ = upload(ann, incident, "web3", "label=healthy&finish=true", [("tls", "off")])
    reply = ann.get("{incident}/explanations")
    expect reply.json_at("singles.explanations.0.score") == "0.5"
    expect reply.json_at("pairs.explanations.0.score") == "1"
    expect reply.json_at("pairs.explanations.0.variants.0") == `{"path":"key","variant":"missing"}`
    expect reply.text_at("pairs.explanations.0.variants.1.path") == "tls"
    expect reply.json_at("searched_all_pairs") == "true"
  })
}

test "each side's representative is downloaded with its ignored lines" {
  with_server(() => {
    ann = sign_up("ann")
    incident = open_incident(ann)
    _ = ann.post("{incident}/ignores", `{"path":"*","line":"host = *"}`)
    for i, (label, pool) in [("failing", 5), ("failing", 5), ("healthy", 50), ("healthy", 50)] {
      content = "host = {i}\npool = {pool}\n"
      _ = upload(ann, incident, "web{i}.eu:80", "label={label}", [("a&b/c +é.conf", content)])
    }

    reply = ann.get("{incident}/explanations")
    expect reply.json_at("singles.explanations.0.score") == "1"
    sides = "singles.explanations.0.representatives"
    expect ann.get(reply.text_at("{sides}.failing.files.0.download")).body == "host = 0\npool = 5\n"
    expect ann.get(reply.text_at("{sides}.healthy.files.0.download")).body
      == "host = 2\npool = 50\n"
  })
}
