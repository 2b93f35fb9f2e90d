import server/scenarios
import /src/scenes { open_incident, sign_up, upload, with_server }

with scenarios

test "a file that wasn't sent is unknown until the upload is finished, and then it's a variant" {
  with_server(() => {
    ann = sign_up("ann")
    incident = open_incident(ann)
    _ = upload(ann, incident, "web1", "label=healthy&finish=true", [("a", "1"), ("b", "2")])
    _ = upload(ann, incident, "web2", "finish=true", [("a", "1"), ("b", "2")])
    _ = upload(ann, incident, "web3", "label=failing", [("a", "1")])

    before = ann.get("{incident}/variants?path=b")
    expect before.int_at("variants.size") == 1
    expect before.json_at("variants.0.servers")
      == `{"failing":[],"healthy":["web1"],"unknown":["web2"]}`
    expect before.json_at("pending.failing") == `["web3"]`
    expect ann.get("{incident}/differences").json_at("paths") == "[]"

    _ = ann.post("{incident}/servers/web3/finish", "")
    after = ann.get("{incident}/variants?path=b")
    expect after.text_at("variants.1.variant") == "missing"
    expect after.json_at("variants.1.servers.failing") == `["web3"]`
    expect after.json_at("pending.failing") == "[]"
    expect ann.get("{incident}/differences").json_at("paths") == `[{"path":"b","variants":2}]`
    expect ann.get("{incident}/variants?path=c").status() == 404
  })
}

test "an empty file isn't a missing one" {
  with_server(() => {
    ann = sign_up("ann")
    incident = open_incident(ann)
    _ = upload(ann, incident, "web1", "finish=true", [("a", "")])
    _ = upload(ann, incident, "web2", "finish=true", [])
    expect ann.get("{incident}/variants?path=a").int_at("variants.size") == 2
  })
}
