import runtime
import tasks
import server/scenarios { Reply, TestClient, wait }
import /src/scenes { open_incident, sign_up, upload, with_server }

with scenarios

test "a server is labeled, finished, labeled again and removed" {
  with_server(() => {
    ann = sign_up("ann")
    servers = "{open_incident(ann)}/servers"
    expect ann.post("{servers}/web1/finish", "").status() == 404
    expect ann.put("{servers}/web1", `{"label":"poorly"}`).status() == 400
    expect ann.put("{servers}/web1", `{"label":"healthy"}`).json_at("is_finished") == "false"
    expect ann.post("{servers}/web1/finish", "").text_at("label") == "healthy"
    expect ann.put("{servers}/web1", `{"label":"failing"}`).json_at("is_finished") == "true"
    expect ann.get(servers).text_at("servers.0.label") == "failing"

    expect ann.delete("{servers}/web1").status() == 204
    expect ann.delete("{servers}/web1").status() == 404
    expect ann.get(servers).int_at("servers.size") == 0
  })
}

test "a server's name has up to 253 letters, with no space and no dot in front" {
  with_server(() => {
    ann = sign_up("ann")
    (servers, label) = ("{open_incident(ann)}/servers", `{"label":"failing"}`)
    for name in ["a".repeat(254), ".a", "a%20b"] {
      expect ann.put("{servers}/{name}", label).status() == 404
    }

    expect ann.get(servers).int_at("servers.size") == 0
    expect ann.put("{servers}/{"a".repeat(253)}", label).status() == 200
  })
}

// It has too many files to clear in one change.
fn send_large(client: TestClient, incident: Str, server: Str) -> Reply {
  names = List.filled_by(300, i => "file {i}")
  upload(client, incident, server, "finish=true", names.map(name => (name[..], name[..])))
}

test "once a large server is deleted, its name and its share of the quotas are free" {
  with_server(() => {
    ann = sign_up("ann")
    incident = open_incident(ann)
    _ = send_large(ann, incident, "web1")
    _ = upload(ann, incident, "web2", "", [("file 0", "file 0")])

    runtime.simulate_memory_shortage(each(false, true))
    expect ann.delete("{incident}/servers/web1").status() == 204
    expect ann.get(incident).json_at("usage") == `{"files":1,"stored_files":1,"stored_bytes":6}`
    runtime.simulate_memory_shortage(false)
    expect upload(ann, incident, "web1", "", [("a", "1")]).int_at("files") == 1
  })
}

test "whatever fails or races with it, a large server is deleted whole or not at all" {
  set_time_limit(5m)
  with_server(() => {
    ann = sign_up("ann")
    incident = open_incident(ann)
    _ = send_large(ann, incident, "web1")
    replies = simulate(() => tasks.map_index(2, i => {
      if i == 0 {
        ann.delete("{incident}/servers/web1")
      } else {
        upload(ann, incident, "web2", "", [("a", "file 0"), ("b", "file 99")])
      }
    }))

    web1 = ann.get("{incident}/servers/web1/files")
    is_deleted = web1.status() == 404
    if not is_deleted {
      expect web1.int_at("files.size") == 300 and replies[0].end is not :status(204)
    }

    wait(2m)
    has_web2 = ann.get("{incident}/servers/web2/files").status() == 200
    expect has_web2 or replies[1].end is not :status(200)
    if has_web2 {
      expect ann.get("{incident}/servers/web2/file?path=b").body == "file 99"
    }

    expect ann.get(incident).int_at("usage.stored_files")
      == if not is_deleted { 300 } else if has_web2 { 2 } else { 0 }
  })
}
