import runtime
import tasks
import server/scenarios { Reply, TestClient }
import /src/scenes { crash_and_restart, open_incident, put_file, sign_up, upload, with_server }
import /src/tar_writer { tar_of_files }

with scenarios

test "a file comes back byte for byte, even after a crash" {
  with_server(() => {
    ann = sign_up("ann")
    incident = open_incident(ann)
    (path, content) = (`systemd/a\x2db c+%é.mount`, concat(["a\r\n", [0, 255]]))
    expect put_file(ann, incident, "web1", path, content).int_at("files") == 1
    expect put_file(ann, incident, "web1", "empty", "").int_at("files") == 2
    expect put_file(ann, incident, "web1", "../passwd", "").status() == 400

    crash_and_restart()
    web1 = "{incident}/servers/web1"
    expect ann.get("{web1}/file?path={path.percent_encode()}").bytes() == content
    expect ann.get("{web1}/file?path=empty").body == ""
    expect ann.get("{web1}/file?path=other").status() == 404
    expect ann.get("{web1}/files").text_at("files.1.path") == path
  })
}

test "a repeated file is stored once, and kept until its last copy goes" {
  with_server(() => {
    ann = sign_up("ann")
    incident = open_incident(ann)
    for (server, path) in [("web1", "a"), ("web2", "a"), ("web3", "b")] {
      _ = put_file(ann, incident, server, path, "12345")
    }

    expect ann.get(incident).json_at("usage") == `{"files":3,"stored_files":1,"stored_bytes":5}`
    _ = ann.delete("{incident}/servers/web1")
    _ = put_file(ann, incident, "web2", "a", "67")
    expect ann.get("{incident}/servers/web3/file?path=b").body == "12345"
    _ = ann.delete("{incident}/servers/web3")
    expect ann.get(incident).json_at("usage") == `{"files":1,"stored_files":1,"stored_bytes":2}`
  })
}

test "a file that races with finishing is either counted by it or refused" {
  with_server(() => {
    ann = sign_up("ann")
    incident = open_incident(ann)
    _ = put_file(ann, incident, "web1", "a", "1")
    replies = simulate(only: [], () => tasks.map_index(2, i => {
      if i == 0 {
        ann.post("{incident}/servers/web1/finish", "")
      } else {
        put_file(ann, incident, "web1", "b", "2")
      }
    }))

    expect (replies[0].int_at("files"), replies[1].status()) is (1, 409) | (2, 200)
    expect put_file(ann, incident, "web1", "a", "3").text_at("error") == "upload_finished"
    expect ann.get("{incident}/servers/web1/files").int_at("files.size")
      == replies[0].int_at("files")
  })
}

test "a content outlasts a race between its next copy and the removal of its last" {
  with_server(() => {
    ann = sign_up("ann")
    incident = open_incident(ann)
    _ = put_file(ann, incident, "web1", "a", "shared")
    _ = simulate(only: [], () => tasks.map_index(2, i => {
      if i == 0 {
        ann.delete("{incident}/servers/web1")
      } else {
        put_file(ann, incident, "web2", "a", "shared")
      }
    }))

    expect ann.get("{incident}/servers/web2/file?path=a").body == "shared"
  })
}

test "a folder may come in batches, and one that's cut short saves and finishes nothing" {
  with_server(() => {
    ann = sign_up("ann")
    incident = open_incident(ann)
    before = upload(ann, incident, "web1", "label=failing", [("a", "1")]).body
    expect before == `{"name":"web1","label":"failing","is_finished":false,"files":1}`

    rest = [("b", "2"), ("c", "3")]
    address = "{incident}/servers/web1/files?finish=true"
    expect ann.call_with_bytes("POST", address, tar_of_files(rest)[..1024]).status() == 400
    expect ann.get("{incident}/servers").json_at("servers.0") == before
    expect upload(ann, incident, "web1", "finish=true", rest).body
      == `{"name":"web1","label":"failing","is_finished":true,"files":3}`
  })
}

fn send_folder(client: TestClient, incident: Str, i: Int) -> Reply {
  sender = client.with_header("idempotency-key", "key-{i}")
  own = "own {i}"
  upload(sender, incident, "web{i}", "finish=true", [("a", "shared"), ("b", own)])
}

test "whatever fails, a folder is saved whole or not at all, and one that was accepted is kept" {
  set_time_limit(5m)
  with_server(() => {
    ann = sign_up("ann")
    incident = open_incident(ann)
    replies = simulate(() => tasks.map_index(2, i => send_folder(ann, incident, i)))
    for i, reply in replies {
      saved = ann.get("{incident}/servers/web{i}/files")
      if reply.end is :status(200) or saved.status() != 404 {
        expect saved.int_at("files.size") == 2
      }

      expect send_folder(ann, incident, i).status() == 200
      expect ann.get("{incident}/servers/web{i}/file?path=b").body == "own {i}"
    }

    expect ann.get(incident).int_at("usage.stored_files") == 3
  })
}

test "an upload that there's no room for saves nothing, and isn't what an outsider or a repeat gets" {
  with_server(() => {
    (ann, bo) = (sign_up("ann"), sign_up("bo"))
    incident = open_incident(ann)
    expect send_folder(ann, incident, 0).status() == 200

    runtime.simulate_memory_shortage(true)
    for refused in [send_folder(ann, incident, 1), put_file(ann, incident, "web1", "a", "1")] {
      expect refused.status() == 507 and refused.text_at("error") == "memory"
    }

    expect ann.get("{incident}/servers").int_at("servers.size") == 1
    expect send_folder(ann, incident, 0).status() == 200
    expect send_folder(bo, incident, 1).status() == 404
  })
}

test "a repeat gets its first reply and saves nothing, even once its sender is shut out" {
  with_server(() => {
    (ann, bo) = (sign_up("ann"), sign_up("bo"))
    incident = open_incident(ann)
    _ = ann.put("{incident}/responders/bo", "")
    with_key = bo.with_header("idempotency-key", "key-1")
    first = put_file(with_key, incident, "web1", "a", "1")
    expect first.status() == 200

    expect ann.delete("{incident}/servers/web1").status() == 204
    expect ann.delete("{incident}/responders/bo").status() == 204
    repeat = put_file(with_key, incident, "web1", "a", "1")
    expect repeat.status() == 200 and repeat.body == first.body
    expect ann.get("{incident}/servers").int_at("servers.size") == 0

    expect put_file(bo, incident, "web1", "a", "1").status() == 404
    expect ann.delete("{incident}/responders/bo").status() == 404
  })
}
