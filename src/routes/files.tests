import tasks
import server/scenarios { kill, start }
import /src/scenes { open_incident, put_file, sign_up, with_server }

with scenarios

test "a file comes back byte for byte, even after a crash" {
  with_server(() => {
    ann = sign_up("ann")
    incident = open_incident(ann)
    (path, content) = (`systemd/a\x2db c+%é.mount`, concat(["a\r\n", [0, 255]]))
    expect put_file(ann, incident, "web1", path, content).int_at("files") == 1
    expect put_file(ann, incident, "web1", "empty", "").int_at("files") == 2
    expect put_file(ann, incident, "web1", "../passwd", "").status() == 400

    kill()
    start([])
    web1 = "{incident}/servers/web1"
    expect ann.get("{web1}/file?path={path.percent_encode()}").bytes() == content
    expect ann.get("{web1}/file?path=empty").body == ""
    expect ann.get("{web1}/file?path=other").status() == 404
    expect ann.get("{web1}/files").text_at("files.1.path") == path
  })
}

test "a repeated file is stored once, and kept until its last copy goes" {
  with_server(() => {
    ann = sign_up("ann")
    incident = open_incident(ann)
    for (server, path) in [("web1", "a"), ("web2", "a"), ("web3", "b")] {
      _ = put_file(ann, incident, server, path, "12345")
    }

    expect ann.get(incident).json_at("usage") == `{"files":3,"stored_files":1,"stored_bytes":5}`
    _ = ann.delete("{incident}/servers/web1")
    _ = put_file(ann, incident, "web2", "a", "67")
    expect ann.get("{incident}/servers/web3/file?path=b").body == "12345"
    _ = ann.delete("{incident}/servers/web3")
    expect ann.get(incident).json_at("usage") == `{"files":1,"stored_files":1,"stored_bytes":2}`
  })
}

test "a file that races with finishing is either counted by it or refused" {
  with_server(() => {
    ann = sign_up("ann")
    incident = open_incident(ann)
    _ = put_file(ann, incident, "web1", "a", "1")
    replies = simulate(only: [], () => tasks.map_index(2, i => {
      if i == 0 {
        ann.post("{incident}/servers/web1/finish", "")
      } else {
        put_file(ann, incident, "web1", "b", "2")
      }
    }))

    expect (replies[0].int_at("files"), replies[1].status()) is (1, 409) | (2, 200)
    expect put_file(ann, incident, "web1", "a", "3").text_at("error") == "upload_finished"
    expect ann.get("{incident}/servers/web1/files").int_at("files.size")
      == replies[0].int_at("files")
  })
}

test "a content outlasts a race between its next copy and the removal of its last" {
  with_server(() => {
    ann = sign_up("ann")
    incident = open_incident(ann)
    _ = put_file(ann, incident, "web1", "a", "shared")
    _ = simulate(only: [], () => tasks.map_index(2, i => {
      if i == 0 {
        ann.delete("{incident}/servers/web1")
      } else {
        put_file(ann, incident, "web2", "a", "shared")
      }
    }))

    expect ann.get("{incident}/servers/web2/file?path=a").body == "shared"
  })
}
