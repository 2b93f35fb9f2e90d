import json
import server/scenarios { TestClient }
import /src/differences { Difference }
import /src/line_report { Entry, LineReport, Supporter }
import /src/scenes { crash_and_restart, open_incident, put_file, sign_up, upload, with_server }
import /src/shown_lines { Neighbor, ShownLine }
import /src/tar_writer
import /src/testimony { Testimony, Totals }

with scenarios

// The servers whose names start with f are failing, and the rest are healthy.
fn incident_with(client: TestClient, path: Str, files: [(Str, [u8])]) -> Text {
  incident = open_incident(client)
  for (server, content) in files {
    _ = put_file(client, incident, server, path, content)
    label = if server.starts_with("f") { "failing" } else { "healthy" }
    _ = upload(client, incident, server, "label={label}&finish=true", [])
  }

  incident
}

// ## /variants and /differences

test "a file that wasn't sent is unknown until the upload is finished, and then it's a variant" {
  with_server(() => {
    ann = sign_up("ann")
    incident = open_incident(ann)
    _ = upload(ann, incident, "web1", "label=healthy&finish=true", [("a", "1"), ("b", "2")])
    _ = upload(ann, incident, "web2", "finish=true", [("a", "1"), ("b", "2")])
    _ = upload(ann, incident, "web3", "label=failing", [("a", "1")])

    before = ann.get("{incident}/variants?path=b")
    expect before.int_at("variants.size") == 1
    expect before.json_at("variants.0.servers")
      == `{"failing":[],"healthy":["web1"],"unknown":["web2"]}`
    expect before.json_at("pending.failing") == `["web3"]`
    expect ann.get("{incident}/differences").json_at("paths") == "[]"

    _ = ann.post("{incident}/servers/web3/finish", "")
    after = ann.get("{incident}/variants?path=b")
    expect after.text_at("variants.1.variant") == "missing"
    expect after.json_at("variants.1.servers.failing") == `["web3"]`
    expect after.json_at("pending.failing") == "[]"
    expect ann.get("{incident}/differences").json_at("paths") == `[{"path":"b","variants":2}]`
    expect ann.get("{incident}/variants?path=c").status() == 404
  })
}

test "an empty file isn't a missing one" {
  with_server(() => {
    ann = sign_up("ann")
    incident = open_incident(ann)
    _ = upload(ann, incident, "web1", "finish=true", [("a", "")])
    _ = upload(ann, incident, "web2", "finish=true", [])
    expect ann.get("{incident}/variants?path=a").int_at("variants.size") == 2
  })
}

test "differences are listed 1,000 paths at a time" {
  with_server(() => {
    ann = sign_up("ann")
    incident = open_incident(ann)
    paths = List.filled_by(1_001, n => "p{n.zero_pad(4)}")
    _ = upload(ann, incident, "f1", "label=failing&finish=true", paths.map(path => (path[..], "")))
    _ = upload(ann, incident, "h1", "label=healthy&finish=true", [])

    all = paths.map(path => Difference { path, variants: 2 })
    expect json.decode<Differences>(ann.get("{incident}/differences").body)
      == Differences { paths: all[..1_000], next: "p1000" }
    expect ann.get("{incident}/differences?from=p1000").body
      == `{"paths":[{"path":"p1000","variants":2}]}`
  })
}

fn expect_nothing_listed(client: TestClient, incident: Str) {
  expect client.get("{incident}/differences").json_at("paths") == "[]"
  explained = client.get("{incident}/explanations")
  for kind in ["singles", "pairs"] { expect explained.json_at("{kind}.explanations") == "[]" }
  expect client.get("{incident}/lines").json_at("explanations") == "[]"
}

test "a symbolic link is the same variant as a file that says where it leads" {
  with_server(() => {
    ann = sign_up("ann")
    incident = incident_with(ann, "x", [("h1", "symbolic link to b\n")])
    link = tar_writer.tar([tar_writer.entry('2', "x", link: "b")])
    _ = ann.call_with_bytes("POST", "{incident}/servers/f1/files?label=failing&finish=true", link)

    said = ann.get("{incident}/variants?path=x")
    expect said.int_at("variants.size") == 1
    expect said.json_at("variants.0.servers") == `{"failing":["f1"],"healthy":["h1"],"unknown":[]}`
    expect_nothing_listed(ann, incident)
  })
}

test "a carriage return doesn't end a line, so one rule can hide a whole file" {
  with_server(() => {
    ann = sign_up("ann")
    sent = "host = f1\rpool = 5\r"
    incident = incident_with(ann, "x", [("f1", sent), ("h1", "host = h1\rpool = 50\r")])
    expect ann.get("{incident}/differences").json_at("paths") == `[{"path":"x","variants":2}]`
    expect ann.get("{incident}/lines").int_at("explanations.size") == 2

    _ = ann.post("{incident}/ignores", `{"path":"*","line":"host = *"}`)
    expect_nothing_listed(ann, incident)
    expect ann.get("{incident}/servers/f1/file?path=x").body == sent
  })
}

// ## /explanations

test "an explanation counts each side, names those against it, and follows a new label" {
  with_server(() => {
    ann = sign_up("ann")
    incident = open_incident(ann)
    expect ann.get("{incident}/explanations").json_at("singles.explanations") == "[]"
    for (server, label, pool) in [
      ("web1", "failing", "5"),
      ("web2", "healthy", "5"),
      ("web3", "healthy", "50"),
      ("web4", "healthy", "50"),
      ("web5", "unknown", "5"),
    ] {
      _ = upload(ann, incident, server, "label={label}&finish=true", [("pool", pool)])
    }

    _ = upload(ann, incident, "web6", "label=healthy", [])
    reply = ann.get("{incident}/explanations")
    best = "singles.explanations.0"
    expect reply.json_at("servers") == `{"failing":1,"healthy":4,"unknown":1}`
    expect reply.json_at("{best}.score") == "0.5"
    expect reply.text_at("{best}.variants.0.path") == "pool"
    expect reply.json_at("{best}.failing")
      == `{"supporting":1,"contradicting":0,"pending":0,"contradicting_servers":[]}`
    expect reply.json_at("{best}.healthy")
      == `{"supporting":2,"contradicting":1,"pending":1,"contradicting_servers":["web2"]}`

    _ = ann.put("{incident}/servers/web2", `{"label":"failing"}`)
    _ = ann.post("{incident}/servers/web6/finish", "")
    expect ann.get("{incident}/explanations").json_at("{best}.score") == "1"
  })
}

test "a page of explanations says whether there are more" {
  with_server(() => {
    ann = sign_up("ann")
    incident = open_incident(ann)
    _ = upload(ann, incident, "web1", "label=failing", [("a", ""), ("b", "")])
    _ = upload(ann, incident, "web2", "label=healthy&finish=true", [])
    for offset, (path, has_more) in [("a", "true"), ("b", "false")] {
      reply = ann.get("{incident}/explanations?offset={offset}&limit=1")
      expect reply.text_at("singles.explanations.0.variants.0.path") == path
      expect reply.json_at("singles.has_more") == has_more
    }

    expect ann.get("{incident}/explanations?offset=9").json_at("singles.explanations") == "[]"
  })
}

test "a pair explains what neither of its variants can" {
  with_server(() => {
    ann = sign_up("ann")
    incident = open_incident(ann)
    _ = upload(ann, incident, "web1", "label=failing&finish=true", [("tls", "on")])
    _ = upload(ann, incident, "web2", "label=healthy&finish=true", [("tls", "on"), ("key", "1")])
    _ = upload(ann, incident, "web3", "label=healthy&finish=true", [("tls", "off")])
    reply = ann.get("{incident}/explanations")
    expect reply.json_at("singles.explanations.0.score") == "0.5"
    expect reply.json_at("pairs.explanations.0.score") == "1"
    expect reply.json_at("pairs.explanations.0.variants.0") == `{"path":"key","variant":"missing"}`
    expect reply.text_at("pairs.explanations.0.variants.1.path") == "tls"
    expect reply.json_at("searched_all_pairs") == "true"
  })
}

test "each side's representative is downloaded with its ignored lines" {
  with_server(() => {
    ann = sign_up("ann")
    incident = open_incident(ann)
    _ = ann.post("{incident}/ignores", `{"path":"*","line":"host = *"}`)
    for i, (label, pool) in [("failing", 5), ("failing", 5), ("healthy", 50), ("healthy", 50)] {
      content = "host = {i}\npool = {pool}\n"
      _ = upload(ann, incident, "web{i}.eu:80", "label={label}", [("a&b/c +é.conf", content)])
    }

    reply = ann.get("{incident}/explanations")
    expect reply.json_at("singles.explanations.0.score") == "1"
    sides = "singles.explanations.0.representatives"
    expect ann.get(reply.text_at("{sides}.failing.files.0.download")).body == "host = 0\npool = 5\n"
    expect ann.get(reply.text_at("{sides}.healthy.files.0.download")).body
      == "host = 2\npool = 50\n"
  })
}

// ## /lines

fn pool_incident(client: TestClient) -> Text {
  incident_with(client, "app.conf", [
    ("f1", "node = f1\npool = 5\n"),
    ("f2", "node = f2\npool = 5\n"),
    ("h1", "node = h1\npool = 50\n"),
    ("h2", "node = h2\npool = 50\n"),
  ])
}

fn ranked(client: TestClient, incident: Str, query: Str = "") -> LineReport {
  json.decode<LineReport>(client.get("{incident}/lines?{query}").body)
}

// As in "pool = 5 @2: failing 0.50", for each entry.
fn LineReport.summary(self) -> List<Text> {
  @explanations.map(entry => {
    lines = entry.lines.map(line => "{line.text} @{line.number}").join(", ")
    "{lines}: {entry.points_to.name} {entry.score.to_fixed(2)}"
  })
}

test "the guilty line is first, with no ignore rule" {
  with_server(() => {
    ann = sign_up("ann")
    incident = pool_incident(ann)
    whole = ranked(ann, incident)
    expect whole.summary() == [
      "pool = 5 @2: failing 1.00",
      "pool = 50 @2: healthy 1.00",
      "node = f1 @1: failing 0.50",
      "node = f2 @1: failing 0.50",
      "node = h1 @1: healthy 0.50",
      "node = h2 @1: healthy 0.50",
    ]

    expect whole.servers == Totals { failing: 2, healthy: 2, unknown: 0 } and not whole.has_more
    expect whole.explanations[2].failing.contradicting_servers == ["f2"]
    expect whole.explanations[2].healthy.contradicting_servers.is_empty()
    expect ranked(ann, incident, "limit=2")
      == LineReport { ..whole, explanations: whole.explanations[..2], has_more: true }
    expect ranked(ann, incident, "limit=2&offset=4")
      == LineReport { ..whole, explanations: whole.explanations[4..] }

    unanimous = `{"supporting":2,"contradicting":0,"pending":0,"contradicting_servers":[]}`
    [f1, h1] = ["f1", "h1"].map(server => {
      json.object()
        .put("server", server)
        .put("download", "{incident}/servers/{server}/file?path=app.conf")
        .finish()
    }) else panic("there are two")

    expect ann.get("{incident}/lines").json_at("explanations.0")
      == [
        `{"path":"app.conf","points_to":"failing","score":1,"failing":`,
        unanimous,
        `,"healthy":`,
        unanimous,
        `,"representatives":{"failing":`,
        f1,
        `,"healthy":`,
        h1,
        `},"line_count":1,"lines":[{"text":"pool = 5","is_cut":false,"number":2}]}`,
      ].join("")
  })
}

test "the ranking of lines follows a rule, an unfinished upload and a new label" {
  with_server(() => {
    ann = sign_up("ann")
    incident = pool_incident(ann)
    _ = ann.post("{incident}/ignores", `{"path":"*.conf","line":"node = *"}`)
    before = ranked(ann, incident)
    expect before.summary() == ["pool = 5 @2: failing 1.00", "pool = 50 @2: healthy 1.00"]
    crash_and_restart()
    expect ranked(ann, incident) == before

    _ = upload(ann, incident, "f3", "label=failing", [("motd", "hello\n")])
    waiting = ranked(ann, incident, "path=app.conf")
    expect waiting.summary() == ["pool = 5 @2: failing 0.67", "pool = 50 @2: healthy 0.67"]
    expect waiting.explanations.all(entry => entry.score == 2.0 / 3.0)
    expect waiting.explanations[0].failing
      == Testimony { supporting: 2, contradicting: 0, pending: 1, contradicting_servers: [] }

    _ = ann.post("{incident}/servers/f3/finish", "")
    finished = ranked(ann, incident, "path=app.conf")
    expect finished.summary() == ["pool = 50 @2: healthy 1.00", "pool = 5 @2: failing 0.67"]
    expect finished.explanations[1].failing.contradicting_servers == ["f3"]

    _ = ann.put("{incident}/servers/f3", `{"label":"unknown"}`)
    expect ranked(ann, incident, "path=app.conf").explanations == before.explanations
    expect ranked(ann, incident, "path=motd").explanations.is_empty()
  })
}

test "a block is one entry, and a server that lacks the file has no download" {
  with_server(() => {
    ann = sign_up("ann")
    incident =
      incident_with(ann, "tls.conf", [("h1", List.filled_by(25, n => "k{n + 1}\n").join(""))])
    _ = upload(ann, incident, "f1", "label=failing&finish=true", [])
    [entry] = ranked(ann, incident).explanations else panic("there should be one entry")
    expect entry.points_to == :healthy and entry.score == 1.0 and entry.line_count == 25
    expect entry.lines
      == List.filled_by(20, n => ShownLine { text: "k{n + 1}", is_cut: false, number: n + 1 })
    expect ann.get("{incident}/lines").json_at("explanations.0.representatives.failing")
      == `{"server":"f1"}`
  })
}

test "order and repeats don't count, but a carriage return does" {
  with_server(() => {
    ann = sign_up("ann")
    reordered = incident_with(ann, "x", [("f1", "a\nb\na\n"), ("h1", "b\na")])
    expect ranked(ann, reordered).explanations.is_empty()
    expect ann.get("{reordered}/explanations").text_at("singles.explanations.0.variants.0.path")
      == "x"
    expect ranked(ann, incident_with(ann, "x", [("f1", "a\r\n"), ("h1", "a\n")])).summary()
      == ["a\r @1: failing 1.00", "a @1: healthy 1.00"]
  })
}

test "a file with a NUL byte has no lines, but can be downloaded" {
  with_server(() => {
    ann = sign_up("ann")
    said = ranked(ann, incident_with(ann, "x", [("f1", "on\n\0"), ("h1", "on\n")]))
    expect said.summary() == ["on @1: healthy 1.00"]
    sides = said.explanations[0].representatives
    expect [sides.failing, sides.healthy].map(
      side => side.download.map(address => ann.get(address).body)
    ) == ["on\n\0", "on\n"]
  })
}

test "lines that are shown alike are still compared by all of their bytes" {
  with_server(() => {
    ann = sign_up("ann")
    long = incident_with(ann, "x", [("f1", "é".repeat(600) + "1"), ("h1", "é".repeat(600) + "2")])
    cut = ShownLine { text: "é".repeat(500), is_cut: true, number: 1 }
    expect ranked(ann, long).explanations.map(entry => entry.lines) == [[cut], [cut]]

    latin = incident_with(ann, "x", [("f1", [0xe8]), ("h1", [0xe9])])
    replaced = ShownLine { text: "\u{fffd}", is_cut: false, number: 1 }
    expect ranked(ann, latin).explanations.map(entry => entry.lines) == [[replaced], [replaced]]
  })
}

test "any responder may rank lines, and a bad request is refused" {
  with_server(() => {
    (ann, bo, cy) = (sign_up("ann"), sign_up("bo"), sign_up("cy"))
    incident = pool_incident(ann)
    _ = ann.put("{incident}/responders/bo", "")
    expect ranked(bo, incident) == ranked(ann, incident)
    expect cy.get("{incident}/lines").status() == 404
    expect ann.get("{incident}/lines?path=nope").status() == 404
    for query in ["limit=0", "limit=101", "offset=-1", "path=", "path=../app.conf"] {
      expect ann.get("{incident}/lines?{query}").status() == 400
    }

    expect ranked(ann, incident_with(ann, "x", [("f1", "a"), ("f2", "b")])).explanations.is_empty()
  })
}

// ## /lines?context=

fn timeout_incident(client: TestClient) -> Text {
  failing = "[web]\ntimeout = 30\n\n[db]\nhost = db1\ntimeout = 5\nretries = 3\n"
  healthy = failing.replace("timeout = 5", "timeout = 50")
  incident_with(client, "app.conf", [
    ("f1", failing),
    ("f2", failing),
    ("h1", healthy),
    ("h2", healthy),
  ])
}

fn listed(side: List<Neighbor>?) -> Text {
  (side else panic("context was asked for")).map(near => "{near.number} {near.text}").join(", ")
}

// As in "1 a, 2 b <3 c> 4 d", for each of the entry's lines.
fn Entry.in_context(self) -> List<Text> {
  @lines.map(line => "{listed(line.before)} <{line.number} {line.text}> {listed(line.after)}")
}

test "context shows the section that a line is in" {
  with_server(() => {
    ann = sign_up("ann")
    incident = timeout_incident(ann)
    expect ranked(ann, incident, "context=2").explanations[0].in_context()
      == ["4 [db], 5 host = db1 <6 timeout = 5> 7 retries = 3"]
    expect ranked(ann, incident, "context=10").explanations[0].in_context()
      == ["1 [web], 2 timeout = 30, 3 , 4 [db], 5 host = db1 <6 timeout = 5> 7 retries = 3"]

    last = ranked(ann, incident, "path=app.conf&limit=1&offset=1&context=1")
    expect last.explanations.map(entry => entry.in_context())
      == [["5 host = db1 <6 timeout = 50> 7 retries = 3"]]
    expect not last.has_more
  })
}

test "context is from 0 to 10, and 0 changes nothing" {
  with_server(() => {
    ann = sign_up("ann")
    incident = timeout_incident(ann)
    plain = ann.get("{incident}/lines")
    expect ann.get("{incident}/lines?context=0").body == plain.body
    expect plain.json_at("explanations.0.lines")
      == `[{"text":"timeout = 5","is_cut":false,"number":6}]`
    for value in ["11", "-1", "two", "1.5", "", "99999999999999999999"] {
      expect ann.get("{incident}/lines?context={value}").status() == 400
    }

    // No other route has the option.
    expect ann.get("{incident}/explanations?context=11").body
      == ann.get("{incident}/explanations").body
  })
}

test "each of an entry's lines has its own lists, even if one is empty" {
  with_server(() => {
    ann = sign_up("ann")
    incident = incident_with(ann, "x", [("f1", "a\nb\nc"), ("h1", "c\n")])
    [entry] = ranked(ann, incident, "context=1").explanations else panic("there should be one")
    expect entry.line_count == 2 and entry.in_context() == [" <1 a> 2 b", "1 a <2 b> 3 c"]
    expect ann.get("{incident}/lines?context=1").json_at("explanations.0.lines.0")
      == `{"text":"a","is_cut":false,"number":1,"before":[],`
        + `"after":[{"text":"b","is_cut":false,"number":2}]}`
  })
}

test "a neighbor has its own number, even if its text comes earlier" {
  with_server(() => {
    ann = sign_up("ann")
    incident = incident_with(ann, "x", [("f1", "}\n}\nbad\n}\nbad\nend\n"), ("h1", "}\nend\n")])
    expect ranked(ann, incident, "context=2").explanations.map(entry => entry.in_context())
      == [["1 }, 2 } <3 bad> 4 }, 5 bad"]]
  })
}

test "neighbors come from the representative's file" {
  with_server(() => {
    ann = sign_up("ann")
    incident = incident_with(ann, "x", [("h1", "one\nkey\n"), ("h2", "two\nkey\n")])
    _ = upload(ann, incident, "f1", "label=failing&finish=true", [])
    said = ranked(ann, incident, "context=1")
    expect said.summary()[0] == "key @2: healthy 1.00"
    expect said.explanations[0].in_context() == ["1 one <2 key> "]
  })
}

test "a neighbor is decoded and cut as a shown line is" {
  with_server(() => {
    ann = sign_up("ann")
    (first, last) = ("é".repeat(600), [u8(0xe9), '\r'])
    incident = incident_with(ann, "x", [
      ("f1", concat([first, "\nbad\n", last])),
      ("h1", concat([first, "\n", last])),
    ])

    expect ranked(ann, incident, "context=1").explanations.map(entry => entry.lines) == [
      [
        ShownLine {
          text: "bad",
          is_cut: false,
          number: 2,
          before: [Neighbor { text: "é".repeat(500), is_cut: true, number: 1 }],
          after: [Neighbor { text: "\u{fffd}\r", is_cut: false, number: 3 }],
        },
      ],
    ]
  })
}

test "an ignored line is never a neighbor" {
  with_server(() => {
    ann = sign_up("ann")
    incident = timeout_incident(ann)
    for line in ["host = *", "", "retries = ?"] {
      _ = ann.post("{incident}/ignores", json.object().put("path", "*").put("line", line).finish())
    }

    expect ranked(ann, incident, "context=2").explanations[0].in_context()
      == ["2 timeout = 30, 4 [db] <6 timeout = 5> "]
  })
}

test "the next nearest line takes the place of an ignored one" {
  with_server(() => {
    ann = sign_up("ann")
    incident = incident_with(ann, "x", [("f1", "a\nhost = f\nbad\n"), ("h1", "a\nhost = h\n")])
    _ = ann.post("{incident}/ignores", `{"path":"*","line":"host = *"}`)
    expect ranked(ann, incident, "context=1").explanations.map(entry => entry.in_context())
      == [["1 a <3 bad> "]]
  })
}
