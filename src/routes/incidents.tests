import json
import random
import server/scenarios { TestClient, as_user, count_files_containing, wait }
import /src/scenes { crash_and_restart, join, open_incident, sign_up, upload, with_server }

with scenarios

test "an incident is seen only by its responders, and outlasts a crash" {
  with_server(() => {
    (ann, bo) = (sign_up("ann"), sign_up("bo"))
    incident = open_incident(ann)
    expect bo.get(incident).status() == 404
    expect bo.put("{incident}/responders/bo", "").status() == 404
    expect upload(bo, incident, "web1", "label=failing&finish=true", [("a", "1")]).status() == 404
    expect ann.put("{incident}/responders/nobody", "").status() == 404
    expect ann.put("{incident}/responders/bo", "").status() == 204

    crash_and_restart()
    expect bo.get(incident).json_at("responders") == `["ann","bo"]`
    expect bo.get("/incidents").text_at("incidents.0.commander") == "ann"

    expect ann.delete("{incident}/responders/bo").status() == 204
    expect bo.get(incident).status() == 404
    expect bo.get("/incidents").int_at("incidents.size") == 0
  })
}

test "command is handed to a responder, and an incident always has a commander" {
  with_server(() => {
    (ann, bo) = (sign_up("ann"), sign_up("bo"))
    incident = open_incident(ann)
    expect ann.delete("{incident}/responders/ann").text_at("error") == "is_commander"
    expect ann.put("{incident}/commander", `{"name":"bo"}`).text_at("error") == "not_responder"

    _ = ann.put("{incident}/responders/bo", "")
    expect bo.put("{incident}/commander", `{"name":"bo"}`).status() == 403
    expect ann.put("{incident}/commander", `{"name":"bo"}`).status() == 204
    expect ann.get(incident).text_at("commander") == "bo"
    expect ann.delete("{incident}/responders/bo").status() == 403
    expect bo.delete("{incident}/responders/ann").status() == 204
  })
}

test "someone whose name is an email address is let in and shut out" {
  with_server(() => {
    (ann, bob, mailed) = (sign_up("ann"), sign_up("bob"), sign_up("bob@example.com"))
    incident = open_incident(ann)
    expect ann.put("{incident}/responders/bob@example.com", "").status() == 204
    expect mailed.get(incident).status() == 200
    expect upload(mailed, incident, "web1", "", [("a", "1")]).status() == 200
    expect bob.get(incident).status() == 404

    expect ann.put("{incident}/responders/bob", "").status() == 204
    expect ann.delete("{incident}/responders/bob%40example.com").status() == 204
    expect mailed.get(incident).status() == 404
    expect bob.get(incident).status() == 200
    expect ann.put("{incident}/responders/nobody@example.com", "").status() == 404
  })
}

test "someone whose name has an @ is handed command, and shut out of what they opened" {
  with_server(() => {
    (ann, bob) = (sign_up("ann"), sign_up("bob@ops"))
    incident = open_incident(bob)
    _ = upload(bob, incident, "web1", "", [("a", "1")])
    _ = bob.put("{incident}/responders/ann", "")
    expect bob.put("{incident}/commander", `{"name":"ann"}`).status() == 204

    crash_and_restart()
    expect ann.put("{incident}/commander", `{"name":"bob@ops"}`).status() == 204
    expect ann.get(incident).text_at("commander") == "bob@ops"
    expect bob.put("{incident}/commander", `{"name":"ann"}`).status() == 204
    expect ann.delete("{incident}/responders/bob@ops").status() == 204
    expect bob.get(incident).status() == 404
    expect bob.get("{incident}/servers/web1/file?path=a").status() == 404
    expect ann.put("{incident}/commander", `{"name":"bob@ops"}`).status() == 409
  })
}

// Some of these mean something in an address or a URL, and some are another's case or spelling.
const name_parts: List<Text> = [
  "bo",
  "Bo",
  "@",
  "@ops",
  "@example.com",
  "%40",
  "%",
  "+",
  " ",
  ".",
  "/",
  "?",
  "#",
  ";",
  "\\",
  "\"",
  "*",
  "é",
  "É",
  "e\u{301}",
  "ß",
]

test "whatever names /join accepts, the commander reaches the one that's named and no other" (
  seed: u64,
) {
  with_server(() => {
    ann = sign_up("ann")
    incident = open_incident(ann)

    // The names share a stem, so that one could be mistaken for another.
    var rng = random.new(seed), people = List<TestClient>()
    stem = name_parts[rng.below(name_parts.size)]
    for _ in 0..4 {
      name =
        stem + List.filled_by(rng.below(3), _ => name_parts[rng.below(name_parts.size)]).join("")
      joined = join(name)
      if joined.status() == 200 { people.push(as_user(name).with_login(joined)) }
    }

    for person in people {
      address = "{incident}/responders/{person.name.percent_encode()}"
      as_body = json.object().put("name", person.name).finish()
      expect ann.put("{incident}/commander", as_body).status() == 409
      expect ann.put(address, "").status() == 204
      expect names_inside(incident, people) == [person.name]

      expect ann.put("{incident}/commander", as_body).status() == 204
      expect person.put("{incident}/commander", `{"name":"ann"}`).status() == 204

      expect ann.delete(address).status() == 204
      expect names_inside(incident, people).is_empty()
    }
  })
}

fn names_inside(incident: Str, people: [TestClient]) -> List<Text> {
  people.filter(person => person.get(incident).status() == 200).map(person => person.name)
}

test "the commander deletes an incident, and another keeps the file that they shared" {
  with_server(() => {
    (ann, bo) = (sign_up("ann"), sign_up("bo"))
    (over, ongoing) = (open_incident(ann), open_incident(ann))
    for incident in [over, ongoing] { _ = upload(ann, incident, "web1", "", [("a", "shared")]) }
    _ = ann.put("{over}/responders/bo", "")
    expect bo.delete(over).status() == 403
    expect ann.delete(over).status() == 204
    expect bo.get("{over}/servers/web1/file?path=a").status() == 404

    wait(1m)
    expect ann.get("/incidents").int_at("incidents.size") == 1
    expect ann.get("{ongoing}/servers/web1/file?path=a").body == "shared"
  })
}

test "a deleted incident's bytes leave the disk within a day, even if the server crashes" {
  with_server(() => {
    ann = sign_up("ann")
    incident = open_incident(ann)
    for i in 0..3 {
      _ = upload(ann, incident, "web{i}", "", [("a", "password = swordfish{i}")])
    }

    expect count_files_containing("swordfish") > 0
    expect ann.delete(incident).status() == 204
    if each(false, true) { crash_and_restart() }

    wait(24h + 1m)
    expect count_files_containing("swordfish") == 0
  })
}

test "someone who commands 100 incidents can't open another until they give one up" {
  with_server(() => {
    (ann, bo) = (sign_up("ann"), sign_up("bo"))
    incidents = List.filled_by(100, _ => open_incident(ann))
    _ = ann.put("{incidents[0]}/responders/bo", "")
    refused = ann.post("/incidents", `{"title":"One more"}`)
    expect refused.status() == 409 and refused.text_at("error") == "over_quota"
    expect not ann.get("/incidents").contains("One more")
    expect bo.post("/incidents", `{"title":"His own"}`).status() == 201

    if each(true, false) {
      _ = ann.delete(incidents[0])
    } else {
      _ = ann.put("{incidents[0]}/commander", `{"name":"bo"}`)
    }

    expect ann.post("/incidents", `{"title":"One more"}`).status() == 201
    expect ann.post("/incidents", `{"title":"Two more"}`).status() == 409
  })
}

fn open_titled(commander: TestClient, title: Str) -> scenarios.Reply {
  commander.post("/incidents", json.object().put("title", title).finish())
}

fn titles_in(page: scenarios.Reply) -> List<Text> {
  List.filled_by(page.int_at("incidents.size"), at => page.text_at("incidents.{at}.title"))
}

test "incidents are listed newest first, 100 at a time" {
  with_server(() => {
    (ann, bo) = (sign_up("ann"), sign_up("bo"))
    for n in 1..=100 { _ = open_titled(ann, "{n}") }
    _ = bo.put("/incidents/{open_titled(bo, "101").text_at("id")}/responders/ann", "")

    first = ann.get("/incidents")
    expect titles_in(first) == List.filled_by(100, at => "{101 - at}")
    last = ann.get("/incidents?from={first.text_at("next").percent_encode()}")
    expect titles_in(last) == ["1"] and not last.contains(`"next"`)
  })
}

test "a title has up to 1,000 letters, and isn't blank" {
  with_server(() => {
    ann = sign_up("ann")
    expect open_titled(ann, "a".repeat(1_000)).status() == 201
    expect open_titled(ann, "a".repeat(1_001)).status() == 400
    expect open_titled(ann, "   ").status() == 400
  })
}
