// Takes two incidents through random uploads, labels, finishes, deletions, ignore rules and
// crashes, and compares all that the server then says about them with a model.
import codec
import json
import random
import sha256
import server/scenarios { TestClient }
import ./differences { Difference, Differences, Names, PathVariants }
import ./evidence { Side }
import ./fleet { Label }
import ./line_report { LineReport }
import ./plain_incident { Host, Ignore, Incident }
import ./plain_lines
import ./plain_ranking { Mark }
import ./report { Finding, Page, Report }
import ./scenes { crash_and_restart, open_incident, put_file, sign_up, upload, with_server }
import ./state { FileView, ServerView }
import ./testimony { Testimony, Totals }

// Some names start with others, and their order isn't the one in which they're listed.
const servers: List<Text> = ["web2", "web1", "web10", "web1.eu", "Web1", "db:1", "db", "a"]
const paths: List<Text> = ["b.conf", "a", "a/é b.conf", "a.conf*"]

const contents: List<Text> = [
  "id = 1\npool = 5\n",
  "id = 22\npool = 50\n",
  "pool = 5\n\n  id = é\r\n",
  "id = 1\n",
  "",
  "\0\nid = 1\n",
]

const path_patterns: List<Text> = ["*", "*.conf", "?", `a.conf\*`, "a/? *"]
const line_patterns: List<Text> = ["id = *", " id = ? ", "", "pool = 5?", `*\0`]

data Outage { client: TestClient, address: Text, model: Incident = Incident {} }

test "the server agrees with a model, whatever is done to an incident" (seed: u64) with scenarios {
  set_time_limit(5m)
  with_server(() => {
    ann = sign_up("ann")
    var rng = random.new(seed)
    var outages = List.filled_by(2, _ => Outage { client: ann, address: open_incident(ann) })
    for _ in 0..3 {
      for _ in 0..14 {
        outages[if rng.below(5) == 0 { 1 } else { 0 }].take_step(edit rng)
      }

      if rng.below(4) == 0 { crash_and_restart() }

      for outage in outages {
        outage.expect_files()
        outage.expect_variants()
        (offset, limit) = (rng.below(3), 1 + rng.below(3))
        outage.expect_explanations(offset, limit)
        outage.expect_lines(offset, limit, 0)
        outage.expect_lines(offset, limit, 1 + rng.below(2))
      }
    }
  })
}

// ## Steps

// Favors the first items, so that servers often agree.
fn pick(edit rng: random.Rng, items: [Text]) -> Text {
  items[rng.below(if rng.below(3) == 0 { items.size } else { 2 })]
}

fn Outage.take_step(edit self, edit rng: random.Rng) {
  name = servers[rng.below(servers.size)]
  label: Label = [Label.failing, :failing, :healthy, :healthy, :unknown][rng.below(5)]
  (address, is_there) = ("{@address}/servers/{name}", @model.hosts.has(name))
  match rng.below(14) {
    0..=6 => {
      files = paths.filter(_ => rng.below(5) > 0).map(path => (path, pick(edit rng, contents)))
      @send_folder(name, files, if rng.below(5) > 0 { label } else { none }, rng.below(2) == 0)
    }
    7 => {
      (path, content) = (paths[rng.below(paths.size)], pick(edit rng, contents))
      status = put_file(@client, @address, name, path, content).status()
      edit host = @model.hosts.get_or_insert(name, Host {})
      expect status == if host.is_finished { 409 } else { 200 }
      if not host.is_finished { host.files[path] = content }
    }
    8 => {
      expect @client.put(address, json.object().put("label", label.name).finish()).status() == 200
      @model.hosts.get_or_insert(name, Host {}).label = label
    }
    9 => {
      expect @client.post("{address}/finish", "").status() == if is_there { 200 } else { 404 }
      if edit @model.hosts.get(name) is some(host) { host.is_finished = true }
    }
    10 => {
      expect @client.delete(address).status() == if is_there { 204 } else { 404 }
      _ = @model.hosts.swap_remove(name)
    }
    11 | 12 => {
      (path, line) = (pick(edit rng, path_patterns), pick(edit rng, line_patterns))
      body = json.object().put("path", path).put("line", line).finish()
      id = @client.post("{@address}/ignores", body).text_at("id")
      @model.ignores.push(Ignore { id, path, line })
    }
    else => if not @model.ignores.is_empty() {
      rule = @model.ignores.remove(rng.below(@model.ignores.size))
      expect @client.delete("{@address}/ignores/{rule.id}").status() == 204
    }
  }
}

fn Outage.send_folder(edit self, name: Str, files: [(Text, Text)], label: Label?, finish: Bool) {
  query = "label={label?.name else ""}&finish={finish}"
  reply = upload(@client, @address, name, query, files.map(file => (file.0[..], file.1[..])))
  edit host = @model.hosts.get_or_insert(name, Host {})
  expect reply.status() == if host.is_finished { 409 } else { 200 }
  if host.is_finished { return }
  for (path, content) in files { host.files[path] = content }
  host.label = label else host.label
  host.is_finished = finish
}

// ## What the server should say

fn Outage.get(self, route: Str) -> scenarios.Reply { @client.get("{@address}{route}") }

fn Outage.expect_files(self) {
  expect @get("/servers").json_at("servers") == json.encode(@model.names().map(name => {
    Host { label, is_finished, files } = @model.hosts[name]
    ServerView { name, label, is_finished, files: files.size }
  }))

  for name, host in @model.hosts {
    listed = host.files.keys().sorted().map(path => {
      content = host.files[path]
      FileView { path, sha256: codec.hex(sha256.sha256(content)), size: content.size }
    })

    expect @get("/servers/{name}/files").json_at("files") == json.encode(listed)
  }

  stored = Set.of(@model.hosts.values().flat_map(host => host.files.values())).keys()
  usage = @get("")
  expect usage.int_at("usage.stored_files") == stored.size
  expect usage.int_at("usage.stored_bytes") == stored.sum(content => content.size)
}

fn Outage.names_with(self, path: Str, variant: Str) -> Names {
  found = @model.names().filter(name => @model.variant(name, path) == variant)
  [failing, healthy, unknown] = [Label.failing, :healthy, :unknown].map(label => {
    found.filter(name => @model.hosts[name].label == label)
  }) else panic("there are three labels")

  Names { failing, healthy, unknown }
}

fn Outage.expect_variants(self) {
  for path in paths {
    reply = @get("/variants?path={path.percent_encode()}")
    expect reply.status() == if @model.paths().has(path) { 200 } else { 404 }
    if reply.status() == 404 { continue }

    PathVariants { variants, pending, .. } = json.decode<PathVariants>(reply.body)
    expect variants.map(group => group.variant).sorted() == @model.variants(path).sorted()
    for group in variants { expect group.servers == @names_with(path, group.variant) }
    expect pending == @names_with(path, "unknown")
    expect variants
      .map(group => group.servers)
      .is_sorted_by(names => -(names.failing.size + names.healthy.size + names.unknown.size))
  }

  differing = @model.paths()
    .map(path => Difference { path, variants: @model.variants(path).size })
    .filter(difference => difference.variants > 1)
  for first in ["", "a/"] {
    expect json.decode<Differences>(@get("/differences?from={first}").body)
      == Differences { paths: differing.filter(found => found.path >= first), next: none }
  }
}

fn Outage.totals(self) -> Totals {
  Totals {
    failing: @model.hosts.count((_, host) => host.label is :failing),
    healthy: @model.hosts.count((_, host) => host.label is :healthy),
    unknown: @model.hosts.count((_, host) => host.label is :unknown),
  }
}

fn Outage.expect_explanations(self, offset: Size, limit: Size) {
  (whole, rows) = (json.decode<Report>(@get("/explanations?limit=100").body), @model.sketch())
  totals = @totals()
  expect whole.servers == totals and whole.searched_all_pairs
  window = json.decode<Report>(@get("/explanations?offset={offset}&limit={limit}").body)
  for (page, part, separations) in [
    (whole.singles, window.singles, plain_ranking.singles(rows)),
    (whole.pairs, window.pairs, plain_ranking.pairs(rows)),
  ] {
    names = page.explanations.map(finding => @name_of(finding))
    expect names.sorted() == separations.keys().sorted() and not page.has_more
    expect names.is_sorted_by(name => -separations[name])
    for at, finding in page.explanations {
      expect finding.score == F64(separations[names[at]]) / F64(totals.failing * totals.healthy)
      for side in Side.all { @expect_side(finding, side, rows) }
    }

    rest = page.explanations[min(offset, names.size)..]
    expect part == Page { explanations: rest.first_items(limit), has_more: rest.size > limit }
  }
}

fn Outage.marks_of(self, finding: Finding) -> List<Mark> {
  finding.variants.map(named => {
    file = @model.paths().find(named.path) else panic("no server has that path")
    (file, @model.letter(named.path, named.variant))
  })
}

fn Outage.name_of(self, finding: Finding) -> Text {
  plain_ranking.name_of(if finding.points_to is :failing { 1 } else { -1 }, @marks_of(finding))
}

fn Outage.expect_side(self, finding: Finding, side: Side, rows: [Text]) {
  marks = @marks_of(finding)
  var supporting = List<Text>(), against = List<Text>(), pending = 0
  for at, name in @model.names() {
    if @model.hosts[name].label.name != side.name { continue }
    match plain_ranking.has_marks(rows[at], marks) {
      none => pending += 1
      some(has) if has == (side == finding.points_to) => supporting.push(name)
      some(_) => against.push(name)
    }
  }

  (said, chosen) = match side {
    :failing => (finding.failing, finding.representatives.failing)
    :healthy => (finding.healthy, finding.representatives.healthy)
  }

  expect said == Testimony {
    supporting: supporting.size,
    contradicting: against.size,
    pending,
    contradicting_servers: against,
  }

  expect supporting.has(chosen.server)
  expect chosen.files.map(file => file.path) == finding.variants.map(named => named.path)
  for file in chosen.files {
    expect file.variant == @model.variant(chosen.server, file.path)
    expect file.download.map(address => @client.get(address).body)
      == @model.hosts[chosen.server].files.get(file.path)
  }
}

fn Outage.expect_lines(self, offset: Size, limit: Size, context: Size) {
  all = plain_lines.shown_entries(@model, context, (server, path) => {
    "{@address}/servers/{server}/file?path={path.percent_encode()}"
  })

  route = if context == 0 { "/lines?" } else { "/lines?context={context}&" }
  expect json.decode<LineReport>(@get("{route}limit=100").body)
    == LineReport { servers: @totals(), explanations: all, has_more: false }
  for path in paths {
    reply = @get("{route}path={path.percent_encode()}&offset={offset}&limit={limit}")
    expect reply.status() == if @model.paths().has(path) { 200 } else { 404 }
    if reply.status() == 404 { continue }

    own = all.filter(entry => entry.path == path)
    rest = own[min(offset, own.size)..]
    expect json.decode<LineReport>(reply.body) == LineReport {
      servers: @totals(),
      explanations: rest.first_items(limit),
      has_more: rest.size > limit,
    }
  }

  for entry in all {
    sides = entry.representatives
    address = (if entry.points_to is :failing { sides.failing } else { sides.healthy }).download
    downloaded = @client.get(address else panic("a supporter sent the file")).body
    for line in entry.lines {
      expect downloaded.split('\n').get(line.number - 1) == line.text
      for near in (line.before else []) + (line.after else []) {
        expect downloaded.split('\n').get(near.number - 1) == near.text
      }
    }
  }
}
