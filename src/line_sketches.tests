// Makes up incidents whose servers share some lines, and reads them without a store.
import random
import sha256
import ./fleet { Label, Server }
import ./folder { Digest }
import ./ignoring { Rule }
import ./lines { Contents }
import ./plain_incident { Host, Ignore, Incident }
import ./sketches { sketch }
import ./uploads { SentFile, Uploads }

const paths: List<Text> = ["b.conf", "a", "a.conf", "é", "B"]
const texts: List<Text> = ["on", "id = 1", "", "on\r", " id = é", "é", "On", "o"]
const ignores: List<(Text, Text)> = [("*.conf", "id = ?"), ("a*", ""), ("?", "on")]

fn random_content(edit rng: random.Rng) -> Text {
  picked = List.filled_by(rng.below(7), _ => texts[rng.below(texts.size)])
  block = List.filled_by(if rng.below(5) == 0 { 18 + rng.below(6) } else { 0 }, n => "k{30 - n}\n")
  block.join("") + picked.join("\n") + ["", "\n", "\n", "\n", "\n", "\n\0"][rng.below(6)]
}

// There are few contents, so that servers often agree, and paths often have the same ones.
pub fn random_incident(seed: u64) -> Incident {
  var rng = random.new(seed), incident = Incident {}
  contents = List.filled_by(1 + rng.below(6), _ => random_content(edit rng))
  for _ in 0..rng.below(12) {
    label = [Label.failing, :failing, :healthy, :healthy, :unknown][rng.below(5)]
    var host = Host { label, is_finished: rng.below(3) > 0 }
    for path in paths {
      if rng.below(5) > 0 { host.files[path] = contents[rng.below(contents.size)] }
    }

    incident.hosts["{["web", "Web"][rng.below(2)]}{rng.below(12)}"] = host
  }

  for (path, line) in ignores {
    if rng.below(3) == 0 { incident.ignores.push(Ignore { id: "", path, line }) }
  }

  incident
}

pub data Stored { by_digest: Map<Digest, List<u8>> = Map() }

pub Stored is Contents {
  spec fn stored(self, digest: Digest) -> [u8] { @by_digest.get(digest) else [] }
  fn content(self, digest: Digest) -> List<u8> { @by_digest[digest] }
}

pub fn uploads_of(incident: Incident) -> Uploads<Stored> {
  var servers = List<Server>(), contents = Stored {}
  var files = incident.paths().map(path => SentFile { path })
  for at, name in incident.names() {
    host = incident.hosts[name]
    servers.push(Server { name, label: host.label, is_finished: host.is_finished })
    for edit sent in files {
      content = host.files.get(sent.path) else continue
      sent.digests[at] = sha256.sha256(content)
      contents.by_digest[sha256.sha256(content)] = content.bytes
    }
  }

  rules = incident.ignores.map(rule => Rule { path: rule.path, line: rule.line })
  Uploads { servers, files, rules, contents }
}

// The uploads in a sketch (see sketches.tests). Reading any of their contents panics.
pub fn unreadable_uploads(rows: [Text], rules: [Rule] = []) -> Uploads<Stored> {
  fleet = sketch(rows)
  files = fleet.files.map(copies => SentFile { path: copies.path, digests: copies.fingerprints })
  Uploads { servers: fleet.servers, files, rules, contents: Stored {} }
}
