// A model of one incident, which keeps every server's files whole and works everything out afresh.
import codec
import sha256
import ./fleet { Label }
import ./plain_ignoring

pub data Host { label: Label = :unknown, is_finished: Bool = false, files: Map<Text, Text> = Map() }
pub data Ignore { id: Text, path: Text, line: Text }
pub data Incident { hosts: Map<Text, Host> = Map(), ignores: List<Ignore> = [] }

pub fn Incident.names(self) -> List<Text> { @hosts.keys().sorted() }

pub fn Incident.paths(self) -> List<Text> {
  Set.of(@hosts.values().flat_map(host => host.files.keys())).keys().sorted()
}

// The name of the server's variant, or "unknown".
pub fn Incident.variant(self, name: Str, path: Str) -> Text {
  host = @hosts[name]
  content = host.files.get(path) else return if host.is_finished { "missing" } else { "unknown" }
  patterns = @ignores.filter(rule => plain_ignoring.matches(rule.path, path)).map(rule => rule.line)
  codec.hex(sha256.sha256(plain_ignoring.remaining(content, patterns)))
}

// The path's known variants, each once.
pub fn Incident.variants(self, path: Str) -> List<Text> {
  Set.of(@names().map(name => @variant(name, path))).keys().filter(variant => variant != "unknown")
}

// What stands for this variant in `sketch`.
pub fn Incident.letter(self, path: Str, variant: Str) -> u8 {
  if variant is "missing" | "unknown" { return '-' }
  'a' + u8(@variants(path).find(variant) else panic("no server has that variant"))
}

// The rows of a sketch (see sketches.tests), in the order of `names` and `paths`.
pub fn Incident.sketch(self) -> List<Text> {
  @names().map(name => {
    host = @hosts[name]
    initial = host.label.name[..1]
    letters = @paths().map(path => "{Char(@letter(path, @variant(name, path)))}")
    "{if host.is_finished { initial.upper_ascii() } else { initial.lower_ascii() }} {letters.join("")}"
  })
}
