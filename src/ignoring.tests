import random
import ./plain_ignoring

fn is_one_variant(a: [u8], b: [u8]) -> Bool {
  fingerprint(a, ["host = *"]) == fingerprint(b, ["host = *"])
}

expect is_one_variant(
  "host = a\npool = 5\n",
  each("pool = 5\n", "pool = 5\nhost = b", "\thost = b\r\npool = 5\n"),
)

// A pattern matches a whole line, and every byte of the other lines counts.
expect not is_one_variant("db_host = a\n", "db_host = b\n")

expect not is_one_variant(
  "a\nb\n",
  each("b\na\n", "ab\n", "a\nb", "a\r\nb\r\n", " a\nb\n", "a\n\nb\n"),
)

expect not is_one_variant(concat([[0], "\nhost = a\n"]), concat([[0], "\nhost = b\n"]))

test "a rule applies only to the paths that it matches" {
  rules = [Rule { path: "*.conf", line: "a" }, Rule { path: "hosts", line: "b" }]
  expect patterns_for(rules, "nginx/nginx.conf") == ["a"]
  expect patterns_for(rules, "hosts") == ["b"]
  expect patterns_for(rules, each("hosts.deny", "old/hosts")).is_empty()
}

// A file that no rule applies to isn't read, and its digest serves as its fingerprint.
test "with no patterns, a fingerprint is the file's digest" (content: List<u8>) {
  expect fingerprint(content, []) == sha256.sha256(content)
}

test "a fingerprint is the hash of just the other lines" (lines: List<(Bool, u8)>) {
  var content = "", kept = ""
  for (is_host, value) in lines {
    line = if is_host { "host = {value}\n" } else { "pool = {value}\n" }
    content.add(line)
    if not is_host { kept.add(line) }
  }

  expect fingerprint(content, ["other", "host = *"]) == sha256.sha256(kept)
}

fn ignores(pattern: Str, line: Str) -> Bool {
  fingerprint("first\n{line}\nlast\n", [pattern]) == sha256.sha256("first\nlast\n")
}

test ignores {
  "id = ?", "id = 7"    => true
  "id = ?", "id = é"    => true
  "id = ?", "id = 77"   => false
  "id = ??", "id = é"   => false
  "id =?", "id = "      => false
  `a\*`, "a*"           => true
  `a\*`, "ab"           => false
  `a\?`, "a?"           => true
  `a\?`, "ab"           => false
  `a\\*`, `a\b`         => true
  `a\\*`, "a*"          => false
  `\a`, "a"             => true
  `a\`, `a\`            => true
  "[ab].", "ax"         => false
  "[ab].", "[ab]."      => true
  "Host", "host"        => false
  "", ""                => true
  "", " \t\r"           => true
  "", "a"               => false
  " \t", ""             => true
  "  a b\t", " a b \r"  => true
  "a b", "a  b"         => false
  "a *", "a"            => false
  "*.eu", "host = a.eu" => true
  "*.eu", "a.eu = host" => false
  "a*b", "a\nb"         => false
}

// In Latin-1, é is one byte, which isn't valid UTF-8.
test "a line needn't be UTF-8 to be ignored, or to count" {
  (one, other) = (concat(["caf", [0xe9]]), concat(["caf", [0xe8]]))
  expect fingerprint(one, [each("caf?", "caf*")]) == sha256.sha256("")
  expect fingerprint(one, ["café"]) != fingerprint(other, ["café"])
}

// Few and short, so that a pattern often matches a line, and two patterns often start alike.
fn random_text(edit rng: random.Rng, pieces: [Text], most: Size) -> Text {
  List.filled_by(rng.below(most + 1), _ => pieces[rng.below(pieces.size)]).join("")
}

const line_pieces: List<Text> = ["a", "a", "b", "é", " ", "\t", "\r", "*", "?", `\`]
const pattern_pieces: List<Text> = ["a", "a", "b", "é", " ", "*", "*", "?", `\`]

test "a fingerprint is the hash of the lines that the model leaves" (seed: u64) {
  var rng = random.new(seed)
  for _ in 0..20 {
    patterns = List.filled_by(rng.below(5), _ => random_text(edit rng, pattern_pieces, 4))
    content = List.filled_by(rng.below(12), _ => random_text(edit rng, line_pieces, 4)).join("\n")
    expect fingerprint(content, patterns)
      == sha256.sha256(plain_ignoring.remaining(content, patterns))
  }
}

test "a path's patterns are those of the rules that the model matches to it" (seed: u64) {
  var rng = random.new(seed)
  pieces: List<Text> = ["a", "a", "é", "a/a", " ", "*", "?", `\`]
  rules = List.filled_by(8, i => Rule { path: random_text(edit rng, pieces, 2) + "*", line: "{i}" })
    + pieces.map(piece => Rule { path: piece, line: piece })
  for _ in 0..20 {
    path = random_text(edit rng, pieces, 3)
    expect patterns_for(rules, path)
      == rules.filter(rule => plain_ignoring.matches(rule.path, path)).map(rule => rule.line)
  }
}
