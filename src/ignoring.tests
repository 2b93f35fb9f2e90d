fn is_one_variant(a: [u8], b: [u8]) -> Bool {
  fingerprint(a, ["host = *"]) == fingerprint(b, ["host = *"])
}

expect is_one_variant(
  "host = a\npool = 5\n",
  each("pool = 5\n", "pool = 5\nhost = b", "\thost = b\r\npool = 5\n"),
)

// A pattern matches a whole line, and every byte of the other lines counts.
expect not is_one_variant("db_host = a\n", "db_host = b\n")

expect not is_one_variant(
  "a\nb\n",
  each("b\na\n", "ab\n", "a\nb", "a\r\nb\r\n", " a\nb\n", "a\n\nb\n"),
)

expect not is_one_variant(concat([[0], "\nhost = a\n"]), concat([[0], "\nhost = b\n"]))

test "a rule applies only to the paths that it matches" {
  rules = [Rule { path: "*.conf", line: "a" }, Rule { path: "hosts", line: "b" }]
  expect patterns_for(rules, "nginx/nginx.conf") == ["a"]
  expect patterns_for(rules, "hosts") == ["b"]
  expect patterns_for(rules, each("hosts.deny", "old/hosts")).is_empty()
}

// A file that no rule applies to isn't read, and its digest serves as its fingerprint.
test "with no patterns, a fingerprint is the file's digest" (content: List<u8>) {
  expect fingerprint(content, []) == sha256.sha256(content)
}

test "a fingerprint is the hash of just the other lines" (lines: List<(Bool, u8)>) {
  var content = "", kept = ""
  for (is_host, value) in lines {
    line = if is_host { "host = {value}\n" } else { "pool = {value}\n" }
    content.add(line)
    if not is_host { kept.add(line) }
  }

  expect fingerprint(content, ["other", "host = *"]) == sha256.sha256(kept)
}
