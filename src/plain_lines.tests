// A model of the ranking of lines, which asks every server about every line, and scores each on
// every pairing of servers.
import ./evidence { Side }
import ./plain_ignoring
import ./plain_incident { Incident }

// `lines` has all of the entry's, in order of their bytes.
pub data PlainEntry { path: Text, points_to: Side, separation: Int, lines: List<Text> }

pub fn lines_in(content: Str) -> List<Text> {
  var found = List<Text>(), line = ""
  for char in content.chars {
    if char == '\0' { return [] }
    if char == '\n' { found.push(replace(edit line, "")) } else { line.push_char(char) }
  }

  if line != "" { found.push(line) }
  found
}

pub fn names_on(incident: Incident, side: Side) -> List<Text> {
  incident.names().filter(name => incident.hosts[name].label.name == side.name)
}

// Whether the server has the line, or none if it's pending.
pub fn has_line(incident: Incident, name: Str, path: Str, line: Str) -> Bool? {
  host = incident.hosts[name]
  content = host.files.get(path) else return if host.is_finished { false } else { none }
  lines_in(content).has(line)
}

fn is_ignored(incident: Incident, path: Str, line: Str) -> Bool {
  incident.ignores.any(rule => {
    plain_ignoring.matches(rule.path, path) and plain_ignoring.matches(rule.line.trim(), line.trim())
  })
}

// Every entry that should be listed, in order.
pub fn entries(incident: Incident) -> List<PlainEntry> {
  var found = List<PlainEntry>()
  for path in incident.paths() {
    sent = incident.hosts.values().flat_map(host => lines_in(host.files.get(path) else ""))
    listed = Set.of(sent).keys().sorted().filter(line => not is_ignored(incident, path, line))
    alike = listed.group_by(line => {
      Side.all.map(side => names_on(incident, side).map(name => has_line(incident, name, path, line)))
    })

    for answers, lines in alike {
      var lean = 0
      for failing in answers[0] {
        for healthy in answers[1] {
          if failing == true and healthy == false { lean += 1 }
          if failing == false and healthy == true { lean -= 1 }
        }
      }

      points_to: Side = if lean > 0 { :failing } else { :healthy }
      if lean != 0 { found.push(PlainEntry { path, points_to, separation: lean.abs(), lines }) }
    }
  }

  found.sorted_by(entry => (-entry.separation, entry.path, entry.points_to.name, entry.lines[0]))
}
