// A model of the ranking of lines, which asks every server about every line, and scores each on
// every pairing of servers.
import ./evidence { Side }
import ./line_report { Entry, Supporter, Supporters }
import ./plain_ignoring
import ./plain_incident { Incident }
import ./representatives { Locate }
import ./shown_lines { Neighbor, ShownLine }
import ./testimony { Testimony }

// `lines` has all of the entry's, in order of their bytes.
pub data PlainEntry { path: Text, points_to: Side, separation: Int, lines: List<Text> }

fn lines_in(content: Str) -> List<Text> {
  var found = List<Text>(), line = ""
  for char in content.chars {
    if char == '\0' { return [] }
    if char == '\n' { found.push(replace(edit line, "")) } else { line.push_char(char) }
  }

  if line != "" { found.push(line) }
  found
}

fn names_on(incident: Incident, side: Side) -> List<Text> {
  incident.names().filter(name => incident.hosts[name].label.name == side.name)
}

// Whether the server has the line, or none if it's pending.
fn has_line(incident: Incident, name: Str, path: Str, line: Str) -> Bool? {
  host = incident.hosts[name]
  content = host.files.get(path) else return if host.is_finished { false } else { none }
  lines_in(content).has(line)
}

fn is_ignored(incident: Incident, path: Str, line: Str) -> Bool {
  incident.ignores.any(rule => {
    plain_ignoring.matches(rule.path, path)
      and plain_ignoring.matches(rule.line.trim(), line.trim())
  })
}

// Every entry that should be listed, in order.
pub fn entries(incident: Incident) -> List<PlainEntry> {
  var found = List<PlainEntry>()
  for path in incident.paths() {
    sent = incident.hosts.values().flat_map(host => lines_in(host.files.get(path) else ""))
    listed = Set.of(sent).keys().sorted().filter(line => not is_ignored(incident, path, line))
    alike = listed.group_by(line => {
      Side.all.map(
        side => names_on(incident, side).map(name => has_line(incident, name, path, line))
      )
    })

    for answers, lines in alike {
      var lean = 0
      for failing in answers[0] {
        for healthy in answers[1] {
          if failing == true and healthy == false { lean += 1 }
          if failing == false and healthy == true { lean -= 1 }
        }
      }

      points_to: Side = if lean > 0 { :failing } else { :healthy }
      if lean != 0 {
        found.push(PlainEntry { path, points_to, separation: lean.abs(), lines })
      }
    }
  }

  found.sorted_by(entry => (-entry.separation, entry.path, entry.points_to.name, entry.lines[0]))
}

// What a responder should be shown of each entry, if no line is long enough to be cut.
pub fn shown_entries(incident: Incident, context: Size, locate: Locate) -> List<Entry> {
  pairings = names_on(incident, :failing).size * names_on(incident, :healthy).size
  entries(incident).map(entry => {
    (failing, first_failing) = testimony(incident, entry, :failing, locate)
    (healthy, first_healthy) = testimony(incident, entry, :healthy, locate)
    server = if entry.points_to is :failing { first_failing.server } else { first_healthy.server }
    file = lines_in(incident.hosts[server].files[entry.path])
    showable = List
      .filled_by(file.size, at => Neighbor { text: file[at], is_cut: false, number: at + 1 })
      .filter(line => not is_ignored(incident, entry.path, line.text))
    lines = entry.lines.map(text => {
      number = 1 + (file.find(text) else panic("a supporter has it"))
      var shown = ShownLine { text, is_cut: false, number }
      if context > 0 {
        shown.before = showable.filter(line => line.number < number).last_items(context)
        shown.after = showable.filter(line => line.number > number).first_items(context)
      }

      shown
    })

    Entry {
      path: entry.path,
      points_to: entry.points_to,
      score: F64(entry.separation) / F64(pairings),
      failing,
      healthy,
      representatives: Supporters { failing: first_failing, healthy: first_healthy },
      line_count: lines.size,
      lines: lines.sorted_by(line => line.number).first_items(20),
    }
  })
}

fn testimony(
  incident: Incident,
  entry: PlainEntry,
  side: Side,
  locate: Locate,
) -> (Testimony, Supporter) {
  var supporting = List<Text>(), against = List<Text>(), pending = 0
  for name in names_on(incident, side) {
    match has_line(incident, name, entry.path, entry.lines[0]) {
      none => pending += 1
      some(has) if has == (side == entry.points_to) => supporting.push(name)
      some(_) => against.push(name)
    }
  }

  server = supporting[0]
  (
    Testimony {
      supporting: supporting.size,
      contradicting: against.size,
      pending,
      contradicting_servers: against,
    },
    Supporter {
      server,
      download: incident.hosts[server].files.get(entry.path).map(_ => locate(server, entry.path)),
    },
  )
}
