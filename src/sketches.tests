// Builds a fleet from a sketch, such as ["F a-", "h b-"], which has a row for each server.
// - A row starts with F, H or U for its label, in lower case if its upload is unfinished.
// - After the space comes a letter for its content at each path, or - if it has sent none.
// The servers are named s0, s1 and so on, and the paths p0, p1 and so on.
import ./evidence { Clue }
import ./fleet { Copies, Fleet, Label, Server }

pub fn sketch(rows: [Text]) -> Fleet {
  var servers = List<Server>(), files = List<Copies>()
  for at, row in rows {
    label: Label = match row[0] {
      'F' | 'f' => :failing
      'H' | 'h' => :healthy
      else => :unknown
    }

    servers.push(Server { name: "s{at}", label, is_finished: row[0] is 'A'..='Z' })
    for file, letter in row.bytes[2..] {
      if file == files.size { files.push(Copies { path: "p{file}" }) }
      if letter != '-' { files[file].fingerprints[at] = [letter; 32] }
    }
  }

  Fleet { servers, files }
}

pub fn clue(file: Size, letter: u8) -> Clue {
  Clue { file, variant: if letter == '-' { :missing } else { :content([letter; 32]) } }
}
