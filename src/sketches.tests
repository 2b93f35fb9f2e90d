// Builds a fleet from a sketch, such as ["F a-", "h b-"], which has a row for each server.
// - A row starts with F, H or U for its label, in lower case if its upload is unfinished.
// - After the space comes a letter for its content at each path, or - if it has sent none.
// The servers are named s0, s1 and so on, and the paths p0, p1 and so on.
import random
import ./evidence { Clue }
import ./fleet { Copies, Fleet, Label, Server }

pub fn sketch(rows: [Text]) -> Fleet {
  var servers = List<Server>(), files = List<Copies>()
  for at, row in rows {
    label: Label = match row[0] {
      'F' | 'f' => :failing
      'H' | 'h' => :healthy
      else => :unknown
    }

    servers.push(Server { name: "s{at}", label, is_finished: row[0] is 'A'..='Z' })
    for file, letter in row.bytes[2..] {
      if file == files.size { files.push(Copies { path: "p{file}" }) }
      if letter != '-' { files[file].fingerprints[at] = [letter; 32] }
    }
  }

  Fleet { servers, files }
}

pub fn clue(file: Size, letter: u8) -> Clue {
  Clue { file, variant: if letter == '-' { :missing } else { :content([letter; 32]) } }
}

// Stands in for a file's download address.
pub fn address(server: Str, path: Str) -> Text { "{server}/{path}" }

// Most are small, so that there are ties. Some have more servers than fit in a word of a BitSet.
pub fn random_sketch(seed: u64) -> List<Text> {
  var rng = random.new(seed), rows = List<Text>()
  servers = if rng.below(10) == 0 { 70 } else { rng.below(12) }
  (paths, letters) = (1 + rng.below(7), 2 + rng.below(4))
  for _ in 0..servers {
    var row = "{Char("FFFHHHfhUu"[rng.below(10)])} "
    for _ in 0..paths { row.push_char(Char("ab-ac"[rng.below(letters)])) }
    rows.push(row)
  }

  rows
}
