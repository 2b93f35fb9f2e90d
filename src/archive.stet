// Reads a tar archive in the ustar, GNU or pax format. An archive that's cut short or only partly
// understood is refused, since the files that were lost would count as missing.

const block_size = 512

pub type Item =
  | file([u8])
  | symbolic_link([u8])
  | hard_link([u8])  // another name for an earlier entry
  | other            // a directory, a device or a pipe, which has no content

pub data Entry { path: List<u8>, item: Item }

pub type Error = not_tar | cut_short | unsupported

// What the extension headers before an entry say about it, in place of its own header. An entry may
// have several, and each changes only what it gives.
data Overrides { path: [u8]? = none, link: [u8]? = none, size: Int? = none }

pub fn read(archive: [u8]) -> List<Entry> {
  var entries = List<Entry>(), rest = archive, overrides = Overrides {}
  loop {
    header = rest.slice(0, block_size) else fail Error.cut_short
    if is_zeros(header) { break }
    check_sum(header)

    kind = header[156]
    size = match kind {
      '1'..='6' => 0
      '0' | '7' | 0 => overrides.size else octal(header[124..136])
      'L' | 'K' | 'x' | 'g' => octal(header[124..136])
      else => fail Error.unsupported
    }

    if size > rest.size - block_size { fail Error.cut_short }
    body = rest[block_size..block_size + size]
    rest = rest.slice(block_size + size.round_up(block_size), rest.size) else fail Error.cut_short
    match kind {
      'L' => overrides.path = before_nul(body)
      'K' => overrides.link = before_nul(body)
      'x' => overrides = read_pax(body, overrides)
      'g' => {}  // about the whole archive, such as the commit that it came from
      else => {
        entries.push(entry_of(header, body, overrides))
        overrides = Overrides {}
      }
    }
  }

  lacks_an_entry = overrides != Overrides {}
  if lacks_an_entry or rest.size < 2 * block_size { fail Error.cut_short }
  if not is_zeros(rest) { fail Error.not_tar }
  entries
}

fn entry_of(header: [u8], body: [u8], overrides: Overrides) -> Entry {
  path = if overrides.path is some(long) { copy long } else { path_in(header) }
  link = overrides.link else before_nul(header[157..257])
  item: Item = match header[156] {
    '1' => :hard_link(link)
    '2' => :symbolic_link(link)
    '3'..='6' => :other
    // Older tars mark a directory only by its last slash.
    else => if body.is_empty() and path.ends_with("/") { :other } else { :file(body) }
  }

  Entry { path, item }
}

fn path_in(header: [u8]) -> List<u8> {
  // GNU's format has other fields where ustar has the start of a long path.
  (prefix, name) = (before_nul(header[345..500]), before_nul(header[..100]))
  has_prefix = before_nul(header[257..263]) == "ustar".bytes and not prefix.is_empty()
  if has_prefix { concat([prefix, "/", name]) } else { copy name }
}

// Each record is "SIZE KEY=VALUE\n", where SIZE counts the whole record.
fn read_pax(records: [u8], earlier: Overrides) -> Overrides {
  var overrides = earlier, rest = records
  while not rest.is_empty() {
    digits = rest.cut(' ').0
    size = digits.parse_digits(10) else fail Error.not_tar
    record = rest.slice(digits.size + 1, size)?.strip_suffix("\n") else fail Error.not_tar
    (key, some(value)) = record.cut('=') else fail Error.not_tar
    if key.starts_with("GNU.sparse.") { fail Error.unsupported }
    if key == "path".bytes { overrides.path = value }
    if key == "linkpath".bytes { overrides.link = value }
    if key == "size".bytes {
      overrides.size = value.parse_digits(10) else fail Error.not_tar
    }

    rest = rest[size..]
  }

  overrides
}

// The sum is taken as if its own field held spaces.
fn check_sum(header: [u8]) {
  sum = header[..148].sum(byte => Int(byte)) + 8 * 32 + header[156..].sum(byte => Int(byte))
  if octal(header[148..156]) != sum { fail Error.not_tar }
}

fn octal(field: [u8]) -> Int {
  before_nul(field).trim().parse_digits(8) else fail Error.not_tar
}

fn before_nul(field: [u8]) -> [u8] { field.cut(0).0 }
fn is_zeros(bytes: [u8]) -> Bool { bytes.all(byte => byte == 0) }
