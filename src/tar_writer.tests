// Writes archives for tests. test/outage.sh tries those of the real tar.

pub fn entry(kind: u8, path: Str, body: [u8] = [], link: Str = "", prefix: Str = "") -> List<u8> {
  var header = List.filled(512, u8(0))
  fields = [(0, path), (148, "        "), (157, link), (257, "ustar"), (263, "00"), (345, prefix)]
  for (at, text) in fields { write(edit header, at, text) }
  write(edit header, 124, body.size.to_radix(8, 11))
  header[156] = kind
  write(edit header, 148, header.sum(byte => Int(byte)).to_radix(8, 7))
  concat([header, body, List.filled(body.size.round_up(512) - body.size, u8(0))])
}

fn write(edit header: List<u8>, at: Int, text: Str) {
  for i, byte in text.bytes { header[at + i] = byte }
}

// A record starts with its own size, which here has to have two digits.
pub fn pax_record(key: Str, value: Str) -> Text {
  rest = " {key}={value}\n"
  "{rest.size + 2}{rest}"
}

pub fn tar(entries: [List<u8>]) -> List<u8> {
  entries.flat_map(bytes => bytes) + List.filled(1024, u8(0))
}

pub fn tar_of_files(files: [(Str, Str)]) -> List<u8> {
  tar(files.map(((path, content)) => entry('0', path, content)))
}
