// The files that one request uploads. They're hashed here, before the change that saves them, since
// other writers wait for that.
import error
import sha256 { sha256_of }
import ./archive

pub type Digest = [u8; 32]

// A path has one spelling, so that the same file on two servers is always compared.
pub type FilePath = Text where is_file_path(it)

fn is_file_path(path: Str) -> Bool {
  path.size <= 1_024
    and path.bytes.all(c => c >= ' ' and c != 0x7f)
    and path.split('/').all(name => name != "" and name != "." and name != "..")
}

pub type Folder {
  pub readonly files: Map<FilePath, Digest> = Map(),
  contents: Map<Digest, List<u8>> = Map(),
}
  claim every digest, content in @contents { sha256_of(content) == digest }
  claim every _, digest in @files { @contents.has(digest) }

pub fn Folder.new() -> Folder { Folder {} }

// Adds a file, or replaces the one at this path.
pub fn Folder.put(edit self, path: FilePath, content: [u8]) {
  claim @files.get(path) is some(digest) and sha256_of(content) == digest

  digest = sha256.sha256(content)
  @files[path] = digest
  if not @contents.has(digest) { @contents[digest] = content }
}

pub fn Folder.content(self, digest: Digest) -> [u8] {
  claim sha256_of(result) == digest

  @contents.get(digest) else panic("a folder has the content of each of its files")
}

pub fn Folder.from_tar(bytes: [u8]) -> Folder {
  entries = archive.read(bytes) catch problem { fail refusal(problem) }
  var folder = Folder {}, left_out = Set<List<u8>>()
  for at, entry in entries {
    match entry.item {
      :file(content) => folder.put(path_in_entry(entry.path, at), content)
      :symbolic_link(target) => {
        folder.put(path_in_entry(entry.path, at), concat(["symbolic link to ", target, "\n"]))
      }
      :hard_link(target) => {
        if folder.files.get(path_in_entry(target, at)) is some(digest) {
          folder.files[path_in_entry(entry.path, at)] = digest
        } else if not left_out.has(target) {
          fail refusal(:not_tar)
        }
      }
      :other => left_out.add(entry.path)
    }
  }

  folder
}

// `at` is the entry's position, which lets the sender find it with `tar -t`.
fn path_in_entry(written: [u8], at: Size) -> FilePath {
  names = written.split('/').filter(name => not name.is_empty() and name != ".".bytes)
  if names.join("/").utf8() is some(text) and FilePath.of(text) is some(path) { return path }
  fail error.bad_request(
    "entry {at + 1} needs a path of up to 1,024 bytes of UTF-8, with no .. or control character",
    code: "bad_archive",
  )
}

fn refusal(problem: archive.Error) -> error.Error {
  reason: error.Sentence = match problem {
    :not_tar => "the body isn't one valid, uncompressed tar archive"
    :cut_short => "the body isn't a whole, uncompressed tar archive"
    :unsupported => "the archive has a kind of entry that can't be read, such as a sparse file"
  }

  error.bad_request(reason, code: "bad_archive")
}
