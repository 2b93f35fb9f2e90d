// The files that one request uploads. They're hashed here, before the change that saves them, since
// other writers wait for that.
import sha256

pub type Digest = [u8; 32]

// A path has one spelling, so that the same file on two servers is always compared.
pub type FilePath = Text where is_file_path(it)

fn is_file_path(path: Str) -> Bool {
  path.size <= 1_024
    and path.bytes.all(c => c >= ' ' and c != 0x7f)
    and path.split('/').all(name => name != "" and name != "." and name != "..")
}

pub type Folder {
  pub readonly files: Map<FilePath, Digest> = Map(),
  contents: Map<Digest, List<u8>> = Map(),
}

pub fn Folder.new() -> Folder { Folder {} }

// Adds a file, or replaces the one at this path.
pub fn Folder.put(edit self, path: FilePath, content: [u8]) {
  digest = sha256.sha256(content)
  @files[path] = digest
  if not @contents.has(digest) { @contents[digest] = content }
}

pub fn Folder.content(self, digest: Digest) -> [u8] {
  @contents.get(digest) else panic("a folder has the content of each of its files")
}

expect is_file_path(each("hosts", "nginx/sites enabled/.default", `a\x2db.mount`, "..a/é"))
expect not is_file_path(each("", "/hosts", "a/", "a//b", "./a", "a/../b", "a\nb"))
