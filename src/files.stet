// Each server's files. A file refers to its content by digest, so an incident stores each content
// once, and keeps it for as long as any of its files has it.
part of state

// Other writers wait while an upload reads the stored contents that it adds or replaces. These two
// bound that.
const max_files_per_server = 10_000
const max_mib_per_server = 128

const max_files = 2_000_000
const max_versions = 200_000  // This bounds the size of a comparison.
const max_stored_mib = 1_024

data File { digest: Digest, size: Size }
data ContentIndexes { bytes: store.Index<Text> }

ContentIndexes is store.Indexes<(Text, Digest), List<u8>> {
  fn add_keys(edit self, key: (Text, Digest), content: List<u8>) {
    @bytes.add_amount(key.0, content.size)
  }
}

pub data Usage is Json { files: Int, stored_files: Int, stored_bytes: Int }

fn State.usage(self, incident: Str) -> Usage {
  Usage {
    files: @files.count_under(incident),
    stored_files: @contents.count_under(incident),
    stored_bytes: @contents.sum_by(it => it.bytes, incident),
  }
}

pub data FileView is Json { path: Text, sha256: Text, size: Size }

pub fn State.files_of(self, by: Responder, server: Str) -> List<FileView> {
  if not @servers.has((by.incident, server)) { fail error.not_found() }
  @files.all().under((by.incident, server)).to_list().map(((key, file)) => {
    FileView { path: key.2, sha256: codec.hex(file.digest), size: file.size }
  })
}

pub fn State.download(self, by: Responder, server: Str, path: Str) -> List<u8> {
  claim match @files.row((by.incident, server, path)) {
    some(file) if @servers.row((by.incident, server)) is not none => succeeds
      and if @is_intact() { sha256_of(result) == file.digest }
    else => fails
  }

  if not @servers.has((by.incident, server)) { fail error.not_found() }
  @content(by.incident, error.found(@files.get((by.incident, server, path))).digest)
}

fn State.content(self, incident: Str, digest: Digest) -> List<u8> {
  @contents.get((incident, digest)) else panic("a content is kept while any file has it")
}

fn State.needs(self, incident: Str, digest: Digest) -> Bool {
  @versions.count_under((incident, digest)) > 0
}

// Adds the folder's files to an unfinished upload, in place of any at the same paths.
pub fn State.upload(edit self, by: Responder, server: ServerName, folder: Folder) {
  claim if (old self).is_intact() { @is_intact() }

  claim if succeeds {
    @files.count_under(by.incident) <= 2_000_000 and @versions.count_under(by.incident) <= 200_000
  }

  // Each of the folder's files is saved, and every other file stays as it was.
  claim if succeeds {
    every key: (Text, Text, Text) {
      if key.0 == by.incident and key.1 == server and folder.files.get(key.2) is some(digest) {
        @files.row(key)?.digest == digest
      } else {
        @files.row(key) == (old self).files.row(key)
      }
    }
  }

  incident = by.incident
  @note_server(by, server, label: none)
  if @has_finished(incident, server) {
    fail error.conflict(
      "this upload is finished, so delete the server to start again",
      code: "upload_finished",
    )
  }

  @check_server_quotas(incident, server, folder)
  for path, digest in folder.files {
    invariant every key: (Text, Text, Text) {
      if key.0 == incident
          and key.1 == server
          and folder.files.get(key.2) is some(sent)
          and not _rest.has(key.2) {
        @files.row(key)?.digest == sent
      } else {
        @files.row(key) == (old self).files.row(key)
      }
    }

    if @remove_file(incident, server, path) is some(replaced) {
      @remove_if_unneeded(incident, replaced.digest)
    }

    @add_file(incident, server, path, digest, folder.content(digest))
  }

  @check_incident_quotas(incident)
}

// This comes before the folder is saved, so that other writers never wait for one that's much too
// large. With hard links, 40 MiB of tar can be hundreds of GB of files.
fn State.check_server_quotas(self, incident: Str, server: Str, folder: Folder) {
  added = folder.files.count((path, _) => not @files.has((incident, server, path)))
  if added > max_files_per_server - @files.count_under((incident, server)) {
    fail over_quota("a server has at most {max_files_per_server} files")
  }

  var bytes = @files.all().under((incident, server)).values().sum(file => file.size)
  for path, digest in folder.files {
    bytes += folder.content(digest).size - (@files.get((incident, server, path))?.size else 0)
  }

  if bytes > max_mib_per_server << 20 {
    fail over_quota("a server has at most {max_mib_per_server} MiB of files")
  }
}

fn State.check_incident_quotas(self, incident: Str) {
  if @files.count_under(incident) > max_files {
    fail over_quota("an incident has at most {max_files} files")
  }

  if @versions.count_under(incident) > max_versions {
    fail over_quota("an incident has at most {max_versions} files that differ in path or content")
  }

  if @contents.sum_by(it => it.bytes, incident) > max_stored_mib << 20 {
    fail over_quota("an incident stores at most {max_stored_mib} MiB")
  }
}

fn State.add_file(edit self, incident: Str, server: Str, path: Str, digest: Digest, content: [u8]) {
  claim if (old self).is_intact() and sha256_of(content) == digest { @is_intact() }

  @files.insert((incident, server, path), File { digest, size: content.size })
  @versions.put((incident, digest, path), (@versions.get((incident, digest, path)) else 0) + 1)
  if not @contents.has((incident, digest)) { @contents.insert((incident, digest), content) }
}

// Does nothing if there's no such file. It returns the file if no other has its content, and the
// caller then sees to that.
fn State.remove_file(edit self, incident: Str, server: Str, path: Str) -> File? {
  claim if (old self).is_intact() { @is_intact() }

  file = try @files.get((incident, server, path))
  @files.remove((incident, server, path))
  copies = @versions.get((incident, file.digest, path)) else panic("every file is counted")
  if copies > 1 {
    @versions.put((incident, file.digest, path), copies - 1)
    return none
  }

  @versions.remove((incident, file.digest, path))
  if @needs(incident, file.digest) { none } else { file }
}

fn State.remove_if_unneeded(edit self, incident: Str, digest: Digest) {
  claim if (old self).is_intact() { @is_intact() }

  if not @needs(incident, digest) { @contents.remove((incident, digest)) }
}
