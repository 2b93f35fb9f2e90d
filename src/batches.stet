// Groups the files whose lines can be read together. A content may be at thousands of paths, and
// this saves reading it again for each.
import ./folder { Digest }
import ./ignoring { is_ignored, patterns_for }
import ./line_evidence { has_line, is_ignored_in, sent }
import ./lines { Contents, HoldersByLine, is_rising }
import ./uploads { Uploads }

// Files that have the same patterns, and the same contents on the failing and healthy servers.
pub data Batch { files: List<Size>, digests: List<Digest> }

// Whether reading the batch gives this file's lines.
pub spec fn Batch.serves(self, uploads: Uploads<any Contents>, file: Int) -> Bool {
  @files.size > 0 and are_its_contents(@digests, uploads, file) and every line: List<u8> {
    is_ignored_in(uploads, file, line) == is_ignored_in(uploads, @files[0], line)
  }
}

// Whether these include what each failing and healthy server sent, and have no repeats.
pub spec fn are_its_contents(digests: [Digest], uploads: Uploads<any Contents>, file: Int) -> Bool {
  (every at, server in uploads.servers {
    if server.label != :unknown and sent(uploads, file, at) is some(digest) { digests.has(digest) }
  })
    and every i, digest in digests {
      every j in 0..i { digests[j] != digest }
    }
}

// Whether a server has a line just if it sent the content at one of the line's holders, and no line
// that counts is left out.
pub spec fn are_its_lines(
  by_line: HoldersByLine,
  digests: [Digest],
  uploads: Uploads<any Contents>,
  file: Int,
) -> Bool {
  every line: List<u8> {
    match by_line.get(line) {
      some(holders) => not is_ignored_in(uploads, file, line)
        and is_rising(holders.items(), digests.size)
        and every at, server in uploads.servers {
          server.label is :unknown
            or has_line(uploads, file, at, line)
              == any i in holders.items() { digests.get(i) == sent(uploads, file, at) }
        }
      none => is_ignored_in(uploads, file, line) or every at, server in uploads.servers {
        server.label is :unknown or not has_line(uploads, file, at, line)
      }
    }
  }
}

pub fn batches_of(uploads: Uploads<any Contents>, files: [Size]) -> List<Batch> {
  claim every batch in result {
    every file in batch.files { batch.serves(uploads, file) }
  }

  claim every file in files {
    any batch in result { batch.files.has(file) }
  }

  var groups = Map<List<Digest>, List<Size>>()
  for done, file in files {
    invariant every digests, group in groups {
      every member in group { are_its_contents(digests, uploads, member) }
    }

    invariant every earlier in files[..done] {
      any _, group in groups { group.has(earlier) }
    }

    groups.get_or_insert(digests_of(uploads, file), []).push(file)
  }

  var found = List<Batch>()
  for digests, same_contents in groups {
    invariant every batch in found {
      every file in batch.files { batch.serves(uploads, file) }
    }

    invariant every key, group in groups {
      _rest.has(key) or every file in group {
        any batch in found { batch.files.has(file) }
      }
    }

    found.append(by_patterns(uploads, same_contents, digests))
  }

  found
}

fn by_patterns(uploads: Uploads<any Contents>, files: [Size], digests: [Digest]) -> List<Batch> {
  claim if every file in files { are_its_contents(digests, uploads, file) } {
    every batch in result {
      every file in batch.files { batch.serves(uploads, file) }
    }
  }

  claim every file in files {
    any batch in result { batch.files.has(file) }
  }

  var groups = Map<List<Text>, List<Size>>()
  for done, file in files {
    invariant every patterns, group in groups {
      group.size > 0 and every member in group {
        files.has(member) and are_its_patterns(patterns, uploads, member)
      }
    }

    invariant every earlier in files[..done] {
      any _, group in groups { group.has(earlier) }
    }

    groups.get_or_insert(patterns_of(uploads, file), []).push(file)
  }

  groups.values().map(alike => Batch { files: alike, digests })
}

spec fn are_its_patterns(patterns: [Text], uploads: Uploads<any Contents>, file: Int) -> Bool {
  every line: List<u8> {
    is_ignored(line, patterns) == is_ignored_in(uploads, file, line)
  }
}

fn patterns_of(uploads: Uploads<any Contents>, file: Size) -> List<Text> {
  claim are_its_patterns(result, uploads, file)

  patterns_for(uploads.rules, uploads.files[file].path)
}

fn digests_of(uploads: Uploads<any Contents>, file: Size) -> List<Digest> {
  claim are_its_contents(result, uploads, file)

  by_server = uploads.files[file].digests
  var digests = Set<Digest>()
  for at, digest in by_server {
    invariant every i, server in uploads.servers {
      if server.label != :unknown and sent(uploads, file, i) is some(found) and not _rest.has(i) {
        digests.has(found)
      }
    }

    if uploads.servers[at].label != :unknown { digests.add(digest) }
  }

  digests.keys().sorted()
}

pub fn Batch.read_lines(self, uploads: Uploads<any Contents>) -> HoldersByLine {
  claim every file in @files {
    if @serves(uploads, file) { are_its_lines(result, @digests, uploads, file) }
  }

  lines.holders_by_line(@digests, patterns_of(uploads, @files[0]), uploads.contents)
}
