// Groups the files whose lines can be read together. A content may be at thousands of paths, and
// this saves reading it again for each.
import ./fleet { Fleet }
import ./folder { Digest }
import ./ignoring { Rule, patterns_for }
import ./lines { Holders, Read }

// Files that have the same patterns, and the same contents on the failing and healthy servers.
pub data Batch { files: List<Size>, digests: List<Digest> }

pub fn batches_of(fleet: Fleet, rules: [Rule], files: [Size]) -> List<Batch> {
  var found = List<Batch>()
  for digests, same_contents in files.group_by(file => digests_of(fleet, file)) {
    for _, alike in same_contents.group_by(file => patterns_for(rules, fleet.files[file].path)) {
      found.push(Batch { files: alike, digests })
    }
  }

  found
}

fn digests_of(fleet: Fleet, file: Size) -> List<Digest> {
  var digests = Set<Digest>()
  for at, digest in fleet.files[file].fingerprints {
    if fleet.servers[at].label != :unknown { digests.add(digest) }
  }

  digests.keys().sorted()
}

pub fn Batch.read_lines(self, fleet: Fleet, rules: [Rule], read_content: Read) -> Holders {
  patterns = patterns_for(rules, fleet.files[@files[0]].path)
  lines.holders_by_line(@digests, patterns, read_content)
}
