// An incident's files as they were uploaded, which is what its lines are ranked from.
import ./fleet { Server }
import ./folder { Digest }
import ./ignoring { Rule }
import ./lines { Contents }

// What each server sent at one path, by the server's position. `digests` are of whole contents, so
// each can be read from a Contents.
pub data SentFile { path: Text, digests: Map<Size, Digest> = Map() }

// The servers are in the order of their names, and the files in that of their paths. The ignore
// rules haven't been applied to anything here.
pub data Uploads<C: Contents> {
  servers: List<Server>,
  files: List<SentFile>,
  rules: List<Rule>,
  contents: C,
}
