// The stored data. The tables are private, so routes reach them through this module's parts, which
// ask for a Responder or a Commander. table_rules.stet has the rules that every change follows.
part access, deleting, files, ignore_rules, incidents, integrity, servers, snapshot, table_rules

import codec
import error
import json { Json }
import sha256 { sha256_of }
import tasks
import server/http { SignedIn }
import server/jobs
import server/members { Member }
import server/rules
import server/saved_state { Tx }
import server/store
import ./fleet { Copies, Fleet, Label, Server }
import ./folder { Digest, Folder }
import ./ignoring { Rule }
import ./lines { Contents }
import ./uploads { SentFile, Uploads }

pub type State {
  incidents: store.Table<Text, Incident, store.InMemory, IncidentIndexes> = store.Table(),

  // By incident and member. A row is the member's name.
  responders: store.Table<(Text, Text), Text, store.InMemory, ResponderIndexes> = store.Table(),

  // By incident and id.
  ignore_rules: store.Table<(Text, Text), Rule> = store.Table(),

  // By incident and name.
  servers: store.Table<(Text, Text), Status> = store.Table(),

  // By incident, server and path.
  files: store.Table<(Text, Text, Text), File> = store.Table(),

  // By incident, digest and path. A row is how many servers have that content at that path.
  versions: store.Table<(Text, Digest, Text), Int> = store.Table(),

  // By incident and digest. A row is the bytes that were uploaded.
  contents: store.Table<(Text, Digest), List<u8>, store.OnDisk, ContentIndexes> = store.Table(),

  // The deleted incidents that may still have servers. A row is when to remove the next.
  deleted_incidents: store.Table<Text, Moment, store.InMemory, DeletedIncidentIndexes> =
    store.Table(),

  // By incident and name, the deleted servers that are being cleared. A row is when to clear more.
  deleted_servers: store.Table<(Text, Text), Moment, store.InMemory, DeletedServerIndexes> =
    store.Table(),

  // The contents whose last file was a deleted server's. They're removed after its files, unless
  // they've been uploaded again. A row is the content's size.
  unused_contents: store.Table<(Text, Digest), Size> = store.Table(),
}

// These three are saved under their first names, so that older data folders open.
pub State is store.Tables {
  deleted_incidents as "deleted"
  deleted_servers as "leaving"
  unused_contents as "unused"
}

pub const database = saved_state.Database<State>.new()

fn over_quota(take reason: error.Sentence) -> error.Error {
  error.conflict(reason, code: "over_quota")
}
