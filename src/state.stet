// The stored data, and the rules that every change to it follows. The tables are private, so routes
// reach them through this module's parts, which ask for a Responder or a Commander.
part access, deleting, files, ignore_rules, incidents, integrity, servers, snapshot

import codec
import error
import json { Json }
import sha256 { sha256_of }
import tasks
import server/http { SignedIn }
import server/jobs
import server/members { Member }
import server/rules
import server/saved_state { Tx }
import server/store
import ./fleet { Copies, Fleet, Label, Server }
import ./folder { Digest, Folder }
import ./ignoring { Rule }
import ./lines { Contents }

pub type State {
  incidents: store.Table<Text, Incident, store.InMemory, IncidentIndexes> = store.Table(),

  // By incident and member. A row is the member's name.
  responders: store.Table<(Text, Text), Text, store.InMemory, ResponderIndexes> = store.Table(),

  // By incident and id.
  ignore_rules: store.Table<(Text, Text), Rule> = store.Table(),

  // By incident and name.
  servers: store.Table<(Text, Text), Status> = store.Table(),

  // By incident, server and path.
  files: store.Table<(Text, Text, Text), File> = store.Table(),

  // By incident, digest and path. A row is how many servers have that content at that path.
  versions: store.Table<(Text, Digest, Text), Int> = store.Table(),

  // By incident and digest. A row is the bytes that were uploaded.
  contents: store.Table<(Text, Digest), List<u8>, store.OnDisk, ContentIndexes> = store.Table(),

  // The deleted incidents that may still have servers. A row is when to remove the next.
  deleted_incidents: store.Table<Text, Moment, store.InMemory, DeletedIncidentIndexes> =
    store.Table(),

  // By incident and name, the deleted servers that are being cleared. A row is when to clear more.
  deleted_servers: store.Table<(Text, Text), Moment, store.InMemory, DeletedServerIndexes> =
    store.Table(),

  // The contents whose last file was a deleted server's. They're removed after its files, unless
  // they've been uploaded again. A row is the content's size.
  unused_contents: store.Table<(Text, Digest), Size> = store.Table(),
}

// These three are saved under their first names, so that older data folders open.
pub State is store.Tables {
  deleted_incidents as "deleted"
  deleted_servers as "leaving"
  unused_contents as "unused"
}

pub const database = saved_state.Database<State>.new()

pub State is saved_state.Stored {
  keeps_members = true

  fn rules(before: State, after: State, edit tx: Tx) {
    // A new table won't compile until it's listed here.
    State {
      incidents,
      responders,
      ignore_rules,
      servers,
      files,
      versions,
      contents,
      deleted_incidents,
      deleted_servers,
      unused_contents,
    } = after

    user = tx.user_id

    by_commander = incidents.all_old_rows(before.incidents, row => row.commander_id == user)
      and deleted_incidents.all_changes(before.deleted_incidents, (incident, was, _) => {
        was is not none or before.is_commander(incident, user)
      })
      and responders.all_changes(before.responders, ((incident, _), _, _) => {
        before.is_commander(incident, user) or after.is_commander(incident, user)
      })

    kept_by_commander =
      tx.keeps_rule("only its commander changes an incident or its responders", by_commander)
    proved require kept_by_commander

    commander_ignores = ignore_rules.all_changes(before.ignore_rules, ((incident, _), _, _) => {
      before.is_commander(incident, user)
    })

    kept_commander_ignores =
      tx.keeps_rule("only the commander decides what's ignored", commander_ignores)
    proved require kept_commander_ignores

    by_responder = servers.all_changes(before.servers, ((incident, _), _, now) => {
      before.responders.has((incident, user))
        or (now is none and before.deleted_incidents.has(incident))
    })
      and files.all_changes(before.files, ((incident, server, _), _, now) => {
        before.responders.has((incident, user))
          or (now is none and not servers.has((incident, server)))
      })

    kept_by_responder =
      tx.keeps_rule("only its responders change an incident's uploads", by_responder)
    proved require kept_by_responder

    stays_finished = files.all_changes(before.files, ((incident, server, _), _, _) => {
      not before.has_finished(incident, server) or not servers.has((incident, server))
    })
      and servers.all_changes(before.servers, (_, was, now) => {
        not (was?.is_finished == true and now?.is_finished == false)
      })

    kept_stays_finished =
      tx.keeps_rule("a finished upload's files last as long as it does", stays_finished)
    proved require kept_stays_finished

    with_its_server = files.all_changes(before.files, ((incident, server, _), _, now) => {
      (now is not none) == servers.has((incident, server))
    })
      and servers.all_changes(before.servers, (key, was, now) => {
        (now is not none or deleted_servers.has(key) or files.count_under(key) == 0)
          and (was is not none or before.files.count_under(key) == 0)
      })
      and deleted_servers.all_changes(before.deleted_servers, (key, _, now) => {
        now is not none or servers.has(key) or files.count_under(key) == 0
      })

    kept_with_its_server =
      tx.keeps_rule("a file is removed once its server is, and only then", with_its_server)
    proved require kept_with_its_server

    // Asking whether a content is stored reads all of it, so this asks only if that should change.
    while_needed = versions.all_changes(before.versions, ((incident, digest, _), _, _) => {
      before.needs(incident, digest) == after.needs(incident, digest)
        or after.stores_just_if_needed(incident, digest)
    })
      and unused_contents.all_changes(before.unused_contents, ((incident, digest), _, now) => {
        if now is none {
          after.stores_just_if_needed(incident, digest)
        } else {
          deleted_servers.count_under(incident) > 0
        }
      })
      and deleted_servers.all_changes(before.deleted_servers, ((incident, _), _, now) => {
        now is not none
          or unused_contents.count_under(incident) == 0
          or deleted_servers.count_under(incident) > 0
      })
      and contents.all_changes(before.contents, ((incident, digest), _, _) => {
        after.stores_just_if_needed(incident, digest)
      })

    tx.guard_rule("a content is stored for just as long as a file has it", while_needed)

    never_edited =
      contents.all_changes(before.contents, (_, was, now) => was is none or now is none)
    tx.guard_rule("a stored content is never edited", never_edited)

    // This never runs, so no change has to hash a content again while other writers wait.
    if not tx.skips_proof {
      proved require if before.is_intact() { after.is_intact() }
    }
  }
}

fn over_quota(take reason: error.Sentence) -> error.Error {
  error.conflict(reason, code: "over_quota")
}
