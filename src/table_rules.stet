// The rules that every change to the tables has to pass. Each looks only at the rows that changed,
// and `all_changes` gives it a row as it `was` and as it is `now`, or none where there's no row.
part of state

pub State is saved_state.Stored {
  keeps_members = true

  fn rules(before: State, after: State, edit tx: Tx) {
    // A new table won't compile until it's listed here. Decide which rules it needs.
    State {
      incidents: _,
      responders: _,
      ignore_rules: _,
      servers: _,
      files: _,
      versions: _,
      contents: _,
      deleted_incidents: _,
      deleted_servers: _,
      unused_contents: _,
    } = after

    kept_incidents = tx.keeps_rule(
      "only its commander changes an incident or its responders",
      commander_changed_incidents(before, after, tx.user_id),
    )
    proved require kept_incidents

    kept_ignore_rules = tx.keeps_rule(
      "only the commander decides what's ignored",
      commander_changed_ignore_rules(before, after, tx.user_id),
    )
    proved require kept_ignore_rules

    kept_uploads = tx.keeps_rule(
      "only its responders change an incident's uploads",
      responder_changed_uploads(before, after, tx.user_id),
    )
    proved require kept_uploads

    kept_finished = tx.keeps_rule(
      "a finished upload's files last as long as it does",
      finished_uploads_stay(before, after),
    )
    proved require kept_finished

    kept_files = tx.keeps_rule(
      "a file is removed once its server is, and only then",
      files_follow_their_server(before, after)
        and new_servers_start_empty(before, after)
        and leftover_files_stay_listed(before, after),
    )
    proved require kept_files

    tx.guard_rule(
      "a content is stored while a file has it, and then only until it's cleared",
      contents_follow_their_files(before, after) and unused_contents_get_cleared(before, after),
    )

    tx.guard_rule("a stored content is never edited", contents_are_unedited(before, after))

    // This never runs, so no change has to hash a content again while other writers wait.
    if not tx.skips_proof {
      proved require if before.is_intact() { after.is_intact() }
    }
  }
}

// ## Who may make a change

fn commander_changed_incidents(before: State, after: State, user: Str) -> Bool {
  after.incidents.all_old_rows(before.incidents, row => row.commander_id == user)
    // The background goes on with an incident that's already deleted.
    and after.deleted_incidents.all_changes(before.deleted_incidents, (incident, was, _) => {
      was is not none or before.is_commander(incident, user)
    })
    // Whoever opens an incident only commands it afterward.
    and after.responders.all_changes(before.responders, ((incident, _), _, _) => {
      before.is_commander(incident, user) or after.is_commander(incident, user)
    })
}

fn commander_changed_ignore_rules(before: State, after: State, user: Str) -> Bool {
  after.ignore_rules.all_changes(before.ignore_rules, ((incident, _), _, _) => {
    before.is_commander(incident, user)
  })
}

// The background is nobody's request. It may remove a deleted incident's servers, and a deleted
// server's files.
fn responder_changed_uploads(before: State, after: State, user: Str) -> Bool {
  after.servers.all_changes(before.servers, ((incident, _), _, now) => {
    before.responders.has((incident, user))
      or (now is none and before.deleted_incidents.has(incident))
  })
    and after.files.all_changes(before.files, ((incident, server, _), _, now) => {
      before.responders.has((incident, user))
        or (now is none and not after.servers.has((incident, server)))
    })
}

// ## Files and their servers

// A finished upload's files change only once its server is deleted, and it's never reopened.
fn finished_uploads_stay(before: State, after: State) -> Bool {
  after.files.all_changes(before.files, ((incident, server, _), _, _) => {
    not before.has_finished(incident, server) or not after.servers.has((incident, server))
  })
    and after.servers.all_changes(before.servers, (_, was, now) => {
      not (was?.is_finished == true and now?.is_finished == false)
    })
}

// A file is saved only for a server that's there, and removed only for one that isn't.
fn files_follow_their_server(before: State, after: State) -> Bool {
  after.files.all_changes(before.files, ((incident, server, _), _, now) => {
    (now is not none) == after.servers.has((incident, server))
  })
}

// A new server would otherwise inherit what's left of a deleted one with its name.
fn new_servers_start_empty(before: State, after: State) -> Bool {
  after.servers.all_changes(before.servers, (key, was, _) => {
    was is not none or before.files.count_under(key) == 0
  })
}

// A server that still has files is in `servers` or in `deleted_servers`, or nothing would ever
// clear them. So it can leave one of the two only if it's in the other, or has none.
fn leftover_files_stay_listed(before: State, after: State) -> Bool {
  after.servers.all_changes(before.servers, (key, _, now) => {
    now is not none or after.deleted_servers.has(key) or after.files.count_under(key) == 0
  })
    and after.deleted_servers.all_changes(before.deleted_servers, (key, _, now) => {
      now is not none or after.servers.has(key) or after.files.count_under(key) == 0
    })
}

// ## Contents

// A change to any of three tables could leave a content lost or forgotten.
fn contents_follow_their_files(before: State, after: State) -> Bool {
  // Asking whether a content is stored reads all of it, so this asks only if that should change.
  after.versions.all_changes(before.versions, ((incident, digest, _), _, _) => {
    before.needs(incident, digest) == after.needs(incident, digest)
      or after.accounts_for_content(incident, digest)
  })
    and after.unused_contents.all_changes(before.unused_contents, ((incident, digest), _, now) => {
      now is not none or after.accounts_for_content(incident, digest)
    })
    and after.contents.all_changes(before.contents, ((incident, digest), _, _) => {
      after.accounts_for_content(incident, digest)
    })
}

// Whether a content is stored if a file has it, and otherwise is gone or is waiting to be cleared.
fn State.accounts_for_content(self, incident: Str, digest: Digest) -> Bool {
  if @needs(incident, digest) { return @contents.has((incident, digest)) }
  @unused_contents.has((incident, digest)) or not @contents.has((incident, digest))
}

// Only a deleted server's steps clear unused contents. So an incident that has any of those has a
// deleted server too, both when one is listed and when a server stops being listed.
fn unused_contents_get_cleared(before: State, after: State) -> Bool {
  after.unused_contents.all_changes(before.unused_contents, ((incident, _), _, now) => {
    now is none or after.deleted_servers.count_under(incident) > 0
  })
    and after.deleted_servers.all_changes(before.deleted_servers, ((incident, _), _, now) => {
      now is not none
        or after.unused_contents.count_under(incident) == 0
        or after.deleted_servers.count_under(incident) > 0
    })
}

fn contents_are_unedited(before: State, after: State) -> Bool {
  after.contents.all_changes(before.contents, (_, was, now) => was is none or now is none)
}
