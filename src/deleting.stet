// Deleting incidents and servers. Either is out of reach at once, and what it held is cleared after
// that, since configuration files hold secrets and deleting is the only way to make room.
//
// The clearing goes down through three tables:
// 1. An incident stays in `deleted_incidents` until each of its servers has been deleted.
// 2. A server stays in `deleted_servers` until its files have been removed.
// 3. A content that loses its last file that way waits in `unused_contents`. The incident's last
//    deleted server stays listed until those have been removed too.
//
// It has to work while memory is full. A change may then use only about a hundredth of it, and has
// to remove more than it adds. So each step clears just a few rows. And the steps that free memory
// never read the table of contents, where even a small row can bring a large one with it.
part of state

const rows_per_step = 256
const bytes_per_step = 1 << 20  // of contents, unless one alone is larger

// `jobs.when_due` saves a step only if it removes its row or changes the row's time. Adding this
// much counts as a change, and has the next step follow at once.
const until_next_step = 1ms

data DeletedIncidentIndexes { due: store.Due }

DeletedIncidentIndexes is store.Indexes<Text, Moment> {
  fn add_keys(edit self, _incident: Text, due: Moment) { @due.add(due) }
}

data DeletedServerIndexes { due: store.Due }

DeletedServerIndexes is store.Indexes<(Text, Text), Moment> {
  fn add_keys(edit self, _server: (Text, Text), due: Moment) { @due.add(due) }
}

pub fn State.delete_incident(edit self, by: Commander, now: Moment) {
  @incidents.remove(by.incident)
  _ = @responders.remove_range(:under(by.incident))
  _ = @ignore_rules.remove_range(:under(by.incident))
  @deleted_incidents.put(by.incident, now)
}

// Clears its first files too, so a small server's name is free at once.
pub fn State.remove_server(edit self, by: Responder, name: Str, now: Moment) {
  claim succeeds == (old self).servers.has((by.incident, name))
  claim if succeeds { @servers.row((by.incident, name)) is none }
  claim if (old self).is_intact() { @is_intact() }
  claim @only_lost_files_of(old self, by.incident, name)

  if not @servers.has((by.incident, name)) { fail error.not_found() }
  @servers.remove((by.incident, name))
  @deleted_servers.put((by.incident, name), now)
  @clear_some_files(by.incident, name)
}

// Whether every file is as it was, apart from any of this server's that are gone.
spec fn State.only_lost_files_of(self, before: State, incident: Str, name: Str) -> Bool {
  every key: (Text, Text, Text) {
    @files.row(key) == before.files.row(key)
      or (@files.row(key) is none and key.0 == incident and key.1 == name)
  }
}

// Whether a deleted server with this name still has files.
fn State.has_leftovers(self, incident: Str, name: Str) -> Bool {
  not @servers.has((incident, name)) and @files.count_under((incident, name)) > 0
}

// Whether any of the memory in use is about to be freed.
pub fn State.is_clearing_files(self) -> Bool {
  @deleted_incidents.size() > 0
    or @deleted_servers.all().keys().any(((incident, name)) => @has_leftovers(incident, name))
}

// ## Clearing up

// Runs for as long as the server does.
pub fn clear_deleted_incidents() {
  jobs.when_due(
    database,
    state => state.deleted_incidents.times(it => it.due),
    State.clear_more_of_incident,
  )
}

// Deletes one more of its servers, or forgets the incident if it has none left.
fn State.clear_more_of_incident(edit self, edit tx: Tx, incident: Str) {
  due = @deleted_incidents.get(incident) else panic("a row that's due is there")
  tx.allow_when_full()
  [(_, name)] =
    @servers.all().under(incident).limit(1).keys() else return @deleted_incidents.remove(incident)
  @remove_server(Responder { incident }, name, tx.now)
  @deleted_incidents.put(incident, due + until_next_step)
}

// Runs for as long as the server does.
pub fn clear_deleted_servers() {
  jobs.when_due(
    database,
    state => state.deleted_servers.times(it => it.due),
    State.clear_more_of_server,
  )
}

// Doesn't wait for the background, so that the server's name and its share of the quotas are free
// when this returns. If a step fails, the background goes on with it.
pub fn clear_server_now(incident: Str, name: Str) {
  // Running out of memory would otherwise end the request, though its server is deleted.
  tasks.isolated(() => {
    while database.state().deleted_servers.has((incident, name)) {
      database.change(
        rules.no_caller(),
        (state, tx) => state.clear_more_of_server(edit tx, (incident, name)),
      )
    }
  }) catch problem {
    Log.line("the rest of a deleted server will be cleared in the background: {problem}")
  }
}

// Removes some of its files, or else some unused contents, or else forgets the server.
fn State.clear_more_of_server(edit self, edit tx: Tx, server: (Text, Text)) {
  (incident, name) = server

  // The request and the background may both get here.
  due = @deleted_servers.get(server) else return
  tx.allow_when_full()
  if @has_leftovers(incident, name) {
    @clear_some_files(incident, name)
  } else if @unused_contents.count_under(incident) > 0
      and @deleted_servers.count_under(incident) == 1 {
    // Only the incident's last deleted server does this. It can fail while memory is full, and
    // many servers that failed at it would hold up the others' files.
    @clear_some_contents(incident)
  } else {
    return @deleted_servers.remove(server)
  }

  @deleted_servers.put(server, due + until_next_step)
}

fn State.clear_some_files(edit self, incident: Str, name: Str) {
  claim if (old self).is_intact() { @is_intact() }
  claim @only_lost_files_of(old self, incident, name)

  for (_, _, path) in @files.all().under((incident, name)).limit(rows_per_step).keys() {
    if @remove_file(incident, name, path) is some(last) {
      @unused_contents.put((incident, last.digest), last.size)
    }
  }
}

fn State.clear_some_contents(edit self, incident: Str) {
  claim if (old self).is_intact() { @is_intact() }

  var bytes = 0
  for ((_, digest), size) in @unused_contents.all().under(incident).limit(rows_per_step).to_list() {
    @unused_contents.remove((incident, digest))
    @remove_if_unneeded(incident, digest)
    bytes += size
    if bytes >= bytes_per_step { break }
  }
}
