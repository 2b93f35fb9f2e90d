// Deleting incidents and servers. Either is out of reach at once, and what it held is cleared after
// that, since configuration files hold secrets and deleting is the only way to make room.
//
// It has to work while memory is full. A change may then use only about a hundredth of it, and has
// to remove more than it adds. So each step clears just a few rows. And the steps that free memory
// never read the table of contents, where even a small row can bring a large one with it.
part of state

const rows_per_step = 256
const bytes_per_step = 1 << 20  // of contents, unless one alone is larger

data DeletedIndexes { due: store.Due }

DeletedIndexes is store.Indexes<Text, Moment> {
  fn add_keys(edit self, _incident: Text, due: Moment) { @due.add(due) }
}

data LeavingIndexes { due: store.Due }

LeavingIndexes is store.Indexes<(Text, Text), Moment> {
  fn add_keys(edit self, _server: (Text, Text), due: Moment) { @due.add(due) }
}

pub fn State.delete_incident(edit self, by: Commander, now: Moment) {
  @incidents.remove(by.incident)
  _ = @responders.remove_range(:under(by.incident))
  _ = @ignore_rules.remove_range(:under(by.incident))
  @deleted.put(by.incident, now)
}

// Clears its first files too, so a small server's name is free at once.
pub fn State.remove_server(edit self, by: Responder, name: Str, now: Moment) {
  claim succeeds == (old self).servers.has((by.incident, name))
  claim if succeeds { @servers.row((by.incident, name)) is none }
  claim if (old self).is_intact() { @is_intact() }
  claim @only_lost_files_of(old self, by.incident, name)

  if not @servers.has((by.incident, name)) { fail error.not_found() }
  @servers.remove((by.incident, name))
  @leaving.put((by.incident, name), now)
  @clear_some_files(by.incident, name)
}

// Whether every file is as it was, apart from any of this server's that are gone.
spec fn State.only_lost_files_of(self, before: State, incident: Str, name: Str) -> Bool {
  every key: (Text, Text, Text) {
    @files.row(key) == before.files.row(key)
      or (@files.row(key) is none and key.0 == incident and key.1 == name)
  }
}

// Whether a deleted server with this name still has files.
fn State.has_leftovers(self, incident: Str, name: Str) -> Bool {
  not @servers.has((incident, name)) and @files.count_under((incident, name)) > 0
}

// Whether any of the memory in use is about to be freed.
pub fn State.is_clearing_files(self) -> Bool {
  @deleted.size() > 0
    or @leaving.all().keys().any(((incident, name)) => @has_leftovers(incident, name))
}

// ## Clearing up

// Runs for as long as the server does.
pub fn clear_deleted_incidents() {
  jobs.when_due(database, state => state.deleted.times(it => it.due), State.clear_one_server)
}

fn State.clear_one_server(edit self, edit tx: Tx, incident: Str) {
  due = @deleted.get(incident) else panic("a row that's due is there")
  tx.allow_when_full()
  [(_, name)] = @servers.all().under(incident).limit(1).keys() else return @deleted.remove(incident)
  @remove_server(Responder { incident }, name, tx.now)
  @deleted.put(incident, due + 1ms)
}

// Runs for as long as the server does.
pub fn clear_deleted_servers() {
  jobs.when_due(database, state => state.leaving.times(it => it.due), State.clear_more)
}

// Doesn't wait for the background, so that the server's name and its share of the quotas are free
// when this returns. If a step fails, the background goes on with it.
pub fn clear_server_now(incident: Str, name: Str) {
  // Running out of memory would otherwise end the request, though its server is deleted.
  tasks.isolated(() => {
    while database.state().leaving.has((incident, name)) {
      database.change(rules.no_caller(), (state, tx) => state.clear_more(edit tx, (incident, name)))
    }
  }) catch problem {
    Log.line("the rest of a deleted server will be cleared in the background: {problem}")
  }
}

fn State.clear_more(edit self, edit tx: Tx, server: (Text, Text)) {
  (incident, name) = server
  due = @leaving.get(server) else return  // The request and the background may both get here.
  tx.allow_when_full()
  if @has_leftovers(incident, name) {
    @clear_some_files(incident, name)
  } else if @unused.count_under(incident) > 0 and @leaving.count_under(incident) == 1 {
    // Only the last does this, since many that failed at it would hold up the others' files.
    @clear_some_contents(incident)
  } else {
    return @leaving.remove(server)
  }

  @leaving.put(server, due + 1ms)
}

fn State.clear_some_files(edit self, incident: Str, name: Str) {
  claim if (old self).is_intact() { @is_intact() }
  claim @only_lost_files_of(old self, incident, name)

  for (_, _, path) in @files.all().under((incident, name)).limit(rows_per_step).keys() {
    if @remove_file(incident, name, path) is some(last) {
      @unused.put((incident, last.digest), last.size)
    }
  }
}

fn State.clear_some_contents(edit self, incident: Str) {
  claim if (old self).is_intact() { @is_intact() }

  var bytes = 0
  for ((_, digest), size) in @unused.all().under(incident).limit(rows_per_step).to_list() {
    @unused.remove((incident, digest))
    @remove_if_unneeded(incident, digest)
    bytes += size
    if bytes >= bytes_per_step { break }
  }
}
