// Deleting an incident, since configuration files hold secrets. Its people lose access at once, and
// its files are then removed in the background, as there may be too many for one change.
part of state

data DeletedIndexes { due: store.Due }

DeletedIndexes is store.Indexes<Text, Moment> {
  fn add_keys(edit self, _incident: Text, due: Moment) { @due.add(due) }
}

pub fn State.delete_incident(edit self, by: Commander, now: Moment) {
  @incidents.remove(by.incident)
  _ = @responders.remove_range(:under(by.incident))
  _ = @ignore_rules.remove_range(:under(by.incident))
  @deleted.put(by.incident, now)
}

// Runs for as long as the server does.
pub fn clear_deleted_incidents() {
  jobs.when_due(database, state => state.deleted.times(it => it.due), State.clear_one_server)
}

fn State.clear_one_server(edit self, edit _tx: Tx, incident: Str) {
  due = @deleted.get(incident) else panic("a row that's due is there")
  [(_, name)] = @servers.all().under(incident).limit(1).keys() else return @deleted.remove(incident)
  @remove_server(Responder { incident }, name)
  @deleted.put(incident, due + 1ms)
}
