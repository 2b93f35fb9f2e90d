// Who may do what. An incident's responders may see all of it, and its commander also manages it.
part of state

// Shows that the caller is one of this incident's responders.
pub check Responder { incident: Text }

// Shows that the caller commands this incident.
pub check Commander { incident: Text }

pub fn State.reader(self, caller: SignedIn<Text>, incident: Str) -> Responder {
  claim succeeds == @responders.has((incident, caller.id))
  claim if succeeds { result.incident == incident }

  @admit(incident, caller.id)
}

pub fn State.writer(self, tx: Tx, incident: Str) -> Responder { @admit(incident, tx.user_id) }

pub fn State.commander(self, tx: Tx, incident: Str) -> Commander {
  _ = @writer(tx, incident)
  if not @is_commander(incident, tx.user_id) {
    fail error.forbidden("only the incident's commander can do that", code: "not_commander")
  }

  Commander { incident }
}

// An outsider gets 404, as if the incident didn't exist.
fn State.admit(self, incident: Str, member_id: Str) -> Responder {
  if not @responders.has((incident, member_id)) { fail error.not_found() }
  Responder { incident }
}

fn State.is_commander(self, incident: Str, member_id: Str) -> Bool {
  // The rules and the code both call this, so only this claim would notice a mistake in it.
  claim result == (@incidents.row(incident) is some(row) and row.commander_id == member_id)

  @incidents.get(incident)?.commander_id == member_id
}
