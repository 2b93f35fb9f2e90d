// Who may do what. An incident's responders may see all of it, and its commander also manages it.
part of state

// Shows that the caller is one of this incident's responders.
pub check Responder { incident: Text }

// Shows that the caller commands this incident.
pub check Commander { incident: Text }

pub fn State.reader(self, caller: SignedIn<Text>, incident: Str) -> Responder {
  claim succeeds == @responders.has((incident, caller.id))
  claim if succeeds { result.incident == incident }

  @admit(incident, caller.id)
}

pub fn State.writer(self, tx: Tx, incident: Str) -> Responder {
  claim succeeds == @responders.has((incident, tx.user_id))
  claim if succeeds { result.incident == incident }

  @admit(incident, tx.user_id)
}

pub fn State.commander(self, tx: Tx, incident: Str) -> Commander {
  claim succeeds
    == (@responders.has((incident, tx.user_id)) and @is_commander(incident, tx.user_id))
  claim if succeeds { result.incident == incident }

  _ = @writer(tx, incident)
  if not @is_commander(incident, tx.user_id) {
    fail error.forbidden("only the incident's commander can do that", code: "not_commander")
  }

  Commander { incident }
}

// An outsider gets 404, as if the incident didn't exist.
fn State.admit(self, incident: Str, member_id: Str) -> Responder {
  if not @responders.has((incident, member_id)) { fail error.not_found() }
  Responder { incident }
}

fn State.is_commander(self, incident: Str, member_id: Str) -> Bool {
  // The rules and the code both call this, so only this claim would notice a mistake in it.
  claim result == (@incidents.row(incident) is some(row) and row.commander_id == member_id)

  @incidents.get(incident)?.commander_id == member_id
}

// Whatever two States hold, someone who responds to the incident in neither is refused by each of
// the three checks in exactly the same way. Nothing calls this, and `stet prove` proves it.
pub fn an_outsider_learns_nothing(
  one: State,
  other: State,
  caller: SignedIn<Text>,
  tx: Tx,
  incident: Str,
) -> ProofOnly<Bool> fails nothing {
  claim result

  is_inside =
    one.responders.has((incident, caller.id)) or other.responders.has((incident, caller.id))
  if is_inside or tx.user_id != caller.id { return proof_only(true) }

  (said, said_by_other) = (one.refusals(caller, tx, incident), other.refusals(caller, tx, incident))
  proof_only(said.all(refusal => refusal is not none) and identical(said, said_by_other))
}

fn State.refusals(self, caller: SignedIn<Text>, tx: Tx, incident: Str) -> [error.Error?; 3] {
  [
    refusal_of(() => { _ = @reader(caller, incident) }),
    refusal_of(() => { _ = @writer(tx, incident) }),
    refusal_of(() => { _ = @commander(tx, incident) }),
  ]
}

fn refusal_of(check: fn() fails error.Error) -> error.Error? {
  check() catch refusal { return refusal }
  none
}
