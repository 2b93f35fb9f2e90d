// The stored data, and the rules that every change to it follows. The tables are private, so routes
// reach them through this module's parts, which ask for a Responder or a Commander.
part access, incidents

import error
import json { Json }
import server/http { SignedIn }
import server/members { Member }
import server/saved_state { Tx }
import server/store

pub type State {
  incidents: store.Table<Text, Incident, store.InMemory, IncidentIndexes> = store.Table(),

  // By incident and member. A row is the member's name.
  responders: store.Table<(Text, Text), Text, store.InMemory, ResponderIndexes> = store.Table(),
}

pub State is store.Tables

pub const database = saved_state.Database<State>.new()

pub State is saved_state.Stored {
  keeps_members = true

  fn rules(before: State, after: State, edit tx: Tx) {
    // A new table won't compile until it's listed here.
    State { incidents, responders } = after
    user = tx.user_id

    by_commander = incidents.all_old_rows(before.incidents, row => row.commander_id == user)
      and responders.all_changes(before.responders, ((incident, _), _, _) => {
        before.is_commander(incident, user) or after.is_commander(incident, user)
      })

    kept_by_commander =
      tx.keeps_rule("only its commander changes an incident or its responders", by_commander)
    proved require kept_by_commander
  }
}

fn over_quota(take reason: error.Sentence) -> error.Error {
  error.conflict(reason, code: "over_quota")
}
