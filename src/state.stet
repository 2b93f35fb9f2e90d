// The stored data, and the rules that every change to it follows. The tables are private, so routes
// reach them through this module's parts, which ask for a Responder or a Commander.
part access, incidents, servers

import error
import json { Json }
import server/http { SignedIn }
import server/members { Member }
import server/saved_state { Tx }
import server/store
import ./fleet { Label, Server }

pub type State {
  incidents: store.Table<Text, Incident, store.InMemory, IncidentIndexes> = store.Table(),

  // By incident and member. A row is the member's name.
  responders: store.Table<(Text, Text), Text, store.InMemory, ResponderIndexes> = store.Table(),

  // By incident and name.
  servers: store.Table<(Text, Text), Server> = store.Table(),
}

pub State is store.Tables

pub const database = saved_state.Database<State>.new()

pub State is saved_state.Stored {
  keeps_members = true

  fn rules(before: State, after: State, edit tx: Tx) {
    // A new table won't compile until it's listed here.
    State { incidents, responders, servers } = after
    user = tx.user_id

    by_commander = incidents.all_old_rows(before.incidents, row => row.commander_id == user)
      and responders.all_changes(before.responders, ((incident, _), _, _) => {
        before.is_commander(incident, user) or after.is_commander(incident, user)
      })

    kept_by_commander =
      tx.keeps_rule("only its commander changes an incident or its responders", by_commander)
    proved require kept_by_commander

    by_responder = servers.all_changes(before.servers, ((incident, _), _, _) => {
      before.responders.has((incident, user))
    })

    kept_by_responder =
      tx.keeps_rule("only its responders change an incident's servers", by_responder)
    proved require kept_by_responder
  }
}

fn over_quota(take reason: error.Sentence) -> error.Error {
  error.conflict(reason, code: "over_quota")
}
