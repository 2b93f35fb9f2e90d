// The stored data, and the rules that every change to it follows.
import server/saved_state { Tx }
import server/store

pub type Title = Text where not it.is_blank() and it.size <= 1_000

pub data Incident { title: Title, commander_id: Text, opened_at: Moment }

pub type State { incidents: store.Table<Text, Incident> = store.Table() }
pub State is store.Tables

pub const database = saved_state.Database<State>.new()

pub State is saved_state.Stored {
  keeps_members = true

  fn rules(before: State, after: State, edit tx: Tx) {
    // A new table won't compile until it's listed here.
    State { incidents } = after

    by_commander = incidents.all_old_rows(before.incidents, row => row.commander_id == tx.user_id)
    tx.guard_rule("only its commander can change an incident", by_commander)
  }
}

// Returns the new incident's id. Whoever opens an incident commands it.
pub fn State.open_incident(edit self, edit tx: Tx, title: Title) -> Text {
  id = tx.new_id()
  @incidents.insert(id, Incident { title, commander_id: tx.user_id, opened_at: tx.now })
  id
}
