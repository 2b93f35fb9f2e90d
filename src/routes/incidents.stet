// The routes for incidents and their people.
import error
import json { Json }
import server/http { Created, Reply, Request, Response, SignedIn }
import server/members { Member }
import server/saved_state { Tx }
import server/verbs { Verbs }
import /src/state { IncidentView, Title, clear_deleted_incidents, database }

pub fn add_routes(edit router: http.Router<Text>) {
  router.write("POST /incidents", open)
  router.read("GET /incidents", list)
  router.read("GET /incidents/:id", show)
  router.write("DELETE /incidents/:id", delete)
  router.write("PUT /incidents/:id/responders/:name", add_responder)
  router.write("DELETE /incidents/:id/responders/:name", remove_responder)
  router.write("PUT /incidents/:id/commander", hand_over)
  router.background(clear_deleted_incidents)
}

data NewIncident is Json { title: Title }

fn open(caller: SignedIn<Text>, request: Request, new: NewIncident) -> Response {
  database.write(request, caller, (state, tx) => {
    commander = state.open_incident(edit tx, new.title)
    Created(state.incident(commander)).respond()
  })
}

const page_size = 100

data Cursor is http.Query { from: Text = "" }
data Incidents is Json { incidents: List<IncidentView>, next: Text? }

fn list(caller: SignedIn<Text>, request: Request, cursor: Cursor) -> Incidents {
  database.read(request, state => {
    page = state.incidents_of(caller, cursor.from, page_size)
    Incidents { incidents: page.items, next: page.next }
  })
}

fn show(caller: SignedIn<Text>, request: Request, id: Str) -> IncidentView {
  database.read(request, state => state.incident(state.reader(caller, id)))
}

fn delete(caller: SignedIn<Text>, request: Request, id: Str) -> Response {
  database.write(request, caller, (state, tx) => {
    state.delete_incident(state.commander(tx, id), tx.now)
    tx.allow_when_full()
    http.empty(204)
  })
}

fn add_responder(caller: SignedIn<Text>, request: Request, id: Str, name: Str) -> Response {
  database.write(request, caller, (state, tx) => {
    state.add_responder(state.commander(tx, id), member_named(tx, name))
    http.empty(204)
  })
}

fn remove_responder(caller: SignedIn<Text>, request: Request, id: Str, name: Str) -> Response {
  database.write(request, caller, (state, tx) => {
    commander = state.commander(tx, id)
    member = member_named(tx, name)
    state.remove_responder(commander, member)
    tx.allow_when_full()
    http.empty(204)
  })
}

data NewCommander is Json { name: Text }

fn hand_over(caller: SignedIn<Text>, request: Request, id: Str, new: NewCommander) -> Response {
  database.write(request, caller, (state, tx) => {
    state.hand_over(state.commander(tx, id), member_named(tx, new.name))
    http.empty(204)
  })
}

// A name with an @ is only a name here, and nobody confirms it. `by_name` would never find one.
fn member_named(tx: Tx, name: Str) -> Member {
  tx.members.any_by_name(name) else fail error.not_found("nobody has that name")
}
