// The routes for an incident's servers.
import json { Json }
import server/http { Request, Response, SignedIn }
import server/verbs { Verbs }
import /src/fleet { Label }
import /src/state { ServerName, ServerView, clear_deleted_servers, clear_server_now, database }

pub fn add_routes(edit router: http.Router<Text>) {
  router.read("GET /incidents/:id/servers", list)
  router.write("PUT /incidents/:id/servers/:server", set_label)
  router.write("POST /incidents/:id/servers/:server/finish", finish)
  router.with(http.Options { cpu: 5s }, group => {
    group.write("DELETE /incidents/:id/servers/:server", remove)
  })

  router.background(clear_deleted_servers)
}

data Servers is Json { servers: List<ServerView> }

fn list(caller: SignedIn<Text>, request: Request, id: Str) -> Servers {
  database.read(request, state => Servers { servers: state.all_servers(state.reader(caller, id)) })
}

data NewLabel is Json { label: Label }

fn set_label(
  caller: SignedIn<Text>,
  request: Request,
  id: Str,
  server: ServerName,
  new: NewLabel,
) -> Response {
  database.write(request, caller, (state, tx) => {
    responder = state.writer(tx, id)
    state.note_server(responder, server, new.label)
    http.json_of(200, state.server(responder, server))
  })
}

fn finish(caller: SignedIn<Text>, request: Request, id: Str, server: Str) -> Response {
  database.write(request, caller, (state, tx) => {
    responder = state.writer(tx, id)
    state.finish_upload(responder, server)
    http.json_of(200, state.server(responder, server))
  })
}

fn remove(caller: SignedIn<Text>, request: Request, id: Str, server: Str) -> Response {
  response = database.write(request, caller, (state, tx) => {
    state.remove_server(state.writer(tx, id), server, tx.now)
    tx.allow_when_full()
    http.empty(204)
  })

  clear_server_now(id, server)
  response
}
