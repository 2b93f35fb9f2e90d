// The routes for incidents.
import json { Json }
import server/http { Created, Reply, Request, Response, SignedIn }
import server/verbs { Verbs }
import /src/state { Title, database }

pub fn add_routes(edit router: http.Router<Text>) { router.write("POST /incidents", open) }

data NewIncident is Json { title: Title }
data Opened is Json { id: Text }

fn open(caller: SignedIn<Text>, request: Request, new: NewIncident) -> Response {
  database.write(request, caller, (state, tx) => {
    Created(Opened { id: state.open_incident(edit tx, new.title) }).respond()
  })
}
