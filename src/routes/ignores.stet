// The routes for the lines that a commander marks as naturally different.
import json { Json }
import server/http { Created, Reply, Request, Response, SignedIn }
import server/verbs { Verbs }
import /src/folder { FilePath }
import /src/ignoring { LinePattern, Rule }
import /src/state { RuleView, database }

pub fn add_routes(edit router: http.Router<Text>) {
  router.read("GET /incidents/:id/ignores", list)
  router.write("POST /incidents/:id/ignores", add)
  router.write("DELETE /incidents/:id/ignores/:rule", remove)
}

data Rules is Json { ignores: List<RuleView> }

fn list(caller: SignedIn<Text>, request: Request, id: Str) -> Rules {
  database.read(request, state => Rules {
    ignores: state.all_ignore_rules(state.reader(caller, id)),
  })
}

data NewRule is Json { path: FilePath, line: LinePattern }

fn add(caller: SignedIn<Text>, request: Request, id: Str, new: NewRule) -> Response {
  rule = Rule { path: new.path, line: new.line }
  database.write(request, caller, (state, tx) => {
    commander = state.commander(tx, id)
    Created(state.add_ignore_rule(commander, tx.new_id(), rule)).respond()
  })
}

fn remove(caller: SignedIn<Text>, request: Request, id: Str, rule: Str) -> Response {
  database.write(request, caller, (state, tx) => {
    state.remove_ignore_rule(state.commander(tx, id), rule)
    http.empty(204)
  })
}
