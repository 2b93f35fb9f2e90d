// The routes that compare an incident's servers.
import server/http { Request, SignedIn }
import server/verbs { Verbs }
import /src/differences { Differences, PathVariants }
import /src/state { database }
import ./files { AtPath }

pub fn add_routes(edit router: http.Router<Text>) {
  // These read a whole incident.
  router.with(http.Options { slow: :finish, memory: 1 << 30 }, group => {
    group.read("GET /incidents/:id/differences", list_differences)
    group.read("GET /incidents/:id/variants", show_variants)
  })
}

const paths_per_page = 1_000

data FirstPath is http.Query { from: Text = "" }

fn list_differences(
  caller: SignedIn<Text>,
  request: Request,
  id: Str,
  first: FirstPath,
) -> Differences {
  database.read(request, state => {
    differences.page(state.fleet(state.reader(caller, id)), first.from, paths_per_page)
  })
}

fn show_variants(caller: SignedIn<Text>, request: Request, id: Str, at: AtPath) -> PathVariants {
  database.read(request, state => {
    responder = state.reader(caller, id)
    servers = state.fleet_servers(responder)
    differences.variants_of(state.copies(responder, servers, at.path), servers)
  })
}
