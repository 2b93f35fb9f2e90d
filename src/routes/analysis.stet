// The routes that compare an incident's servers.
import json
import server/http { Request, SignedIn }
import server/verbs { Verbs }
import /src/differences { Differences, PathVariants }
import /src/folder { FilePath }
import /src/line_report
import /src/neighbors { Context }
import /src/report { Report }
import /src/state { database }
import ./files { AtPath }

pub fn add_routes(edit router: http.Router<Text>) {
  // These read a whole incident.
  router.with(http.Options { slow: :finish, memory: 1 << 30 }, group => {
    group.read("GET /incidents/:id/differences", list_differences)
    group.read("GET /incidents/:id/variants", show_variants)
    group.read("GET /incidents/:id/explanations", explain)
    group.read("GET /incidents/:id/lines", rank_lines)
  })
}

const paths_per_page = 1_000

data FirstPath is http.Query { from: Text = "" }

fn list_differences(
  caller: SignedIn<Text>,
  request: Request,
  id: Str,
  first: FirstPath,
) -> Differences {
  database.read(request, state => {
    differences.page(state.fleet(state.reader(caller, id)), first.from, paths_per_page)
  })
}

fn show_variants(caller: SignedIn<Text>, request: Request, id: Str, at: AtPath) -> PathVariants {
  database.read(request, state => {
    responder = state.reader(caller, id)
    servers = state.fleet_servers(responder)
    differences.variants_of(state.copies(responder, servers, at.path), servers)
  })
}

type Offset = Int where 0 <= it <= 1_000_000
type Limit = Int where 1 <= it <= 100
data Window is http.Query { offset: Offset = 0, limit: Limit = 10 }

fn explain(caller: SignedIn<Text>, request: Request, id: Str, window: Window) -> Report {
  database.read(request, state => {
    fleet = state.fleet(state.reader(caller, id))
    report.report(
      fleet,
      window.offset,
      window.limit,
      (server, path) => files.download_address(id, server, path),
    )
  })
}

data OnlyPath { path: FilePath? }
OnlyPath is http.Query { null_is_none = false }

data WithContext is http.Query { context: Context = 0 }

fn rank_lines(
  caller: SignedIn<Text>,
  request: Request,
  id: Str,
  only: OnlyPath,
  window: Window,
  asked: WithContext,
) -> http.Response {
  database.read(request, state => {
    page = line_report.line_report(
      state.uploads(state.reader(caller, id), only.path),
      window.offset,
      window.limit,
      asked.context,
      (server, path) => files.download_address(id, server, path),
    )

    // With context this can be over 100 MB. Outside the read, writing it could pass the CPU limit.
    http.json(200, json.encode(page))
  })
}
