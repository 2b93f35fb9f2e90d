// The routes that upload and download a server's files.
import json { Json }
import server/http { Request, Response, SignedIn }
import server/verbs { Verbs }
import /src/fleet { Label }
import /src/folder { FilePath, Folder }
import /src/room
import /src/state { FileView, ServerName, database }

// With its rows, an upload has to fit in one change to the store, which may write 64 MiB.
const max_upload_bytes = 40 << 20

pub fn add_routes(edit router: http.Router<Text>) {
  router.read("GET /incidents/:id/servers/:server/files", list)
  router.read("GET /incidents/:id/servers/:server/file", download)
  router.with(http.Options { max_body: max_upload_bytes, cpu: 5s }, group => {
    group.write("PUT /incidents/:id/servers/:server/file", upload_file)
    group.write("POST /incidents/:id/servers/:server/files", upload_folder)
  })
}

data Files is Json { files: List<FileView> }

fn list(caller: SignedIn<Text>, request: Request, id: Str, server: Str) -> Files {
  database.read(request, state => Files { files: state.files_of(state.reader(caller, id), server) })
}

// A file's path goes in the query, since it may have characters that a URL's path can't.
pub data AtPath is http.Query { path: FilePath }

pub fn download_address(id: Str, server: Str, path: Str) -> Text {
  "/incidents/{id}/servers/{server}/file?path={path.percent_encode()}"
}

fn download(
  caller: SignedIn<Text>,
  request: Request,
  id: Str,
  server: Str,
  at: AtPath,
) -> Response {
  content =
    database.read(request, state => state.download(state.reader(caller, id), server, at.path))
  name = at.path.cut_last('/').1 else at.path
  http.user_file_download("application/octet-stream", name, content)
}

fn upload_file(
  caller: SignedIn<Text>,
  request: Request,
  id: Str,
  server: ServerName,
  at: AtPath,
  body: http.Body,
) -> Response {
  folder = request.compute(() => {
    var one = Folder()
    one.put(at.path, body.bytes)
    Frozen.of(one)
  })

  left = room.measure()
  database.write(request, caller, (state, tx) => {
    responder = state.writer(tx, id)
    left.check()
    state.upload(responder, server, folder)
    http.json_of(200, state.server(responder, server))
  })
}

data UploadOptions is http.Query { label: Label?, finish: Bool = false }

// The files, the label and the finish are saved together or not at all.
fn upload_folder(
  caller: SignedIn<Text>,
  request: Request,
  id: Str,
  server: ServerName,
  options: UploadOptions,
  body: http.Body,
) -> Response {
  folder = request.compute(() => Frozen.of(Folder.from_tar(body.bytes)))
  left = room.measure()
  database.write(request, caller, (state, tx) => {
    responder = state.writer(tx, id)
    left.check()
    state.upload(responder, server, folder)
    state.note_server(responder, server, options.label)
    if options.finish { state.finish_upload(responder, server) }
    http.json_of(200, state.server(responder, server))
  })
}
