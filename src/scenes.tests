// Steps that the tests of the routes share. They run the real server on a simulated network, disk
// and clock.
import json
import server/scenarios { Reply, TestClient, anonymous, as_user, kill, start }
import ./main
import ./tar_writer { tar_of_files }

pub fn with_server(scene: fn()) { scenarios.run(main.main, scene) }

pub fn crash_and_restart() {
  kill()
  start([])
}

pub fn sign_up(name: Str) -> TestClient { as_user(name).with_login(join(name)) }

pub fn join(name: Str) -> Reply {
  anonymous().post("/join", "name={name.percent_encode()}&password=a+long+password", :form)
}

// Returns the new incident's address.
pub fn open_incident(commander: TestClient) -> Text {
  body = json.object().put("title", "{commander.name}'s outage").finish()
  "/incidents/{commander.post("/incidents", body).text_at("id")}"
}

pub fn put_file(client: TestClient, incident: Str, server: Str, path: Str, content: [u8]) -> Reply {
  client.call_with_bytes(
    "PUT",
    "{incident}/servers/{server}/file?path={path.percent_encode()}",
    content,
  )
}

// Uploads (path, content) pairs as a tar archive.
pub fn upload(
  client: TestClient,
  incident: Str,
  server: Str,
  query: Str,
  files: [(Str, Str)],
) -> Reply {
  // The tests in main.tests only copy a request whose body was given as text.
  archive = tar_of_files(files).into_text() else panic("a tar of texts is a text")
  client.post("{incident}/servers/{server}/files?{query}", archive, :bytes)
}
