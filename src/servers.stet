// An incident's servers, with their labels and the state of their uploads.
part of state

const max_servers = 2_000

pub type ServerName = Text
  where is_server_name(it), "must be up to 253 letters, digits and any of -_.:"

fn is_server_name(name: Str) -> Bool {
  1 <= name.size <= 253
    and not name.starts_with(".")
    and name.bytes.all(c => c is 'a'..='z' | 'A'..='Z' | '0'..='9' | '-' | '_' | '.' | ':')
}

data Status { label: Label = :unknown, is_finished: Bool = false }

pub data ServerView is Json { name: Text, label: Label, is_finished: Bool, files: Int }

pub fn State.server(self, by: Responder, name: Str) -> ServerView {
  Status { label, is_finished } = error.found(@servers.get((by.incident, name)))
  ServerView { name, label, is_finished, files: @files.count_under((by.incident, name)) }
}

pub fn State.all_servers(self, by: Responder) -> List<ServerView> {
  @servers.all().under(by.incident).keys().map(((_, name)) => @server(by, name))
}

fn State.has_finished(self, incident: Str, name: Str) -> Bool {
  claim result == (@servers.row((incident, name)) is some(server) and server.is_finished)

  @servers.get((incident, name))?.is_finished == true
}

// Adds the server if it's new, and gives it `label` if there is one.
pub fn State.note_server(edit self, by: Responder, name: ServerName, label: Label?) {
  if @has_leftovers(by.incident, name) {
    fail error.unavailable("a deleted server with this name still has files")
  }

  status = @servers.get((by.incident, name)) else Status {}
  @servers.put((by.incident, name), Status { ..status, label: label else status.label })
  if @servers.count_under(by.incident) > max_servers {
    fail over_quota("an incident has at most {max_servers} servers")
  }
}

pub fn State.finish_upload(edit self, by: Responder, name: Str) {
  if not @servers.update((by.incident, name), server => { server.is_finished = true }) {
    fail error.not_found()
  }
}
