// Incidents, and the people who respond to them.
part of state

const max_incidents_commanded = 100
const max_responders = 1_000

pub type Title = Text where not it.is_blank() and it.size <= 1_000

data Incident { title: Title, commander_id: Text, opened_at: Moment }
data IncidentIndexes { commander: store.Index<Text> }

IncidentIndexes is store.Indexes<Text, Incident> {
  fn add_keys(edit self, _id: Text, incident: Incident) { @commander.add(incident.commander_id) }
}

data ResponderIndexes { member: store.Index<Text> }

ResponderIndexes is store.Indexes<(Text, Text), Text> {
  fn add_keys(edit self, key: (Text, Text), _name: Text) { @member.add(key.1) }
}

pub data IncidentView is Json {
  id: Text,
  title: Text,
  opened_at: Moment,
  commander: Text,
  responders: List<Text>,
  usage: Usage,
}

pub fn State.incident(self, by: Responder) -> IncidentView {
  incident = @incidents.get(by.incident) else panic("a responder's incident exists")
  IncidentView {
    id: by.incident,
    title: incident.title,
    opened_at: incident.opened_at,
    commander: @responders.get((by.incident, incident.commander_id))
      else panic("the commander is a responder"),
    responders: @responders.all().under(by.incident).values().sorted(),
    usage: @usage(by.incident),
  }
}

// One page of the incidents that the caller responds to.
pub fn State.incidents_of(
  self,
  caller: SignedIn<Text>,
  cursor: Str,
  limit: Size,
) -> store.Page<IncidentView> {
  @responders
    .all_with_key(it => it.member, caller.id)
    .reversed()
    .page(cursor, limit, ((id, _), _) => @incident(@reader(caller, id)))
}

// Whoever opens an incident commands it.
pub fn State.open_incident(edit self, edit tx: Tx, title: Title) -> Responder {
  if @incidents.count_by(it => it.commander, tx.user_id) >= max_incidents_commanded {
    fail over_quota("you already command {max_incidents_commanded} incidents")
  }

  member = tx.members.get(tx.user_id) else fail error.forbidden()
  id = tx.new_id()
  @incidents.insert(id, Incident { title, commander_id: tx.user_id, opened_at: tx.now })
  @responders.insert((id, tx.user_id), member.name)
  Responder { incident: id }
}

pub fn State.add_responder(edit self, by: Commander, member: Member) {
  @responders.put((by.incident, member.id), member.name)
  if @responders.count_under(by.incident) > max_responders {
    fail over_quota("an incident has at most {max_responders} responders")
  }
}

pub fn State.remove_responder(edit self, by: Commander, member: Member) {
  if not @responders.has((by.incident, member.id)) {
    fail error.not_found("they aren't a responder")
  }

  if @is_commander(by.incident, member.id) {
    fail error.conflict("hand over command first", code: "is_commander")
  }

  @responders.remove((by.incident, member.id))
}

// The old commander stays on as a responder.
pub fn State.hand_over(edit self, by: Commander, member: Member) {
  if not @responders.has((by.incident, member.id)) {
    fail error.conflict("the new commander has to be a responder", code: "not_responder")
  }

  _ = @incidents.update(by.incident, incident => { incident.commander_id = member.id })
}
