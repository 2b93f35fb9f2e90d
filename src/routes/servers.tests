import server/scenarios
import /src/scenes { open_incident, sign_up, with_server }

with scenarios

test "a server is labeled, finished, labeled again and removed" {
  with_server(() => {
    ann = sign_up("ann")
    servers = "{open_incident(ann)}/servers"
    expect ann.post("{servers}/web1/finish", "").status() == 404
    expect ann.put("{servers}/web1", `{"label":"poorly"}`).status() == 400
    expect ann.put("{servers}/web1", `{"label":"healthy"}`).json_at("is_finished") == "false"
    expect ann.post("{servers}/web1/finish", "").text_at("label") == "healthy"
    expect ann.put("{servers}/web1", `{"label":"failing"}`).json_at("is_finished") == "true"
    expect ann.get(servers).text_at("servers.0.label") == "failing"

    expect ann.delete("{servers}/web1").status() == 204
    expect ann.delete("{servers}/web1").status() == 404
    expect ann.get(servers).int_at("servers.size") == 0
  })
}
