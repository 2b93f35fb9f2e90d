import server/scenarios { Reply, anonymous, as_user }
import /src/scenes { crash_and_restart, sign_up, with_server }

with scenarios

fn log_in_as_ann(password: Str) -> Reply {
  anonymous().post("/login", "name=ann&password={password.percent_encode()}", :form)
}

test "a name is taken in any case, and needs its password" {
  with_server(() => {
    _ = sign_up("ann")
    expect scenes.join("ANN").status() == 409
    expect log_in_as_ann("a wrong password").status() == 401
  })
}

test "logging out ends just that token, even after a crash" {
  with_server(() => {
    first = sign_up("ann")
    second = as_user("ann").with_login(log_in_as_ann("a long password"))
    expect second.get("/incidents").status() == 200
    expect second.post("/logout", "").status() == 204
    expect [first, second].map(client => client.get("/incidents").status()) == [200, 401]

    crash_and_restart()
    expect [first, second].map(client => client.get("/incidents").status()) == [200, 401]
  })
}
