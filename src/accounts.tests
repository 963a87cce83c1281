import json
import server/scenarios { Reply, anonymous }
import ./scenes { sign_up, with_server }

with scenarios

test "a member is an editor from their appointment until their dismissal" {
  with_server(() => {
    (admin, ed) = (scenes.log_in("root"), sign_up("ed"))
    expect admin.put("/editors/ed", "").status() == 204
    expect ed.post("/topics", `{"name":"art"}`).status() == 201
    expect admin.delete("/editors/ed").status() == 204
    expect ed.post("/topics", `{"name":"news"}`).status() == 403
  })
}

test "only an admin appoints editors, and can't demote themselves" {
  with_server(() => {
    (admin, ed, _) = (scenes.log_in("root"), sign_up("ed"), sign_up("ann"))
    expect admin.put("/editors/ed", "").status() == 204
    expect ed.put("/editors/ann", "").status() == 403
    expect admin.put("/editors/nobody", "").status() == 404
    expect admin.delete("/editors/root").status() == 403
  })
}

fn send_name(path: Str, name: Str) -> Reply {
  anonymous()
    .post(path, json.object().put("name", name).put("password", "a long password").finish())
}

fn expect_refused(name: Str) {
  reply = send_name("/join", name)
  expect reply.status() == 400 and reply.text_at("error") == "bad_name"
  expect send_name("/login", name).status() == 401
}

fn expect_accepted(name: Str) { expect send_name("/join", name).text_at("name") == name }

test "nobody joins under a name that's made to look like the admin's" {
  with_server(() => {
    for o in ["\u{43e}", "\u{3bf}", "\u{585}"] { expect_refused("r{o}{o}t") }
    expect_refused("\u{ff52}\u{ff4f}\u{ff4f}\u{ff54}")
    for name in ["José", "Иван 2", "王小明abc", "r00t"] { expect_accepted(name) }
  })
}
