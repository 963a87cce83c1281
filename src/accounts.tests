import server/scenarios
import ./scenes { sign_up, with_server }

with scenarios

test "a member is an editor from their appointment until their dismissal" {
  with_server(() => {
    (admin, ed) = (scenes.log_in("root"), sign_up("ed"))
    expect admin.put("/editors/ed", "").status() == 204
    expect ed.post("/topics", `{"name":"art"}`).status() == 201
    expect admin.delete("/editors/ed").status() == 204
    expect ed.post("/topics", `{"name":"news"}`).status() == 403
  })
}

test "only an admin appoints editors, and can't demote themselves" {
  with_server(() => {
    (admin, ed, _) = (scenes.log_in("root"), sign_up("ed"), sign_up("ann"))
    expect admin.put("/editors/ed", "").status() == 204
    expect ed.put("/editors/ann", "").status() == 403
    expect admin.put("/editors/nobody", "").status() == 404
    expect admin.delete("/editors/root").status() == 403
  })
}
