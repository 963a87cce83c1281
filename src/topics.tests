import server/scenarios { anonymous }
import ./scenes { admin_with_topics, listed, restart, sign_up, with_server }

with scenarios

test "members see the topics in order of name, even after a crash" {
  with_server(() => {
    _ = admin_with_topics(["news", "art"])
    ann = sign_up("ann")
    restart()

    first = ann.get("/topics?limit=1")
    expect first.json_at("items") == `[{"name":"art","description":""}]`
    expect ann.get("/topics?from={first.text_at("next")}").text_at("items.0.name") == "news"
    expect anonymous().get("/topics").status() == 401
  })
}

test "a topic needs an editor, and a valid name that's free" {
  with_server(() => {
    admin = admin_with_topics(["news"])
    expect sign_up("ann").post("/topics", `{"name":"art"}`).status() == 403
    expect admin.post("/topics", `{"name":"news"}`).status() == 409
    for name in ["", "News", "a/b", "a".repeat(41)] {
      expect admin.post("/topics", json.object().put("name", name).finish()).status() == 400
    }
  })
}

test "a description may have 500 characters, and a longer one saves nothing" {
  with_server(() => {
    admin = admin_with_topics(["news", "art"])
    for (size, status, names) in [(501, 400, "art news"), (500, 201, "art cars news")] {
      topic = json.object().put("name", "cars").put("description", "é".repeat(size)).finish()
      expect admin.post("/topics", topic).status() == status
      expect listed(admin, "/topics", "name") == names
    }
  })
}
