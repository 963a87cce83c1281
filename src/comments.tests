import json
import tasks
import server/scenarios
import ./scenes { admin_with_topics, sign_up, with_server, write_comment, write_post }

with scenarios

test "a post's discussion counts each member once, and never its writer" {
  with_server(() => {
    writer = admin_with_topics(["news"])
    (ann, bo) = (sign_up("ann"), sign_up("bo"))
    (id, other) = (write_post(writer, "news", "Hi"), write_post(writer, "news", "Other"))
    _ = write_comment(ann, other)
    for member in [ann, writer, ann, bo] { _ = write_comment(member, id) }

    expect bo.get("/posts/{id}").int_at("discussion") == 2
    comments = bo.get("/posts/{id}/comments")
    expect comments.int_at("items.size") == 4
    expect comments.text_at("items.0.writer") == "ann"
      and comments.text_at("items.3.writer") == "bo"
  })
}

test "members who comment at the same time are each counted once" {
  with_server(() => {
    id = write_post(admin_with_topics(["news"]), "news", "Hi")
    members = [sign_up("ann"), sign_up("bo")]
    _ = simulate(only: [], () => tasks.map_index(4, i => write_comment(members[i % 2], id)))
    expect members[0].get("/posts/{id}").int_at("discussion") == 2
  })
}

test "a comment needs a post that exists, and some text" {
  with_server(() => {
    admin = admin_with_topics(["news"])
    id = write_post(admin, "news", "Hi")
    expect admin.post("/posts/{id}/comments", `{"text":""}`).status() == 400
    expect admin.post("/posts/nothing/comments", `{"text":"Yes"}`).status() == 404
    expect admin.get("/posts/nothing/comments").status() == 404
  })
}

test "a comment may have 2,000 characters, and a longer one saves nothing" {
  with_server(() => {
    admin = admin_with_topics(["news", "art"])
    comments = "/posts/{write_post(admin, "news", "Hi")}/comments"
    for (size, status, saved) in [(2_001, 400, 0), (2_000, 201, 1)] {
      comment = json.object().put("text", "é".repeat(size)).finish()
      expect admin.post(comments, comment).status() == status
      expect admin.get(comments).int_at("items.size") == saved
    }
  })
}
