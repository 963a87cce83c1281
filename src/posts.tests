import server/scenarios { day, kill, start, wait }
import ./scenes { admin_with_topics, sign_up, with_server, write_post }

with scenarios

test "any member reads a post, and a topic lists its own, newest first" {
  with_server(() => {
    _ = admin_with_topics(["news", "art"])
    (ann, bo) = (sign_up("ann"), sign_up("bo"))
    created = ann.post("/topics/news/posts", `{"title":"Old","body":"It happened."}`)
    expect created.status() == 201 and created.text_at("writer") == "ann"
    _ = write_post(ann, "art", "Elsewhere")
    _ = write_post(bo, "news", "New")
    kill()
    start([])

    expect bo.get("/posts/{created.text_at("id")}").body == created.body
    news = bo.get("/topics/news/posts")
    expect news.int_at("items.size") == 2
    expect news.text_at("items.0.title") == "New" and news.text_at("items.1.body") == "It happened."
  })
}

test "a post needs a topic that exists, and a title" {
  with_server(() => {
    admin = admin_with_topics(["news"])
    expect admin.post("/topics/art/posts", `{"title":"Hi"}`).status() == 404
    expect admin.post("/topics/news/posts", `{"title":" "}`).status() == 400
    expect admin.get("/topics/art/posts").status() == 404
    expect admin.get("/posts/nothing").status() == 404
  })
}

test "a member may post 100 times a day" {
  with_server(() => {
    admin = admin_with_topics(["news"])
    for _ in 0..100 { _ = write_post(admin, "news", "Hi") }
    expect admin.post("/topics/news/posts", `{"title":"Hi"}`).status() == 409
    _ = write_post(sign_up("ann"), "news", "Hi")
    wait(day)
    _ = write_post(admin, "news", "Hi")
  })
}

test "an editor flags a post as essential, and takes the flag off" {
  with_server(() => {
    (editor, ann) = (admin_with_topics(["news"]), sign_up("ann"))
    id = write_post(ann, "news", "Hi")
    expect ann.put("/posts/{id}/essential", "").status() == 403
    expect editor.put("/posts/nothing/essential", "").status() == 404
    for _ in 0..2 {
      expect editor.put("/posts/{id}/essential", "").status() == 204
    }

    expect ann.get("/posts/{id}").json_at("essential") == "true"

    expect ann.delete("/posts/{id}/essential").status() == 403
    expect editor.delete("/posts/{id}/essential").status() == 204
    expect ann.get("/posts/{id}").json_at("essential") == "false"
  })
}
