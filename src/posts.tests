import json
import server/scenarios { day, wait }
import ./scenes { admin_with_topics, listed, restart, sign_up, skip_ahead, with_server, write_post }

with scenarios

test "any member reads a post, and a topic lists its own, newest first" {
  with_server(() => {
    _ = admin_with_topics(["news", "art"])
    (ann, bo) = (sign_up("ann"), sign_up("bo"))
    created = ann.post("/topics/news/posts", `{"title":"Old","body":"It happened."}`)
    expect created.status() == 201 and created.text_at("writer") == "ann"
    _ = write_post(ann, "art", "Elsewhere")
    _ = write_post(bo, "news", "New")
    restart()

    expect bo.get("/posts/{created.text_at("id")}").body == created.body
    news = bo.get("/topics/news/posts")
    expect news.int_at("items.size") == 2
    expect news.text_at("items.0.title") == "New" and news.text_at("items.1.body") == "It happened."
  })
}

test "a post needs a topic that exists, and a title" {
  with_server(() => {
    admin = admin_with_topics(["news"])
    expect admin.post("/topics/art/posts", `{"title":"Hi"}`).status() == 404
    expect admin.post("/topics/news/posts", `{"title":" "}`).status() == 400
    expect admin.get("/topics/art/posts").status() == 404
    expect admin.get("/posts/nothing").status() == 404
  })
}

test "a member may post 100 times a day" {
  with_server(() => {
    admin = admin_with_topics(["news"])
    for _ in 0..100 { _ = write_post(admin, "news", "Hi") }
    expect admin.post("/topics/news/posts", `{"title":"Hi"}`).status() == 409
    _ = write_post(sign_up("ann"), "news", "Hi")
    wait(day)
    _ = write_post(admin, "news", "Hi")
  })
}

test "an editor flags a post as essential, and takes the flag off" {
  with_server(() => {
    (editor, ann) = (admin_with_topics(["news"]), sign_up("ann"))
    id = write_post(ann, "news", "Hi")
    expect ann.put("/posts/{id}/essential", "").status() == 403
    expect editor.put("/posts/nothing/essential", "").status() == 404
    for _ in 0..2 { scenes.flag(editor, id) }

    expect ann.get("/posts/{id}").json_at("essential") == "true"

    expect ann.delete("/posts/{id}/essential").status() == 403
    expect editor.delete("/posts/{id}/essential").status() == 204
    expect ann.get("/posts/{id}").json_at("essential") == "false"
  })
}

test "a title may have 200 characters and a body 10,000, and a longer one saves nothing" {
  (title_size, body_size, status) =
    each((201, 0, 400), (1, 10_001, 400), (200, 0, 201), (1, 10_000, 201))
  with_server(() => {
    admin = admin_with_topics(["news", "art"])
    post = json.object().put("title", "é".repeat(title_size)).put("body", "é".repeat(body_size))
    expect admin.post("/topics/news/posts", post.finish()).status() == status
    expect admin.get("/topics/news/posts").int_at("items.size") == if status == 201 { 1 } else { 0 }
  })
}

test "a page has 50 posts, unless its limit asks for 1 to 200" {
  with_server(() => {
    (_, bob) = (admin_with_topics(["news", "art"]), sign_up("bob"))
    written = List.filled_by(51, i => "P{i + 1}")
    for title in written { _ = write_post(bob, "news", title) }

    first = "/topics/news/posts"
    expect listed(bob, first, "title") == written[1..].reversed().join(" ")
    expect listed(bob, "{first}?from={bob.get(first).text_at("next")}", "title") == "P1"
    expect listed(bob, "{first}?limit=200", "title") == written.reversed().join(" ")
    expect bob.get("{first}?limit=200").json_at("next") == "null"
    for limit in [0, 201] { expect bob.get("{first}?limit={limit}").status() == 400 }
  })
}

test "a day's quota ends at midnight in UTC" {
  with_server(() => {
    (_, bob) = (admin_with_topics(["news", "art"]), sign_up("bob"))
    skip_ahead(14h + 50m)
    for _ in 0..100 { _ = write_post(bob, "news", "Hi") }
    expect bob.get("/topics/news/posts")
      .text_at("items.0.posted_at")
      .starts_with("2027-03-01T23:50")
    expect bob.post("/topics/news/posts", `{"title":"Hi"}`).status() == 409
    wait(11m)
    expect bob.post("/topics/news/posts", `{"title":"Hi"}`).status() == 201
  })
}
