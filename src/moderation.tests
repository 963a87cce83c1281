import arrays
import json
import server/scenarios { TestClient, anonymous, day, kill, start }
import ./scenes {
  admin_with_topics, comment_on, grounds, hide, listed, sign_up, skip_ahead, split, subscribe,
  titles, unhide, with_server, write_comment, write_post,
}

with scenarios

fn expect_hidden(member: TestClient, post: Str) {
  for reply in [
    member.get(post),
    member.get("{post}/comments"),
    member.post("{post}/comments", `{"text":"Yes"}`),
  ] {
    expect reply.status() == 410 and reply.text_at("error") == "hidden"
  }
}

test "only editors read a hidden post, and nobody comments on it" {
  with_server(() => {
    (root, ann, bob, ed) =
      (admin_with_topics(["news"]), sign_up("ann"), sign_up("bob"), sign_up("ed"))
    expect root.put("/editors/ed", "").status() == 204
    ids = ["A", "B", "C"].map(title => write_post(bob, "news", title))
    comment_on(ids[2], ann)
    c = "/posts/{ids[2]}"
    shown = ann.get(c).body
    hide(ed, c)
    kill()
    start([])

    for member in [ann, bob] {
      expect listed(member, "/topics/news/posts?limit=2", "title") == "B A"
      expect_hidden(member, c)
    }

    for editor in [root, ed] {
      expect listed(editor, "/topics/news/posts", "title") == "C B A"
      expect listed(editor, "/topics/news/posts", "hidden") == "true false false"
      expect editor.get(c).json_at("hidden") == "true"
      expect listed(editor, "{c}/comments", "writer") == "ann"
      expect editor.post("{c}/comments", `{"text":"Yes"}`).status() == 410
    }

    expect root.delete("/editors/ed").status() == 204
    expect_hidden(ed, c)
    unhide(root, c)
    expect ann.get(c).body == shown
  })
}

test "pages stay full, and end with the last post that isn't hidden" {
  with_server(() => {
    (root, ann) = (admin_with_topics(["news"]), sign_up("ann"))
    for title in "x A x B x x C D x".words() {
      id = write_post(ann, "news", title)
      if title == "x" { hide(root, "/posts/{id}") }
    }

    first = "/topics/news/posts?limit=2"
    second = "{first}&from={ann.get(first).text_at("next")}"
    expect listed(ann, first, "title") == "D C" and listed(ann, second, "title") == "B A"
    expect ann.get(second).json_at("next") == "null"
  })
}

test "only editors read a hidden comment, and pages of comments stay full" {
  with_server(() => {
    (root, ann) = (admin_with_topics(["news"]), sign_up("ann"))
    id = write_post(root, "news", "A")
    paths = ["a", "b", "c"].map(text => write_comment(ann, id, text))
    for _ in 0..2 { hide(root, paths[0], "Rude") }
    kill()
    start([])

    comments = "/posts/{id}/comments"
    expect listed(ann, "{comments}?limit=2", "text") == "b c"
    expect listed(root, comments, "text") == "a b c"
      and listed(root, comments, "hidden") == "true false false"
    unhide(root, paths[0])
    expect listed(ann, comments, "hidden") == "false false false"

    target = "\"post\":\"{id}\",\"comment\":\"{paths[0].trim_prefix("{comments}/")}\""
    expect entries(root).map(entry => entry.replace(target, "TARGET")) == [
      `{"editor":"root","action":"unhide",TARGET}`,
      `{"editor":"root","action":"hide","reason":"Rude",TARGET}`,
    ]
  })
}

test "hidden posts still count toward the quota" {
  with_server(() => {
    (root, bob) = (admin_with_topics(["news"]), sign_up("bob"))
    for _ in 0..99 { _ = write_post(bob, "news", "Hi") }
    hide(root, "/posts/{write_post(bob, "news", "Hi")}")
    expect bob.post("/topics/news/posts", `{"title":"Hi"}`).status() == 409
  })
}

test "only an editor decides, and needs a reason and a target that exists" {
  with_server(() => {
    (root, ann) = (admin_with_topics(["news"]), sign_up("ann"))
    (id, other) = (write_post(ann, "news", "A"), write_post(ann, "news", "B"))
    comment = write_comment(ann, id)
    for path in ["/posts/{id}/hidden", "{comment}/hidden"] {
      for (caller, status) in [(ann, 403), (anonymous(), 401)] {
        expect caller.put(path, grounds("Spam")).status() == status
        expect caller.delete(path).status() == status
        expect caller.get("/moderation").status() == status
      }

      for body in ["", `{}`, grounds(""), grounds(" \n"), grounds("x".repeat(201))] {
        expect root.put(path, body).status() == 400
      }

      expect root.put(path, grounds("é".repeat(200))).status() == 204
    }

    for path in [
      "/posts/nothing/hidden",
      "/posts/{id}/comments/nothing/hidden",
      "{comment.replace(id, other)}/hidden",
    ] {
      expect root.put(path, grounds("Spam")).status() == 404 and root.delete(path).status() == 404
    }

    expect listed(root, "/moderation", "action") == "hide hide"
  })
}

// Returns each entry of GET /moderation, without its time, which has to be today's.
fn entries(editor: TestClient) -> List<Text> {
  page = json.parse(editor.get("/moderation").body)
  page.at("items").items().map(item => {
    at = item.at("at").text()
    expect at.starts_with("2027-03-01T09:")
    "{item.json()}".replace("\"at\":\"{at}\",", "")
  })
}

test "each decision that changes something is listed, newest first" {
  with_server(() => {
    (root, bob) = (admin_with_topics(["news"]), sign_up("bob"))
    a = write_post(bob, "news", "A")
    for reason in ["Spam", "Rude"] { hide(root, "/posts/{a}", reason) }
    for _ in 0..2 { unhide(root, "/posts/{a}") }

    expect entries(root).map(entry => entry.replace(a, "A")) == [
      `{"editor":"root","action":"unhide","post":"A"}`,
      `{"editor":"root","action":"hide","reason":"Spam","post":"A"}`,
    ]

    saved = root.get("/moderation").body
    kill()
    start([])
    expect root.get("/moderation").body == saved
    next = root.get("/moderation?limit=1").text_at("next")
    expect listed(root, "/moderation?from={next}", "action") == "hide"
  })
}

// Returns Root, Ann, Bob and Cyd, once Ann has subscribed to news.
fn cast(length: Int) -> (TestClient, TestClient, TestClient, TestClient) {
  (root, ann) = (admin_with_topics(["news", "art"]), sign_up("ann"))
  subscribe(ann, [("news", 1)], length)
  (root, ann, sign_up("bob"), sign_up("cyd"))
}

fn flag(editor: TestClient, id: Str) {
  expect editor.put("/posts/{id}/essential", "").status() == 204
}

// Passes a cutoff, and returns its edition, as in "A 0 essential, B 1 carried, 2 left out". The
// number after a title is its discussion.
fn next_edition(reader: TestClient) -> Text {
  skip_ahead(day)
  last_edition(reader)
}

fn last_edition(reader: TestClient) -> Text {
  edition =
    json.parse(reader.get("/editions/{reader.get("/editions").int_at("items.0.number")}").body)
  items = edition.at("sections").item(0).at("items").items().map(item => {
    marks = ["essential", "carried"].filter(mark => item.at(mark).bool()).map(mark => " {mark}")
    "{item.at("title").text()} {item.at("discussion").int()}{marks.join("")}, "
  })

  "{items.join("")}{edition.at("left_out").int()} left out"
}

test "a hidden post takes no place and isn't counted, even if it's essential" {
  with_server(() => {
    (root, ann, bob, cyd) = cast(2)
    subscribe(root, [("news", 1)], 2)
    ids = ["A", "B", "C"].map(title => write_post(bob, "news", title))
    for id in ids[1..] { comment_on(id, cyd) }
    flag(root, ids[2])
    hide(root, "/posts/{ids[2]}")
    expect next_edition(ann) == "B 1, A 0, 0 left out" and last_edition(root) == last_edition(ann)
  })
}

test "a hidden post earns its topic no share" {
  (hidden, is_undone, places, left_out) = each(
    (0, false, "2 -0.500000, 1 0.500000", 4),
    (2, true, "2 -0.500000, 1 0.500000", 4),
    (1, false, "2 0.000000, 1 0.000000", 3),
    (2, false, "3 0.000000, 0 0.000000", 2),
  )

  with_server(() => {
    (root, ann, bob, _) = cast(3)
    subscribe(ann, [("news", 1), ("art", 1)], 3)
    for _ in 0..5 { _ = write_post(bob, "news", "N") }
    art = ["A1", "A2"].map(title => write_post(bob, "art", title))
    for id in art[..hidden] { hide(root, "/posts/{id}") }
    if is_undone {
      for id in art { unhide(root, "/posts/{id}") }
    }

    skip_ahead(day)
    expect split(ann, 1) == places and ann.get("/editions/1").int_at("left_out") == left_out
  })
}

test "an unhidden post has the chances of one that was left out meanwhile" {
  with_server(() => {
    (root, ann, bob, cyd) = cast(5)
    [a, b, c, d] = arrays.map(["A", "B", "C", "D"], title => write_post(bob, "news", title))
    for id in [a, d] { comment_on(id, cyd) }
    flag(root, c)
    for id in [a, b, c, d] { hide(root, "/posts/{id}") }
    expect next_edition(ann) == "0 left out"

    for id in [a, b] { unhide(root, "/posts/{id}") }
    expect next_edition(ann) == "A 1 carried, 0 left out"
    kill()
    start([])
    expect next_edition(ann) == "0 left out"

    for id in [c, d] { unhide(root, "/posts/{id}") }
    expect next_edition(ann) == "C 0 essential carried, 0 left out"
    flag(root, d)
    expect next_edition(ann) == "D 1 essential, 0 left out"
  })
}

test "a hidden comment neither ranks a post nor gives it a second chance" {
  hides_last = each(false, true)
  with_server(() => {
    (root, ann, bob, cyd) = cast(1)
    (a, b) = (write_post(bob, "news", "A"), write_post(bob, "news", "B"))
    comment_on(a, cyd)
    (first, last) = (write_comment(cyd, b), write_comment(cyd, b))
    for comment in [write_comment(sign_up("dee"), b), first] { hide(root, comment) }
    expect ann.get("/posts/{b}").int_at("discussion") == 1
    expect ann.get("/posts/{b}/comments").int_at("items.size") == 1
    expect next_edition(ann) == "A 1, 1 left out"

    if hides_last { hide(root, last) }
    expect next_edition(ann) == if hides_last { "0 left out" } else { "B 1 carried, 0 left out" }
  })
}
