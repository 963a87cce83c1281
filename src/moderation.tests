// The routes that hide and suspend, and what members can read and write afterward.
import json
import tasks
import server/scenarios { TestClient, anonymous }
import ./scenes {
  admin_with_topics, cast, edition_count, grounds, hide, listed, log_in, next_edition, reinstate,
  restart, sign_up, subscribe, suspend, unhide, with_server, write_comment, write_post,
}

with scenarios

fn expect_hidden(member: TestClient, post: Str) {
  for reply in [
    member.get(post),
    member.get("{post}/comments"),
    member.post("{post}/comments", `{"text":"Yes"}`),
  ] {
    expect reply.status() == 410 and reply.text_at("error") == "hidden"
  }
}

// Returns each entry of GET /moderation, without its time, which has to be today's.
fn entries(editor: TestClient) -> List<Text> {
  page = json.parse(editor.get("/moderation").body)
  page.at("items").items().map(item => {
    at = item.at("at").text()
    expect at.starts_with("2027-03-01T09:")
    "{item.json()}".replace("\"at\":\"{at}\",", "")
  })
}

test "only editors read a hidden post, and nobody comments on it" {
  with_server(() => {
    (root, ann, bob, ed) =
      (admin_with_topics(["news"]), sign_up("ann"), sign_up("bob"), sign_up("ed"))
    expect root.put("/editors/ed", "").status() == 204
    ids = ["A", "B", "C"].map(title => write_post(bob, "news", title))
    _ = write_comment(ann, ids[2])
    c = "/posts/{ids[2]}"
    shown = ann.get(c).body
    hide(ed, c)
    restart()

    for member in [ann, bob] {
      expect listed(member, "/topics/news/posts?limit=2", "title") == "B A"
      expect_hidden(member, c)
    }

    for editor in [root, ed] {
      expect listed(editor, "/topics/news/posts", "title") == "C B A"
      expect listed(editor, "/topics/news/posts", "hidden") == "true false false"
      expect editor.get(c).json_at("hidden") == "true"
      expect listed(editor, "{c}/comments", "writer") == "ann"
      expect editor.post("{c}/comments", `{"text":"Yes"}`).status() == 410
    }

    expect root.delete("/editors/ed").status() == 204
    expect_hidden(ed, c)
    unhide(root, c)
    expect ann.get(c).body == shown
  })
}

test "pages stay full, and end with the last post that isn't hidden" {
  with_server(() => {
    (root, ann) = (admin_with_topics(["news"]), sign_up("ann"))
    for title in "x A x B x x C D x".words() {
      id = write_post(ann, "news", title)
      if title == "x" { hide(root, "/posts/{id}") }
    }

    first = "/topics/news/posts?limit=2"
    second = "{first}&from={ann.get(first).text_at("next")}"
    expect listed(ann, first, "title") == "D C" and listed(ann, second, "title") == "B A"
    expect ann.get(second).json_at("next") == "null"
  })
}

test "only editors read a hidden comment, and pages of comments stay full" {
  with_server(() => {
    (root, ann) = (admin_with_topics(["news"]), sign_up("ann"))
    id = write_post(root, "news", "A")
    paths = ["a", "b", "c"].map(text => write_comment(ann, id, text))
    for _ in 0..2 { hide(root, paths[0], "Rude") }
    restart()

    comments = "/posts/{id}/comments"
    expect listed(ann, "{comments}?limit=2", "text") == "b c"
    expect listed(root, comments, "text") == "a b c"
      and listed(root, comments, "hidden") == "true false false"
    unhide(root, paths[0])
    expect listed(ann, comments, "hidden") == "false false false"

    target = "\"post\":\"{id}\",\"comment\":\"{paths[0].trim_prefix("{comments}/")}\""
    expect entries(root).map(entry => entry.replace(target, "TARGET")) == [
      `{"editor":"root","action":"unhide",TARGET}`,
      `{"editor":"root","action":"hide","reason":"Rude",TARGET}`,
    ]
  })
}

test "hidden posts still count toward the quota" {
  with_server(() => {
    (root, bob) = (admin_with_topics(["news"]), sign_up("bob"))
    for _ in 0..99 { _ = write_post(bob, "news", "Hi") }
    hide(root, "/posts/{write_post(bob, "news", "Hi")}")
    expect bob.post("/topics/news/posts", `{"title":"Hi"}`).status() == 409
  })
}

test "only an editor decides, and needs a reason and a target that exists" {
  with_server(() => {
    (root, ann) = (admin_with_topics(["news"]), sign_up("ann"))
    (id, other) = (write_post(ann, "news", "A"), write_post(ann, "news", "B"))
    comment = write_comment(ann, id)
    for path in ["/posts/{id}/hidden", "{comment}/hidden", "/members/ann/suspended"] {
      for (caller, status) in [(ann, 403), (anonymous(), 401)] {
        expect caller.put(path, grounds("Spam")).status() == status
        expect caller.delete(path).status() == status
        expect caller.get("/moderation").status() == status
      }

      for body in ["", `{}`, grounds(""), grounds(" \n"), grounds("x".repeat(201))] {
        expect root.put(path, body).status() == 400
      }

      expect root.put(path, grounds("é".repeat(200))).status() == 204
    }

    for path in [
      "/posts/nothing/hidden",
      "/posts/{id}/comments/nothing/hidden",
      "{comment.replace(id, other)}/hidden",
      "/members/nobody/suspended",
    ] {
      expect root.put(path, grounds("Spam")).status() == 404 and root.delete(path).status() == 404
    }

    expect listed(root, "/moderation", "action") == "suspend hide hide"
  })
}

test "each decision that changes something is listed, newest first" {
  with_server(() => {
    (root, bob) = (admin_with_topics(["news"]), sign_up("bob"))
    a = write_post(bob, "news", "A")
    for reason in ["Spam", "Rude"] { hide(root, "/posts/{a}", reason) }
    for _ in 0..2 { unhide(root, "/posts/{a}") }
    for reason in ["Spam", "Rude"] { suspend(root, "BOB", reason) }
    expect bob.post("/topics/news/posts", `{"title":"Hi"}`).text_at("message")
      == "You're suspended: Spam"
    for _ in 0..2 { reinstate(root, "bob") }

    expect entries(root).map(entry => entry.replace(a, "A")) == [
      `{"editor":"root","action":"reinstate","member":"bob"}`,
      `{"editor":"root","action":"suspend","reason":"Spam","member":"bob"}`,
      `{"editor":"root","action":"unhide","post":"A"}`,
      `{"editor":"root","action":"hide","reason":"Spam","post":"A"}`,
    ]

    saved = root.get("/moderation").body
    restart()
    expect root.get("/moderation").body == saved
    next = root.get("/moderation?limit=1").text_at("next")
    expect listed(root, "/moderation?from={next}", "action") == "suspend unhide hide"
  })
}

test "a suspension covers all that a member wrote, and lifting it leaves what's hidden singly" {
  with_server(() => {
    (root, ann, bob, cyd) = cast(3)
    eve = sign_up("eve@example.org")
    subscribe(eve, [("news", 1)], 3)
    (e1, e2) = (write_post(eve, "news", "E1"), write_post(eve, "news", "E2"))
    (_, b) = (write_post(bob, "news", "A"), write_post(bob, "news", "B"))
    for id in [e1, e2] { _ = write_comment(cyd, id) }
    _ = write_comment(eve, b)
    hide(root, "/posts/{e2}")
    suspend(root, "eve@example.org", "Selling pills")
    restart()

    refusals = [
      eve.post("/topics/news/posts", `{"title":"E3"}`),
      eve.post("/posts/{b}/comments", `{"text":"Yes"}`),
      eve.post("/posts/{e1}/comments", `{"text":"Yes"}`),
    ]

    for reply in refusals {
      expect reply.status() == 403 and reply.text_at("error") == "suspended"
      expect reply.text_at("message").contains("Selling pills")
    }

    unhide(root, "/posts/{e1}")
    expect listed(root, "/moderation", "action") == "suspend hide"
    expect_hidden(ann, "/posts/{e1}")
    expect listed(log_in("eve@example.org"), "/topics/news/posts", "title") == "B A"
    expect listed(root, "/topics/news/posts", "hidden") == "false false true true"
    expect listed(ann, "/posts/{b}/comments", "text") == ""
    expect listed(root, "/posts/{b}/comments", "hidden") == "true"
    expect listed(root, "/posts/{e1}/comments", "hidden") == "false"
    expect root.get("/posts/{b}").int_at("discussion") == 0
    subscribe(eve, [("news", 2)], 3)
    expect next_edition(ann) == "A 0, B 0, 0 left out" and edition_count(eve) == 0

    reinstate(root, "eve@example.org")
    expect ann.get("/posts/{b}").int_at("discussion") == 1
    expect_hidden(ann, "/posts/{e2}")
    expect next_edition(ann) == "E1 1 carried, 0 left out"
    _ = write_comment(eve, b)
  })
}

test "a topic stays, and takes new posts, when the member who added it is suspended" {
  with_server(() => {
    (root, ann, bob, cyd) = cast(2)
    expect root.put("/editors/bob", "").status() == 204
    expect bob.post("/topics", `{"name":"cars"}`).status() == 201
    _ = write_post(bob, "cars", "A")
    expect root.delete("/editors/bob").status() == 204
    suspend(root, "bob")

    expect listed(ann, "/topics", "name") == "art cars news"
    expect listed(ann, "/topics/cars/posts", "title") == ""
    expect cyd.post("/topics/cars/posts", `{"title":"B"}`).status() == 201
  })
}

test "a member of any name can be suspended, and is told the reason just as it was given" {
  (name, reason) = (each("a b", "a%2Fb", "a?#b@x.org", "a\\b", "é"), `"{reason}" <b> \ é`)
  with_server(() => {
    root = admin_with_topics(["news"])
    login = json.object().put("name", name).put("password", "a long password").finish()
    member = scenarios.as_user("member").with_login(anonymous().post("/join", login))
    suspend(root, name, reason)
    expect member.post("/topics/news/posts", `{"title":"Hi"}`).text_at("message")
      == "You're suspended: {reason}"
    expect root.put("/editors/{name.percent_encode()}", "").status() == 409
  })
}

test "an editor isn't suspended, and a suspended member isn't appointed" {
  with_server(() => {
    (root, ed, _) = (admin_with_topics([]), sign_up("ed"), sign_up("bob"))
    expect root.put("/editors/ed", "").status() == 204
    for name in ["root", "ed"] {
      expect root.put("/members/{name}/suspended", grounds("Spam")).status() == 409
      reinstate(root, name)
    }

    suspend(ed, "bob")
    expect root.put("/editors/bob", "").status() == 409
    expect root.delete("/editors/bob").status() == 204
    expect listed(root, "/moderation", "editor") == "ed"
    reinstate(root, "bob")
    expect root.put("/editors/bob", "").status() == 204
  })
}

test "of an appointment and two suspensions at the same time, just one takes effect" {
  with_server(() => {
    (root, _) = (admin_with_topics([]), sign_up("bob"))
    (appointed, first, second) = simulate(
      only: [],
      () => tasks.all(
        () => root.put("/editors/bob", "").status(),
        () => root.put("/members/bob/suspended", grounds("Spam")).status(),
        () => root.put("/members/bob/suspended", grounds("Rude")).status(),
      ),
    )

    expect (appointed, first, second, listed(root, "/moderation", "action")) is (204, 409, 409, "")
      | (409, 204, 204, "suspend")
  })
}

test "whatever fails, a comment is hidden along with its entry and its discussion, or none is" {
  set_time_limit(120s)
  with_server(() => {
    (root, ann, bob, cyd) = cast(2)
    id = write_post(bob, "news", "A")
    comment = write_comment(cyd, id)
    reply = simulate(() => root.put("{comment}/hidden", grounds("Spam")))
    scenarios.wait(2m)

    shown = ann.get("/posts/{id}/comments").int_at("items.size")
    expect ann.get("/posts/{id}").int_at("discussion") == shown
    expect root.get("/moderation").int_at("items.size") == 1 - shown
    if reply.end is :status(204) { expect shown == 0 }
  })
}

test "what's hidden singly during a suspension stays hidden after it, and what's unhidden doesn't" {
  with_server(() => {
    (root, ann, bob, _) = cast(2)
    (a, b) = (write_post(bob, "news", "A"), write_post(bob, "news", "B"))
    hide(root, "/posts/{a}")
    suspend(root, "bob")
    unhide(root, "/posts/{a}")
    hide(root, "/posts/{b}")
    expect listed(ann, "/topics/news/posts", "title") == ""
    reinstate(root, "bob")
    expect listed(ann, "/topics/news/posts", "title") == "A"
    expect listed(root, "/moderation", "action") == "reinstate hide unhide suspend hide"
  })
}

test "a repeated write shows a hidden post's words only to someone who sends them" {
  with_server(() => {
    (root, _, bob, _) = cast(2)
    retrying = bob.with_header("idempotency-key", "first-post")
    first = retrying.post("/topics/news/posts", `{"title":"Pills"}`)
    suspend(root, "bob")
    expect retrying.post("/topics/news/posts", `{"title":"Pills"}`).body == first.body
    guess = retrying.post("/topics/news/posts", `{"title":"Other"}`)
    expect guess.status() == 409 and not guess.contains("Pills")
    expect listed(root, "/topics/news/posts", "hidden") == "true"
  })
}
