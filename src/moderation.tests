import json
import tasks
import server/members
import server/saved_state_disk
import server/scenarios { TestClient, anonymous, day }
import ./accounts
import ./scenes {
  admin_with_topics, cast, edition_count, flag, grounds, hide, last_edition, listed, log_in,
  next_edition, reinstate, restart, sign_up, skip_ahead, split, subscribe, suspend, titles, unhide,
  with_server, write_comment, write_post,
}

with scenarios

fn expect_hidden(member: TestClient, post: Str) {
  for reply in [
    member.get(post),
    member.get("{post}/comments"),
    member.post("{post}/comments", `{"text":"Yes"}`),
  ] {
    expect reply.status() == 410 and reply.text_at("error") == "hidden"
  }
}

test "only editors read a hidden post, and nobody comments on it" {
  with_server(() => {
    (root, ann, bob, ed) =
      (admin_with_topics(["news"]), sign_up("ann"), sign_up("bob"), sign_up("ed"))
    expect root.put("/editors/ed", "").status() == 204
    ids = ["A", "B", "C"].map(title => write_post(bob, "news", title))
    _ = write_comment(ann, ids[2])
    c = "/posts/{ids[2]}"
    shown = ann.get(c).body
    hide(ed, c)
    restart()

    for member in [ann, bob] {
      expect listed(member, "/topics/news/posts?limit=2", "title") == "B A"
      expect_hidden(member, c)
    }

    for editor in [root, ed] {
      expect listed(editor, "/topics/news/posts", "title") == "C B A"
      expect listed(editor, "/topics/news/posts", "hidden") == "true false false"
      expect editor.get(c).json_at("hidden") == "true"
      expect listed(editor, "{c}/comments", "writer") == "ann"
      expect editor.post("{c}/comments", `{"text":"Yes"}`).status() == 410
    }

    expect root.delete("/editors/ed").status() == 204
    expect_hidden(ed, c)
    unhide(root, c)
    expect ann.get(c).body == shown
  })
}

test "pages stay full, and end with the last post that isn't hidden" {
  with_server(() => {
    (root, ann) = (admin_with_topics(["news"]), sign_up("ann"))
    for title in "x A x B x x C D x".words() {
      id = write_post(ann, "news", title)
      if title == "x" { hide(root, "/posts/{id}") }
    }

    first = "/topics/news/posts?limit=2"
    second = "{first}&from={ann.get(first).text_at("next")}"
    expect listed(ann, first, "title") == "D C" and listed(ann, second, "title") == "B A"
    expect ann.get(second).json_at("next") == "null"
  })
}

test "only editors read a hidden comment, and pages of comments stay full" {
  with_server(() => {
    (root, ann) = (admin_with_topics(["news"]), sign_up("ann"))
    id = write_post(root, "news", "A")
    paths = ["a", "b", "c"].map(text => write_comment(ann, id, text))
    for _ in 0..2 { hide(root, paths[0], "Rude") }
    restart()

    comments = "/posts/{id}/comments"
    expect listed(ann, "{comments}?limit=2", "text") == "b c"
    expect listed(root, comments, "text") == "a b c"
      and listed(root, comments, "hidden") == "true false false"
    unhide(root, paths[0])
    expect listed(ann, comments, "hidden") == "false false false"

    target = "\"post\":\"{id}\",\"comment\":\"{paths[0].trim_prefix("{comments}/")}\""
    expect entries(root).map(entry => entry.replace(target, "TARGET")) == [
      `{"editor":"root","action":"unhide",TARGET}`,
      `{"editor":"root","action":"hide","reason":"Rude",TARGET}`,
    ]
  })
}

test "hidden posts still count toward the quota" {
  with_server(() => {
    (root, bob) = (admin_with_topics(["news"]), sign_up("bob"))
    for _ in 0..99 { _ = write_post(bob, "news", "Hi") }
    hide(root, "/posts/{write_post(bob, "news", "Hi")}")
    expect bob.post("/topics/news/posts", `{"title":"Hi"}`).status() == 409
  })
}

test "only an editor decides, and needs a reason and a target that exists" {
  with_server(() => {
    (root, ann) = (admin_with_topics(["news"]), sign_up("ann"))
    (id, other) = (write_post(ann, "news", "A"), write_post(ann, "news", "B"))
    comment = write_comment(ann, id)
    for path in ["/posts/{id}/hidden", "{comment}/hidden", "/members/ann/suspended"] {
      for (caller, status) in [(ann, 403), (anonymous(), 401)] {
        expect caller.put(path, grounds("Spam")).status() == status
        expect caller.delete(path).status() == status
        expect caller.get("/moderation").status() == status
      }

      for body in ["", `{}`, grounds(""), grounds(" \n"), grounds("x".repeat(201))] {
        expect root.put(path, body).status() == 400
      }

      expect root.put(path, grounds("é".repeat(200))).status() == 204
    }

    for path in [
      "/posts/nothing/hidden",
      "/posts/{id}/comments/nothing/hidden",
      "{comment.replace(id, other)}/hidden",
      "/members/nobody/suspended",
    ] {
      expect root.put(path, grounds("Spam")).status() == 404 and root.delete(path).status() == 404
    }

    expect listed(root, "/moderation", "action") == "suspend hide hide"
  })
}

// Returns each entry of GET /moderation, without its time, which has to be today's.
fn entries(editor: TestClient) -> List<Text> {
  page = json.parse(editor.get("/moderation").body)
  page.at("items").items().map(item => {
    at = item.at("at").text()
    expect at.starts_with("2027-03-01T09:")
    "{item.json()}".replace("\"at\":\"{at}\",", "")
  })
}

test "each decision that changes something is listed, newest first" {
  with_server(() => {
    (root, bob) = (admin_with_topics(["news"]), sign_up("bob"))
    a = write_post(bob, "news", "A")
    for reason in ["Spam", "Rude"] { hide(root, "/posts/{a}", reason) }
    for _ in 0..2 { unhide(root, "/posts/{a}") }
    for reason in ["Spam", "Rude"] { suspend(root, "BOB", reason) }
    expect bob.post("/topics/news/posts", `{"title":"Hi"}`).text_at("message")
      == "You're suspended: Spam"
    for _ in 0..2 { reinstate(root, "bob") }

    expect entries(root).map(entry => entry.replace(a, "A")) == [
      `{"editor":"root","action":"reinstate","member":"bob"}`,
      `{"editor":"root","action":"suspend","reason":"Spam","member":"bob"}`,
      `{"editor":"root","action":"unhide","post":"A"}`,
      `{"editor":"root","action":"hide","reason":"Spam","post":"A"}`,
    ]

    saved = root.get("/moderation").body
    restart()
    expect root.get("/moderation").body == saved
    next = root.get("/moderation?limit=1").text_at("next")
    expect listed(root, "/moderation?from={next}", "action") == "suspend unhide hide"
  })
}

test "a hidden post takes no place and isn't counted, even if it's essential" {
  with_server(() => {
    (root, ann, bob, cyd) = cast(2)
    subscribe(root, [("news", 1)], 2)
    ids = ["A", "B", "C"].map(title => write_post(bob, "news", title))
    for id in ids[1..] { _ = write_comment(cyd, id) }
    flag(root, ids[2])
    hide(root, "/posts/{ids[2]}")
    expect next_edition(ann) == "B 1, A 0, 0 left out" and last_edition(root) == last_edition(ann)
  })
}

test "a hidden post earns its topic no share" {
  (hidden, is_undone, places, left_out) = each(
    (0, false, "2 -0.500000, 1 0.500000", 4),
    (2, true, "2 -0.500000, 1 0.500000", 4),
    (1, false, "2 0.000000, 1 0.000000", 3),
    (2, false, "3 0.000000, 0 0.000000", 2),
  )

  with_server(() => {
    (root, ann, bob, _) = cast(3)
    subscribe(ann, [("news", 1), ("art", 1)], 3)
    for _ in 0..5 { _ = write_post(bob, "news", "N") }
    art = ["A1", "A2"].map(title => write_post(bob, "art", title))
    for id in art[..hidden] { hide(root, "/posts/{id}") }
    if is_undone {
      for id in art { unhide(root, "/posts/{id}") }
    }

    skip_ahead(day)
    expect split(ann, 1) == places and ann.get("/editions/1").int_at("left_out") == left_out
  })
}

test "an unhidden post has the chances of one that was left out meanwhile" {
  with_server(() => {
    (root, ann, bob, cyd) = cast(5)
    (a, b) = (write_post(bob, "news", "A"), write_post(bob, "news", "B"))
    (c, d) = (write_post(bob, "news", "C"), write_post(bob, "news", "D"))
    for id in [a, d] { _ = write_comment(cyd, id) }
    flag(root, c)
    for id in [a, b, c, d] { hide(root, "/posts/{id}") }
    expect next_edition(ann) == "0 left out"

    for id in [a, b] { unhide(root, "/posts/{id}") }
    expect next_edition(ann) == "A 1 carried, 0 left out"
    restart()
    expect next_edition(ann) == "0 left out"

    for id in [c, d] { unhide(root, "/posts/{id}") }
    expect next_edition(ann) == "C 0 essential carried, 0 left out"
    flag(root, d)
    expect next_edition(ann) == "D 1 essential, 0 left out"
  })
}

test "a hidden comment neither ranks a post nor gives it a second chance" {
  hides_last = each(false, true)
  with_server(() => {
    (root, ann, bob, cyd) = cast(1)
    (a, b) = (write_post(bob, "news", "A"), write_post(bob, "news", "B"))
    _ = write_comment(cyd, a)
    (first, last) = (write_comment(cyd, b), write_comment(cyd, b))
    for comment in [write_comment(sign_up("dee"), b), first] { hide(root, comment) }
    expect ann.get("/posts/{b}").int_at("discussion") == 1
    expect ann.get("/posts/{b}/comments").int_at("items.size") == 1
    expect next_edition(ann) == "A 1, 1 left out"

    if hides_last { hide(root, last) }
    expect next_edition(ann) == if hides_last { "0 left out" } else { "B 1 carried, 0 left out" }
  })
}

test "a suspension covers all that a member wrote, and lifting it leaves what's hidden singly" {
  with_server(() => {
    (root, ann, bob, cyd) = cast(3)
    eve = sign_up("eve@example.org")
    subscribe(eve, [("news", 1)], 3)
    (e1, e2) = (write_post(eve, "news", "E1"), write_post(eve, "news", "E2"))
    (_, b) = (write_post(bob, "news", "A"), write_post(bob, "news", "B"))
    for id in [e1, e2] { _ = write_comment(cyd, id) }
    _ = write_comment(eve, b)
    hide(root, "/posts/{e2}")
    suspend(root, "eve@example.org", "Selling pills")
    restart()

    refusals = [
      eve.post("/topics/news/posts", `{"title":"E3"}`),
      eve.post("/posts/{b}/comments", `{"text":"Yes"}`),
      eve.post("/posts/{e1}/comments", `{"text":"Yes"}`),
    ]

    for reply in refusals {
      expect reply.status() == 403 and reply.text_at("error") == "suspended"
      expect reply.text_at("message").contains("Selling pills")
    }

    unhide(root, "/posts/{e1}")
    expect listed(root, "/moderation", "action") == "suspend hide"
    expect_hidden(ann, "/posts/{e1}")
    expect listed(log_in("eve@example.org"), "/topics/news/posts", "title") == "B A"
    expect listed(root, "/topics/news/posts", "hidden") == "false false true true"
    expect listed(ann, "/posts/{b}/comments", "text") == ""
    expect listed(root, "/posts/{b}/comments", "hidden") == "true"
    expect listed(root, "/posts/{e1}/comments", "hidden") == "false"
    expect root.get("/posts/{b}").int_at("discussion") == 0
    subscribe(eve, [("news", 2)], 3)
    expect next_edition(ann) == "A 0, B 0, 0 left out" and edition_count(eve) == 0

    reinstate(root, "eve@example.org")
    expect ann.get("/posts/{b}").int_at("discussion") == 1
    expect_hidden(ann, "/posts/{e2}")
    expect next_edition(ann) == "E1 1 carried, 0 left out"
    _ = write_comment(eve, b)
  })
}

test "a topic stays, and takes new posts, when the member who added it is suspended" {
  with_server(() => {
    (root, ann, bob, cyd) = cast(2)
    expect root.put("/editors/bob", "").status() == 204
    expect bob.post("/topics", `{"name":"cars"}`).status() == 201
    _ = write_post(bob, "cars", "A")
    expect root.delete("/editors/bob").status() == 204
    suspend(root, "bob")

    expect listed(ann, "/topics", "name") == "art cars news"
    expect listed(ann, "/topics/cars/posts", "title") == ""
    expect cyd.post("/topics/cars/posts", `{"title":"B"}`).status() == 201
  })
}

test "an issued edition stays as it is, and its post doesn't come again" {
  with_server(() => {
    (root, ann, bob, _) = cast(2)
    a = write_post(bob, "news", "A")
    expect next_edition(ann) == "A 0, 0 left out"
    issued = ann.get("/editions/1").body
    hide(root, "/posts/{a}")
    suspend(root, "bob")
    expect ann.get("/editions/1").body == issued

    unhide(root, "/posts/{a}")
    reinstate(root, "bob")
    flag(root, a)
    expect next_edition(ann) == "0 left out"
  })
}

test "a member of any name can be suspended, and is told the reason just as it was given" {
  (name, reason) = (each("a b", "a%2Fb", "a?#b@x.org", "a\\b", "é"), `"{reason}" <b> \ é`)
  with_server(() => {
    root = admin_with_topics(["news"])
    login = json.object().put("name", name).put("password", "a long password").finish()
    member = scenarios.as_user("member").with_login(anonymous().post("/join", login))
    suspend(root, name, reason)
    expect member.post("/topics/news/posts", `{"title":"Hi"}`).text_at("message")
      == "You're suspended: {reason}"
    expect root.put("/editors/{name.percent_encode()}", "").status() == 409
  })
}

test "an editor isn't suspended, and a suspended member isn't appointed" {
  with_server(() => {
    (root, ed, _) = (admin_with_topics([]), sign_up("ed"), sign_up("bob"))
    expect root.put("/editors/ed", "").status() == 204
    for name in ["root", "ed"] {
      expect root.put("/members/{name}/suspended", grounds("Spam")).status() == 409
      reinstate(root, name)
    }

    suspend(ed, "bob")
    expect root.put("/editors/bob", "").status() == 409
    expect root.delete("/editors/bob").status() == 204
    expect listed(root, "/moderation", "editor") == "ed"
    reinstate(root, "bob")
    expect root.put("/editors/bob", "").status() == 204
  })
}

test "of an appointment and two suspensions at the same time, just one takes effect" {
  with_server(() => {
    (root, _) = (admin_with_topics([]), sign_up("bob"))
    (appointed, first, second) = simulate(
      only: [],
      () => tasks.all(
        () => root.put("/editors/bob", "").status(),
        () => root.put("/members/bob/suspended", grounds("Spam")).status(),
        () => root.put("/members/bob/suspended", grounds("Rude")).status(),
      ),
    )

    expect (appointed, first, second, listed(root, "/moderation", "action")) is (204, 409, 409, "")
      | (409, 204, 204, "suspend")
  })
}

test "a suspension that races with a comment and a cutoff is all in the edition, or not at all" {
  with_server(() => {
    (root, ann, bob, cyd) = cast(2)
    (_, b) = (write_post(cyd, "news", "C"), write_post(bob, "news", "B"))
    _ = write_comment(cyd, b)
    (_, late, _) = simulate(only: [], () => {
      scenarios.move_clock(3h)
      tasks.all(
        () => suspend(root, "cyd"),
        () => cyd.post("/posts/{b}/comments", `{"text":"Again"}`).status(),
        () => scenarios.wait(5s),
      )
    })

    expect last_edition(ann) is "B 1, C 0, 0 left out" | "B 0, 0 left out"
    expect (late, listed(root, "/posts/{b}/comments", "hidden")) is (201, "true true")
      | (403, "true")
    expect listed(ann, "/posts/{b}/comments", "text") == ""
  })
}

test "whatever fails, a comment is hidden along with its entry and its discussion, or none is" {
  set_time_limit(120s)
  with_server(() => {
    (root, ann, bob, cyd) = cast(2)
    id = write_post(bob, "news", "A")
    comment = write_comment(cyd, id)
    reply = simulate(() => root.put("{comment}/hidden", grounds("Spam")))
    scenarios.wait(2m)

    shown = ann.get("/posts/{id}/comments").int_at("items.size")
    expect ann.get("/posts/{id}").int_at("discussion") == shown
    expect root.get("/moderation").int_at("items.size") == 1 - shown
    if reply.end is :status(204) { expect shown == 0 }
  })
}

test "what's hidden singly during a suspension stays hidden after it, and what's unhidden doesn't" {
  with_server(() => {
    (root, ann, bob, _) = cast(2)
    (a, b) = (write_post(bob, "news", "A"), write_post(bob, "news", "B"))
    hide(root, "/posts/{a}")
    suspend(root, "bob")
    unhide(root, "/posts/{a}")
    hide(root, "/posts/{b}")
    expect listed(ann, "/topics/news/posts", "title") == ""
    reinstate(root, "bob")
    expect listed(ann, "/topics/news/posts", "title") == "A"
    expect listed(root, "/moderation", "action") == "reinstate hide unhide suspend hide"
  })
}

test "a repeated write shows a hidden post's words only to someone who sends them" {
  with_server(() => {
    (root, _, bob, _) = cast(2)
    retrying = bob.with_header("idempotency-key", "first-post")
    first = retrying.post("/topics/news/posts", `{"title":"Pills"}`)
    suspend(root, "bob")
    expect retrying.post("/topics/news/posts", `{"title":"Pills"}`).body == first.body
    guess = retrying.post("/topics/news/posts", `{"title":"Other"}`)
    expect guess.status() == 409 and not guess.contains("Pills")
    expect listed(root, "/topics/news/posts", "hidden") == "true"
  })
}

test "a suspended reader's cutoffs bring nothing, and their first edition has what they missed" {
  with_server(() => {
    (root, ann, bob, _) = cast(10)
    _ = write_post(bob, "news", "A")
    suspend(root, "ann")
    skip_ahead(4h)
    _ = write_post(bob, "news", "B")
    skip_ahead(23h + 10m)
    third_cutoff = "2027-03-03T12:00:00.000Z"
    expect edition_count(ann) == 0
      and ann.get("/subscription").text_at("next_cutoff") == third_cutoff
    expect anonymous().get("/healthz").status() == 200

    reinstate(root, "ann")
    skip_ahead(1h)
    expect edition_count(ann) == 0
    expect next_edition(ann) == "A 0, B 0, 0 left out"
    expect ann.get("/editions/1").text_at("cutoff") == third_cutoff
  })
}

test "a suspended reader keeps their editions and their leftovers, through a restart" {
  with_server(() => {
    (root, ann, bob, cyd) = cast(1)
    for title in ["A", "B"] { _ = write_comment(cyd, write_post(bob, "news", title)) }
    expect next_edition(ann) == "A 1, 1 left out"
    issued = ann.get("/editions/1").body
    suspend(root, "ann")
    for days in 1..=3 {
      skip_ahead(day)
      if days == 2 { restart() }

      expect log_in("ann").get("/editions/1").body == issued
      expect ann.get("/editions/2").status() == 404
    }

    reinstate(root, "ann")
    expect next_edition(ann) == "B 1 carried, 0 left out" and edition_count(ann) == 2
  })
}

test "a suspended reader's topics keep what they're owed, even if the schedule changes" {
  with_server(() => {
    (root, ann, bob, _) = cast(1)
    topics = [("news", 1), ("art", 1)]
    subscribe(ann, topics, 1)
    _ = (write_post(bob, "news", "N1"), write_post(bob, "art", "A1"))
    skip_ahead(day)
    expect titles(ann, 1) == "N1" and split(ann, 1) == "1 -0.500000, 0 0.500000"

    suspend(root, "ann")
    _ = (write_post(bob, "news", "N2"), write_post(bob, "art", "A2"))
    skip_ahead(4h)
    subscribe(ann, topics, 1, hour: 14)
    skip_ahead(2h)
    expect edition_count(ann) == 1

    reinstate(root, "ann")
    skip_ahead(day)
    expect titles(ann, 2) == "A2" and split(ann, 2) == "0 0.000000, 1 0.000000"
    second = ann.get("/editions/2")
    expect second.json_at("sections.1.items.0.carried") == "false"
      and second.int_at("left_out") == 1
  })
}

test "a suspension between cutoffs skips none, and stopping during one brings no edition" {
  with_server(() => {
    (root, ann, bob, _) = cast(10)
    _ = write_post(bob, "news", "A")
    suspend(root, "ann")
    reinstate(root, "ann")
    expect next_edition(ann) == "A 0, 0 left out"

    suspend(root, "ann")
    skip_ahead(day)
    expect ann.delete("/subscription").status() == 204 and edition_count(ann) == 1
  })
}

test "a suspended reader's change that comes just after the cutoff brings no edition" {
  with_server(() => {
    (root, ann, _, _) = cast(10)
    suspend(root, "ann")
    scenarios.move_clock(3h)
    if each(true, false) {
      subscribe(ann, [("news", 1)], 1, hour: 8)
    } else {
      expect ann.delete("/subscription").status() == 204
    }

    scenarios.wait(5s)
    expect edition_count(ann) == 0
  })
}

test "if suspending or reinstating a reader races with their cutoff, they get each post once" {
  begins_suspended = each(false, true)
  with_server(() => {
    (root, ann, bob, _) = cast(10)
    _ = write_post(bob, "news", "A")
    if begins_suspended { suspend(root, "ann") }
    _ = simulate(only: [], () => {
      scenarios.move_clock(3h)
      tasks.all(
        () => if begins_suspended { reinstate(root, "ann") } else { suspend(root, "ann") },
        () => subscribe(ann, [("news", 1)], 10),
        () => scenarios.wait(5s),
      )
    })

    _ = write_post(bob, "news", "B")
    reinstate(root, "ann")
    skip_ahead(day)
    expect List.filled_by(edition_count(ann), i => titles(ann, i + 1)).join(", ") is "A, B" | "A B"
  })
}

// How many of a request's looks at the store come before Eve joins, and before she's suspended.
data Timing is http.Query { joins_after: Int, suspended_after: Int }

// Another core can save changes between any two of those looks, but a scene only switches tasks at
// a wait. So this store answers the early ones with what it held before Eve came.
type Overtaken {
  timing: Timing,
  early_state: Frozen<State>,
  early_accounts: Frozen<Members>,
  looks: Int = 0,
}

Overtaken is saved_state.Store<State> {
  fn state(edit self) -> Frozen<State> {
    @looks += 1
    if @looks <= @timing.suspended_after { @early_state } else { database.state() }
  }

  fn members(edit self) -> Frozen<Members> {
    @looks += 1
    if @looks <= @timing.joins_after { @early_accounts } else { database.members() }
  }

  forward jobs, upload_folder, number, turn, take_step, tend_engine
}

// Serves the list from an Overtaken store, at GET /overtaken.
fn serve_overtaken() {
  with saved_state.Store = saved_state_disk.open(database) {
    members.add_admin_from_env("ADMIN_NAME", "ADMIN_PASSWORD", database, role: access.admin_role)
    (early_state, early_accounts) = (database.state(), database.members())
    http.serve(
      "127.0.0.1",
      scenarios.port,
      http.Config { staff_role: access.admin_role },
      request => members.identify_caller(request, database.members()),
      access.refusal,
      router => {
        accounts.add_routes(edit router)
        add_routes(edit router)
        router.read("GET /overtaken", (editor: Editor, request: Request, timing: Timing) => {
          with saved_state.Store = Overtaken { timing, early_state, early_accounts } {
            list(editor, request, PageQuery {})
          }
        })
      },
      store: database.upkeep(),
    )
  }
}

fn overtaken_main() -> u8 {
  serve_overtaken() catch _ { return 1 }
  0
}

test "the list is from before or after a member joins and is suspended, whenever those fall" {
  scenarios.run(overtaken_main, settings: scenes.admin_settings, () => {
    root = log_in("root")
    before = root.get("/moderation").body
    _ = sign_up("eve")
    suspend(root, "eve")
    expect entries(root) == [`{"editor":"root","action":"suspend","reason":"Spam","member":"eve"}`]
    after = root.get("/moderation").body

    var seen = Set<Text>()
    for joins_after in 0..4 {
      for suspended_after in joins_after..4 {
        reply = root.get("/overtaken?joins_after={joins_after}&suspended_after={suspended_after}")
        expect reply.status() == 200
        seen.add(reply.body)
      }
    }

    expect seen == Set.of([before, after])
  })
}
