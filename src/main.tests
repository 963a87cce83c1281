// Tests that find every route by themselves. If one can't make a request work, send that route one
// in `set_up_customer`.
import json
import tasks
import server/access_test { Customer }
import server/request_search
import server/scenarios
import server/two_worlds
import ./scenes { admin_with_topics, log_in, sign_up, subscribe, with_server, write_post }

with scenarios

fn set_up_customer(name: Str) -> Customer {
  (member, spare) = (sign_up(name), log_in(name))
  admin = admin_with_topics(["{name}-news"])
  _ = sign_up("{name}-editor")
  expect admin.put("/editors/{name}-editor", "").status() == 204
  subscribe(member, [("{name}-news", 1)], 5)
  post_id = write_post(member, "{name}-news", "By {name}")
  scenes.hide(admin, scenes.write_comment(member, post_id, "Abuse by {name}"))
  scenes.hide(admin, "/posts/{write_post(member, "{name}-news", "Spam by {name}")}")
  _ = write_post(sign_up("{name}-spammer"), "{name}-news", "Pills from {name}")
  scenes.suspend(admin, "{name}-spammer")
  scenes.skip_ahead(24h)
  expect member.get("/editions/1").status() == 200
  Customer {
    people: [member],
    staff: [admin],
    staff_only: [
      "POST /topics", "/editors/*", "/posts/:id/essential", "/posts/:id/hidden",
      "/posts/:id/comments/:comment/hidden", "/members/*", "/moderation",
    ],
    leavers: [(spare, spare.new_request("POST", "/logout", ""))],
  }
}

test "each route keeps members apart, and keeps them from an editor's work" {
  set_time_limit(5m)

  // Topics and posts are for all members, so anyone may follow any topic.
  access_test.run(with_server, set_up_customer, [
    :shared("/topics/*"),
    :shared("/posts/*"),
    :shared_input("PUT /subscription", "topic"),
  ])
}

test "no sequence of requests breaks a rule" (seed: request_search.Seed) {
  request_search.run(with_server, seed, set_up_customer)
}

// Ann subscribes in only one of two worlds, and the others have to be sent the same in both.
test "nobody else can tell what Ann subscribes to" {
  two_worlds.run(with_server, worlds => {
    (ann, bo) = (sign_up("ann"), set_up_customer("bo"))
    _ = worlds.secretly(
      owner: ann,
      outsiders: [bo.people[0], bo.staff[0], scenarios.anonymous()],
      () => ann.put("/subscription", scenes.subscription([("bo-news", 7)], 3)),
    )
  })
}

// Takes everyone through their next cutoff, with two posts on offer. Bo's is at noon.
fn pass_cutoffs(edit worlds: two_worlds.Worlds, bo: Customer) {
  for title in ["one", "two"] { _ = write_post(bo.people[0], "bo-news", title) }
  scenarios.wait(3h + 1m)
  expect scenes.titles(bo.people[0], 2) == "one two"
  worlds.also_get(["/editions/1", "/editions/2", "/editions?limit=1"])
}

// Her cutoff is an hour before Bo's. If they shared one, his `issued_at` would show that he'd
// waited behind somebody (see README.md), so the next test covers that case.
test "nobody else can tell that Ann was issued an edition" {
  set_time_limit(5m)
  stops = each(false, true)
  two_worlds.run(with_server, worlds => {
    (ann, bo) = (sign_up("ann"), set_up_customer("bo"))
    _ = worlds.secretly(
      owner: ann,
      outsiders: [bo.people[0], bo.staff[0], scenarios.anonymous()],
      () => ann.put("/subscription", scenes.subscription([("bo-news", 7)], 1, hour: 11)),
    )
    pass_cutoffs(edit worlds, bo)

    // Once she stops, only the edition tells her which world she's in, and the test fails if
    // nothing does. The wait keeps the two clocks together, since only one world has anything to
    // save.
    if stops {
      (stopped, _) = tasks.all(() => ann.delete("/subscription"), () => scenarios.wait(1s))
      expect stopped.status() == 204
    }
  })
}

test "nobody else can tell what's in Ann's edition, even at the same cutoff" {
  set_time_limit(5m)
  two_worlds.run(with_server, worlds => {
    (ann, bo) = (sign_up("ann"), set_up_customer("bo"))
    _ = admin_with_topics(["quiet"])
    _ = worlds.secretly_either(
      owner: ann,
      outsiders: [bo.people[0], bo.staff[0], scenarios.anonymous()],
      () => ann.put("/subscription", scenes.subscription([("bo-news", 7)], 1)),
      () => ann.put("/subscription", scenes.subscription([("quiet", 1)], 9)),
    )
    pass_cutoffs(edit worlds, bo)
    expect ann.get("/editions/1").status() == 200
  })
}

// Returns a new post or comment that has these words in this field.
fn saying(field: Str, words: Str) -> Text {
  fields = json.object().put(field, words)
  if field == "body" { fields.put("title", "Hi").finish() } else { fields.finish() }
}

// Eve's words differ in the two worlds. An editor can tell, so Root is the secret's owner.
test "no member can tell what a hidden post or comment says" {
  set_time_limit(5m)
  (field, is_suspended) = (each("title", "body", "text"), each(false, true))
  is_comment = field == "text"
  two_worlds.run(with_server, worlds => {
    (root, ann, eve) = (admin_with_topics(["news"]), sign_up("ann"), sign_up("eve"))
    subscribe(ann, [("news", 1)], 5)
    comments = "/posts/{write_post(ann, "news", "Plain")}/comments"
    path = if is_comment { comments } else { Text("/topics/news/posts") }
    written = worlds.secretly_either(
      owner: root,
      outsiders: [ann, scenarios.anonymous()],
      () => eve.post(path, saying(field, "Pills")),
      () => eve.post(path, saying(field, "Loans")),
    )

    id = written.text_at("id")
    if is_suspended {
      scenes.suspend(root, "eve")
    } else {
      scenes.hide(root, if is_comment { "{comments}/{id}" } else { "/posts/{id}" })
    }

    scenarios.wait(3h + 1m)
    expect scenes.titles(ann, 1) == "Plain"
  })
}
