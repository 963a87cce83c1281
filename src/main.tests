// Tests that find every route by themselves. If one can't make a request work, send that route one
// in `set_up_customer`.
import server/access_test { Customer }
import server/request_search
import server/scenarios
import server/two_worlds
import ./scenes { admin_with_topics, log_in, sign_up, subscribe, with_server, write_post }

with scenarios

fn set_up_customer(name: Str) -> Customer {
  (member, spare) = (sign_up(name), log_in(name))
  admin = admin_with_topics(["{name}-news"])
  _ = sign_up("{name}-editor")
  expect admin.put("/editors/{name}-editor", "").status() == 204
  subscribe(member, [("{name}-news", 1)], 5)
  _ = write_post(member, "{name}-news", "By {name}")
  scenes.skip_ahead(24h)
  expect member.get("/editions/1").status() == 200
  Customer {
    people: [member],
    staff: [admin],
    staff_only: ["POST /topics", "/editors/*", "/posts/:id/essential"],
    leavers: [(spare, spare.new_request("POST", "/logout", ""))],
  }
}

test "each route keeps members apart, and keeps them from an editor's work" {
  set_time_limit(5m)

  // Topics and posts are for all members, so anyone may follow any topic.
  access_test.run(with_server, set_up_customer, [
    :shared("/topics/*"),
    :shared("/posts/*"),
    :shared_input("PUT /subscription", "topic"),
  ])
}

test "no sequence of requests breaks a rule" (seed: request_search.Seed) {
  request_search.run(with_server, seed, set_up_customer)
}

// Ann subscribes in only one of two worlds, and the others have to be sent the same in both.
test "nobody else can tell what Ann subscribes to" {
  two_worlds.run(with_server, worlds => {
    (ann, bo) = (sign_up("ann"), set_up_customer("bo"))
    _ = worlds.secretly(
      owner: ann,
      outsiders: [bo.people[0], bo.staff[0], scenarios.anonymous()],
      () => ann.put("/subscription", scenes.subscription([("bo-news", 7)], 3)),
    )
  })
}
