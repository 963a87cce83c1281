// Tests that find every route by themselves. If one can't make a request work, send that route one
// in `set_up_customer`.
import server/access_test { Customer }
import server/request_search
import server/scenarios
import ./scenes { admin_with_topics, log_in, sign_up, with_server, write_post }

with scenarios

fn set_up_customer(name: Str) -> Customer {
  (member, spare) = (sign_up(name), log_in(name))
  admin = admin_with_topics(["{name}-news"])
  _ = sign_up("{name}-editor")
  expect admin.put("/editors/{name}-editor", "").status() == 204
  _ = write_post(member, "{name}-news", "By {name}")
  Customer {
    people: [member],
    staff: [admin],
    staff_only: ["POST /topics", "/editors/*", "/posts/:id/essential"],
    leavers: [(spare, spare.new_request("POST", "/logout", ""))],
  }
}

test "each route keeps members apart, and keeps them from an editor's work" {
  set_time_limit(5m)
  access_test.run(with_server, set_up_customer, [:shared("/topics/*"), :shared("/posts/*")])
}

test "no sequence of requests breaks a rule" (seed: request_search.Seed) {
  request_search.run(with_server, seed, set_up_customer)
}
