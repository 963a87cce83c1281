import server/scenarios
import ./scenes { admin_with_topics, sign_up, subscription, with_server }

with scenarios

test "a reader subscribes, changes their mind and stops" {
  with_server(() => {
    _ = admin_with_topics(["news", "art"])
    ann = sign_up("ann")
    expect ann.get("/subscription").status() == 404

    daily = ann.put("/subscription", subscription([("news", 3), ("art", 1)], 5))
    expect daily.json_at("topics") == `[{"topic":"news","weight":3},{"topic":"art","weight":1}]`
    expect daily.text_at("next_cutoff").starts_with("2027-03-01T12:00:00")

    weekly = ann.put("/subscription", subscription([("art", 1)], 9, 7, "fridays", "Europe/Paris"))
    expect weekly.int_at("length") == 9
    expect weekly.text_at("next_cutoff").starts_with("2027-03-05T06:00:00")
    expect ann.get("/subscription").body == weekly.body

    expect ann.delete("/subscription").status() == 204
    expect ann.get("/subscription").status() == 404
  })
}

test "a subscription that makes no sense is refused" {
  with_server(() => {
    ann = admin_with_topics(["news"])
    for body in [
      subscription([], 5),
      subscription([("art", 1)], 5),
      subscription([("news", 1), ("news", 2)], 5),
      subscription([("news", 0)], 5),
      subscription([("news", 101)], 5),
      subscription([("news", 1)], 0),
      subscription([("news", 1)], 101),
      subscription([("news", 1)], 5, hour: 24),
      subscription([("news", 1)], 5, repeat: "weekly"),
      subscription([("news", 1)], 5, time_zone: "Mars/Olympus"),
    ] {
      expect ann.put("/subscription", body).status() == 400
    }

    expect ann.get("/subscription").status() == 404
  })
}
