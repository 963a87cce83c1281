import server/scenarios { day, move_clock, wait }
import ./scenes {
  admin_with_topics, edition_count, flag, sign_up, skip_ahead, subscribe, subscription, titles,
  with_server, write_comment, write_post,
}

with scenarios

test "a reader subscribes, changes their mind and stops" {
  with_server(() => {
    _ = admin_with_topics(["news", "art"])
    ann = sign_up("ann")
    expect ann.get("/subscription").status() == 404

    daily = ann.put("/subscription", subscription([("news", 3), ("art", 1)], 5))
    expect daily.json_at("topics") == `[{"topic":"news","weight":3},{"topic":"art","weight":1}]`
    expect daily.text_at("next_cutoff").starts_with("2027-03-01T12:00:00")

    weekly = ann.put("/subscription", subscription([("art", 1)], 9, 7, "fridays", "Europe/Paris"))
    expect weekly.int_at("length") == 9
    expect weekly.text_at("next_cutoff").starts_with("2027-03-05T06:00:00")
    expect ann.get("/subscription").body == weekly.body

    expect ann.delete("/subscription").status() == 204
    expect ann.get("/subscription").status() == 404
  })
}

test "a subscription that makes no sense is refused" {
  with_server(() => {
    ann = admin_with_topics(["news"])
    for body in [
      subscription([], 5),
      subscription([("art", 1)], 5),
      subscription([("news", 1), ("news", 2)], 5),
      subscription([("news", 0)], 5),
      subscription([("news", 101)], 5),
      subscription([("news", 1)], 0),
      subscription([("news", 1)], 101),
      subscription([("news", 1)], 5, hour: 24),
      subscription([("news", 1)], 5, repeat: "weekly"),
      subscription([("news", 1)], 5, time_zone: "Mars/Olympus"),
    ] {
      expect ann.put("/subscription", body).status() == 400
    }

    expect ann.get("/subscription").status() == 404
  })
}

test "a new schedule neither repeats a post nor skips one" {
  with_server(() => {
    (writer, ann) = (admin_with_topics(["news"]), sign_up("ann"))
    subscribe(ann, [("news", 1)], 5)
    _ = write_comment(ann, write_post(writer, "news", "morning"))
    skip_ahead(3h + 30m)

    _ = write_post(writer, "news", "noon")
    subscribe(ann, [("news", 1)], 5, hour: 13)
    skip_ahead(1h)

    _ = write_post(writer, "news", "afternoon")
    weekly = subscription([("news", 1)], 5, 0, "thursdays", "Pacific/Kiritimati")
    expect ann.put("/subscription", weekly).status() == 200
    skip_ahead(day * 2)
    expect [1, 2, 3].map(number => titles(ann, number)) == ["morning", "noon", "afternoon"]
  })
}

test "a reader who stops and begins again keeps their editions, and gets no repeats" {
  with_server(() => {
    ann = admin_with_topics(["news"])
    subscribe(ann, [("news", 1)], 5)
    id = write_post(ann, "news", "first")
    skip_ahead(day)
    expect ann.delete("/subscription").status() == 204
    _ = write_post(ann, "news", "away")
    skip_ahead(day * 2)

    subscribe(ann, [("news", 1)], 5)
    flag(ann, id)
    _ = write_post(ann, "news", "back")
    skip_ahead(day)
    expect titles(ann, 1) == "first" and titles(ann, 2) == "back"
  })
}

test "a change that comes just after the cutoff doesn't cost the reader that edition" {
  with_server(() => {
    ann = admin_with_topics(["news"])
    subscribe(ann, [("news", 1)], 2)
    for title in ["one", "two"] { _ = write_post(ann, "news", title) }
    move_clock(3h)
    if each(true, false) {
      subscribe(ann, [("news", 1)], 1, hour: 8)
    } else {
      expect ann.delete("/subscription").status() == 204
    }

    wait(5s)
    expect titles(ann, 1) == "one two" and edition_count(ann) == 1
  })
}

test "a reader may follow 50 topics, and a change that's refused leaves them as they were" {
  with_server(() => {
    names = List.filled_by(51, i => "topic-{i}")
    _ = admin_with_topics(["news", "art"])
    _ = admin_with_topics(names.map(name => name[..]))
    (ann, topics) = (sign_up("ann"), names.map(name => (name[..], 1)))
    accepted = ann.put("/subscription", subscription(topics[..50], 5))
    expect accepted.status() == 200 and accepted.int_at("topics.size") == 50

    for (body, code) in [
      (subscription(topics, 5), "bad_request"),
      (subscription([("news", 1), ("nope", 1)], 5), "unknown_topic"),
    ] {
      refused = ann.put("/subscription", body)
      expect refused.status() == 400 and refused.text_at("error") == code
      expect ann.get("/subscription").body == accepted.body
    }
  })
}
