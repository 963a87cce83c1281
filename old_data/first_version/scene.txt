import ./scenes { admin_with_topics, comment_on, sign_up, subscribe, write_post }

fn play() {
  topics = ["news", "art", "sport"]
  root = admin_with_topics(["news", "art", "sport", "alerts"])
  (ann, bo) = (sign_up("ann"), sign_up("bo"))
  subscribe(ann, [("news", 1), ("art", 1), ("sport", 1)], 10)
  subscribe(bo, [("alerts", 1)], 1)

  var ids = Map<Text, Text>()
  for topic in topics {
    for n in 1..=5 { ids["{topic}{n}"] = write_post(root, topic, "{topic}{n}") }
  }

  comment_on(ids["art2"], bo)
  for title in ["alerts1", "alerts2"] {
    expect root.put("/posts/{write_post(root, "alerts", title)}/essential", "").status() == 204
  }

  scenarios.wait(4h)
  record("ann-1.json", ann.get("/editions/1").bytes())
  record("bo-1.json", bo.get("/editions/1").bytes())

  // For Ann's next edition: a discussed leftover, a flag on a post that she's had, and new posts.
  comment_on(ids["news5"], bo)
  expect root.put("/posts/{ids["sport1"]}/essential", "").status() == 204
  for topic in topics {
    for n in 6..=10 { _ = write_post(root, topic, "{topic}{n}") }
  }
}
