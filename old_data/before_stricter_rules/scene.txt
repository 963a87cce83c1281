import ./scenes { admin_with_topics, sign_up, subscribe, write_post_with_body }

fn play() {
  root = admin_with_topics(["news"])
  _ = sign_up("r\u{43e}\u{43e}t")

  // Ann is issued an edition while she's suspended, and its one excerpt is "See…".
  subscribe(sign_up("ann"), [("news", 1)], 2)
  scenes.suspend(root, "ann")
  _ = write_post_with_body(root, "news", "A", "See {"x".repeat(200)}")
  scenarios.wait(4h)
}
