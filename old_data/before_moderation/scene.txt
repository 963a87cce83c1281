import ./scenes { admin_with_topics, comment_on, sign_up, subscribe, write_post }

fn play() {
  _ = admin_with_topics(["news", "art"])
  (ann, bob, cyd, eve) = (sign_up("ann"), sign_up("bob"), sign_up("cyd"), sign_up("eve"))
  subscribe(ann, [("news", 1)], 2)
  e = write_post(eve, "news", "E")
  _ = write_post(bob, "news", "A")
  comment_on(write_post(bob, "news", "B"), eve)
  comment_on(e, cyd)

  // Ann doesn't follow art.
  art = write_post(bob, "art", "Art")
  for member in [cyd, bob, cyd, eve] { comment_on(art, member) }
}
