// What hiding a post or a comment, or suspending its writer, does to other members' editions.
import tasks
import server/scenarios { day }
import ./scenes {
  cast, flag, hide, last_edition, listed, next_edition, reinstate, restart, sign_up, skip_ahead,
  split, subscribe, suspend, unhide, with_server, write_comment, write_post,
}

with scenarios

test "a hidden post takes no place and isn't counted, even if it's essential" {
  with_server(() => {
    (root, ann, bob, cyd) = cast(2)
    subscribe(root, [("news", 1)], 2)
    ids = ["A", "B", "C"].map(title => write_post(bob, "news", title))
    for id in ids[1..] { _ = write_comment(cyd, id) }
    flag(root, ids[2])
    hide(root, "/posts/{ids[2]}")
    expect next_edition(ann) == "B 1, A 0, 0 left out" and last_edition(root) == last_edition(ann)
  })
}

test "a hidden post earns its topic no share" {
  (hidden, is_undone, places, left_out) = each(
    (0, false, "2 -0.500000, 1 0.500000", 4),
    (2, true, "2 -0.500000, 1 0.500000", 4),
    (1, false, "2 0.000000, 1 0.000000", 3),
    (2, false, "3 0.000000, 0 0.000000", 2),
  )

  with_server(() => {
    (root, ann, bob, _) = cast(3)
    subscribe(ann, [("news", 1), ("art", 1)], 3)
    for _ in 0..5 { _ = write_post(bob, "news", "N") }
    art = ["A1", "A2"].map(title => write_post(bob, "art", title))
    for id in art[..hidden] { hide(root, "/posts/{id}") }
    if is_undone {
      for id in art { unhide(root, "/posts/{id}") }
    }

    skip_ahead(day)
    expect split(ann, 1) == places and ann.get("/editions/1").int_at("left_out") == left_out
  })
}

test "an unhidden post has the chances of one that was left out meanwhile" {
  with_server(() => {
    (root, ann, bob, cyd) = cast(5)
    (a, b) = (write_post(bob, "news", "A"), write_post(bob, "news", "B"))
    (c, d) = (write_post(bob, "news", "C"), write_post(bob, "news", "D"))
    for id in [a, d] { _ = write_comment(cyd, id) }
    flag(root, c)
    for id in [a, b, c, d] { hide(root, "/posts/{id}") }
    expect next_edition(ann) == "0 left out"

    for id in [a, b] { unhide(root, "/posts/{id}") }
    expect next_edition(ann) == "A 1 carried, 0 left out"
    restart()
    expect next_edition(ann) == "0 left out"

    for id in [c, d] { unhide(root, "/posts/{id}") }
    expect next_edition(ann) == "C 0 essential carried, 0 left out"
    flag(root, d)
    expect next_edition(ann) == "D 1 essential, 0 left out"
  })
}

test "a hidden comment neither ranks a post nor gives it a second chance" {
  hides_last = each(false, true)
  with_server(() => {
    (root, ann, bob, cyd) = cast(1)
    (a, b) = (write_post(bob, "news", "A"), write_post(bob, "news", "B"))
    _ = write_comment(cyd, a)
    (first, last) = (write_comment(cyd, b), write_comment(cyd, b))
    for comment in [write_comment(sign_up("dee"), b), first] { hide(root, comment) }
    expect ann.get("/posts/{b}").int_at("discussion") == 1
    expect ann.get("/posts/{b}/comments").int_at("items.size") == 1
    expect next_edition(ann) == "A 1, 1 left out"

    if hides_last { hide(root, last) }
    expect next_edition(ann) == if hides_last { "0 left out" } else { "B 1 carried, 0 left out" }
  })
}

test "an issued edition stays as it is, and its post doesn't come again" {
  with_server(() => {
    (root, ann, bob, _) = cast(2)
    a = write_post(bob, "news", "A")
    expect next_edition(ann) == "A 0, 0 left out"
    issued = ann.get("/editions/1").body
    hide(root, "/posts/{a}")
    suspend(root, "bob")
    expect ann.get("/editions/1").body == issued

    unhide(root, "/posts/{a}")
    reinstate(root, "bob")
    flag(root, a)
    expect next_edition(ann) == "0 left out"
  })
}

test "a suspension that races with a comment and a cutoff is all in the edition, or not at all" {
  with_server(() => {
    (root, ann, bob, cyd) = cast(2)
    (_, b) = (write_post(cyd, "news", "C"), write_post(bob, "news", "B"))
    _ = write_comment(cyd, b)
    (_, late, _) = simulate(only: [], () => {
      scenarios.move_clock(3h)
      tasks.all(
        () => suspend(root, "cyd"),
        () => cyd.post("/posts/{b}/comments", `{"text":"Again"}`).status(),
        () => scenarios.wait(5s),
      )
    })

    expect last_edition(ann) is "B 1, C 0, 0 left out" | "B 0, 0 left out"
    expect (late, listed(root, "/posts/{b}/comments", "hidden")) is (201, "true true")
      | (403, "true")
    expect listed(ann, "/posts/{b}/comments", "text") == ""
  })
}
