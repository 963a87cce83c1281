// What an edition's items show of their posts and comments.
import tasks
import server/scenarios { day }
import ./scenes {
  cast, excerpts, flag, full_items, hide, reinstate, restart, sign_up, skip_ahead, subscribe,
  suspend, titles, unhide, with_server, write_comment, write_post,
}

with scenarios

// Returns the excerpts in Ann's first edition, once Bob has posted these.
fn excerpts_of(bodies: [Text]) -> List<Text> {
  (_, ann, bob, _) = cast()
  for body in bodies { _ = write_post(bob, "news", "Hi", body) }
  skip_ahead(day)
  excerpts(ann, 1)
}

test "an excerpt has single spaces, and the post is still fetched as it was written" {
  with_server(() => {
    (_, ann, bob, _) = cast()
    body = "  Cover the\r\n\r\ntomatoes.\t"
    a = write_post(bob, "news", "A", body)
    _ = write_post(bob, "news", "B")
    _ = write_post(bob, "news", "C", " \n ")
    skip_ahead(day)
    expect titles(ann, 1) == "A B C" and excerpts(ann, 1) == ["Cover the tomatoes.", "", ""]
    expect not ann.get("/editions/1").contains("latest_comment")
    expect ann.get("/posts/{a}").text_at("body") == body
  })
}

test "a word of 140 characters is shown whole, and a longer one is cut" {
  with_server(() => {
    full = "x".repeat(140)
    expect excerpts_of([full, "{full}\n", "{full}x", "😀".repeat(141)])
      == [full, full, "{"x".repeat(139)}…", "{"😀".repeat(139)}…"]
  })
}

fn repeated(word: Str, count: Int, gap: Str = " ") -> Text {
  List.filled(count, Text(word)).join(gap)
}

test "a long body is cut after the last whole word that fits" {
  with_server(() => {
    shown = excerpts_of([
      repeated("word", 28, gap: "  "),
      repeated("word", 29),
      repeated("words", 30),
      "a {"x".repeat(200)}",
    ])

    expect shown == [
      repeated("word", 28),
      "{repeated("word", 28)}…",
      "{repeated("words", 23)}…",
      "a {"x".repeat(137)}…",
    ]
    expect shown.map(it => it.char_count()) == [139, 140, 138, 140]
  })
}

test "a text is cut within a word, if whole words would come to fewer than 70 characters" {
  with_server(() => {
    (_, ann, bob, cyd) = cast()
    for (start, letter) in [(Text("注意"), "字"), ("x".repeat(69), "y"), ("x".repeat(70), "y")] {
      _ = write_post(bob, "news", "Hi", "{start} {letter.repeat(200)}")
    }

    d = write_post(bob, "news", "D", repeated("words", 30))
    _ = write_comment(cyd, d, "a \n{"x".repeat(200)}")
    skip_ahead(day)
    expect excerpts(ann, 1) == [
      "{repeated("words", 23)}…",
      "注意 {"字".repeat(136)}…",
      "{"x".repeat(69)} {"y".repeat(69)}…",
      "{"x".repeat(70)}…",
    ]

    expect ann.get("/editions/1").text_at("sections.0.items.0.latest_comment.excerpt")
      == "a {"x".repeat(137)}…"
  })
}

test "the latest comment is the newest from anyone but the post's writer" {
  with_server(() => {
    (_, ann, bob, cyd) = cast()
    dee = sign_up("dee")
    [a, b, c] = ["A", "B", "C"].map(title => write_post(bob, "news", title)) else panic("three")
    long = "y".repeat(200)
    for (member, text) in [(cyd, "First"), (dee, "Second"), (bob, "Thanks")] {
      _ = write_comment(member, a, text)
    }

    _ = write_comment(bob, b)
    for (member, text) in [(dee, "Yes"), (cyd, "No"), (dee, long[..])] {
      _ = write_comment(member, c, text)
    }

    skip_ahead(day)
    expect full_items(ann, 1) == ["A 2 () dee: Second", "C 2 () dee: {"y".repeat(139)}…", "B 0 ()"]
    expect ann.get("/editions/1").json_at("sections.0.items.0.latest_comment")
      == `{"writer":"dee","excerpt":"Second"}`
    expect ann.get("/posts/{c}/comments").text_at("items.2.text") == long
  })
}

test "a carried item has the comment that's latest when its own edition is issued" {
  with_server(() => {
    (_, ann, bob, cyd) = cast(length: 1)
    a = write_post(bob, "news", "A", "Alpha")
    b = write_post(bob, "news", "B", "Beta")
    for (id, text) in [(a, "One"), (b, "Two")] { _ = write_comment(cyd, id, text) }
    skip_ahead(day)
    expect full_items(ann, 1) == ["A 1 (Alpha) cyd: One"]
    expect ann.get("/editions/1").int_at("left_out") == 1

    _ = write_comment(sign_up("dee"), b, "Three\nand four")
    restart()
    skip_ahead(day)
    expect full_items(ann, 2) == ["B 2 carried (Beta) dee: Three and four"]
  })
}

test "an essential item has its excerpt too, and the list of editions has no items" {
  with_server(() => {
    (root, ann, bob, cyd) = cast(length: 2)
    _ = write_post(bob, "news", "A", "Alpha")
    b = write_post(bob, "news", "B", "Beta")
    c = write_post(bob, "news", "C", "Gamma")
    _ = write_comment(cyd, b, "One")
    flag(root, c)
    skip_ahead(day)
    expect full_items(ann, 1) == ["C 0 essential (Gamma)", "B 1 (Beta) cyd: One"]
    expect ann.get("/editions/1").int_at("left_out") == 1
    expect ann.get("/editions").int_at("items.0.size") == 2
    expect not ann.get("/editions").contains("sections")
  })
}

test "a hidden comment isn't quoted, even to an editor, unless it's been brought back" {
  (hidden, is_undone, item) = each(
    (1, false, "A 2 () dee: Two"),
    (2, false, "A 1 () cyd: One"),
    (3, false, "A 0 ()"),
    (3, true, "A 3 () eve: Four"),
  )

  with_server(() => {
    (root, ann, bob, cyd) = cast()
    subscribe(root, [("news", 1)], 10)
    (a, dee) = (write_post(bob, "news", "A"), sign_up("dee"))
    (one, two) = (write_comment(cyd, a, "One"), write_comment(dee, a, "Two"))
    three = write_comment(dee, a, "Three")
    _ = write_comment(sign_up("eve"), a, "Four")
    paths = [three, two, one][..hidden]
    for path in paths { hide(root, path) }
    suspend(root, "eve")
    if is_undone {
      for path in paths { unhide(root, path) }
      reinstate(root, "eve")
    }

    skip_ahead(day)
    for reader in [ann, root] { expect full_items(reader, 1) == [item] }
  })
}

test "a comment is found under a flood from the post's writer and a suspended member" {
  with_server(() => {
    (root, ann, bob, cyd) = cast()
    (a, eve) = (write_post(bob, "news", "A"), sign_up("eve"))
    for (member, text) in [(cyd, "One"), (ann, "Two"), (cyd, "Three")] {
      _ = write_comment(member, a, text)
    }

    hide(root, write_comment(cyd, a, "Four"))
    for _ in 0..20 {
      for member in [bob, eve] { _ = write_comment(member, a) }
    }

    suspend(root, "eve")
    restart()
    skip_ahead(day)
    expect full_items(ann, 1) == ["A 2 () cyd: Three"]
  })
}

test "an issued edition keeps its excerpts, whatever is written or hidden later" {
  with_server(() => {
    (root, ann, bob, cyd) = cast()
    a = write_post(bob, "news", "A", "Alpha")
    one = write_comment(cyd, a, "One")
    skip_ahead(day)
    _ = write_comment(cyd, a, "Two")
    for path in [one, "/posts/{a}"] { hide(root, path) }
    suspend(root, "cyd")
    restart()
    expect full_items(ann, 1) == ["A 1 (Alpha) cyd: One"]
  })
}

test "the newest comment is the last that was saved, even if the clock was set back" {
  with_server(() => {
    (_, ann, bob, cyd) = cast()
    a = write_post(bob, "news", "A")
    _ = write_comment(cyd, a, "One")
    restart(clock_moves_by: -5h)
    _ = write_comment(ann, a, "Two")
    skip_ahead(day)
    expect full_items(ann, 1) == ["A 2 () ann: Two"]
  })
}

test "if a comment and a hiding race with the cutoff, the quote agrees with the discussion" {
  with_server(() => {
    (root, ann, bob, cyd) = cast()
    (a, dee) = (write_post(bob, "news", "A"), sign_up("dee"))
    one = write_comment(cyd, a, "One")
    _ = simulate(only: [], () => {
      scenarios.move_clock(3h)
      tasks.all(() => hide(root, one), () => write_comment(dee, a, "Two"), () => scenarios.wait(5s))
    })

    expect full_items(ann, 1).join("") is "A 1 () cyd: One" | "A 0 ()" | "A 1 () dee: Two"
      | "A 2 () dee: Two"
  })
}
