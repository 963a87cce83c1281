import tasks
import server/scenarios { day, move_clock, wait }
import ./scenes {
  admin_with_topics, edition_count, flag, listed, restart, sign_up, skip_ahead, subscribe,
  subscription, titles, with_server, write_comment, write_post,
}

with scenarios

test "an edition comes at the cutoff, and says how much was left out" {
  with_server(() => {
    (editor, ann) = (admin_with_topics(["news", "art", "cars"]), sign_up("ann"))
    _ = write_post(editor, "news", "earlier")
    subscribe(ann, [("news", 2), ("art", 1)], 4)
    news = ["n1", "n2", "n3", "n4", "n5"].map(title => write_post(editor, "news", title))
    for title in ["a1", "a2"] { _ = write_post(editor, "art", title) }
    _ = write_post(editor, "cars", "unfollowed")
    _ = write_comment(ann, news[2])
    flag(editor, news[4])

    wait(2h + 59m)
    expect ann.get("/editions/1").status() == 404
    wait(1m)
    expect titles(ann, 1) == "n5 n3 n1 a1"
    first = ann.get("/editions/1")
    expect first.text_at("cutoff") == "2027-03-01T12:00:00.000Z"
    expect first.int_at("size") == 4 and first.int_at("left_out") == 3
    expect first.int_at("sections.0.left_out") == 2 and first.int_at("sections.1.left_out") == 1
    expect first.json_at("sections.0.items.0.essential") == "true"
    expect first.int_at("sections.0.items.1.discussion") == 1
    expect first.text_at("sections.0.items.1.post") == news[2]
    expect editor.get("/editions/1").status() == 404
  })
}

test "the topic that was shortchanged gets the next place, even after a restart" {
  with_server(() => {
    (writer, ann) = (admin_with_topics(["news", "art"]), sign_up("ann"))
    subscribe(ann, [("news", 1), ("art", 1)], 1)
    for number in 1..=4 {
      for topic in ["news", "art"] { _ = write_post(writer, topic, "{topic}{number}") }
      skip_ahead(day)
      restart()
    }

    expect [1, 2, 3, 4].map(number => titles(ann, number)).join(" ") == "news1 art2 news3 art4"
    expect ann.get("/editions/1").json_at("sections.1.owed") == "0.500000"
  })
}

test "a weekly reader gets an edition each week, even if it's empty" {
  with_server(() => {
    ann = admin_with_topics(["news"])
    expect ann.put("/subscription", subscription([("news", 1)], 5, 8, "fridays")).status() == 200
    _ = write_post(ann, "news", "only")
    for _ in 0..14 { skip_ahead(day) }

    listed = ann.get("/editions")
    expect listed.int_at("items.size") == 2
    expect listed.int_at("items.0.number") == 2 and listed.int_at("items.0.size") == 0
    expect listed.text_at("items.1.cutoff") == "2027-03-05T08:00:00.000Z"
  })
}

test "one edition covers the cutoffs that an outage missed" {
  with_server(() => {
    ann = admin_with_topics(["news"])
    subscribe(ann, [("news", 1)], 5)
    _ = write_post(ann, "news", "only")
    restart(clock_moves_by: day * 3)
    wait(5s)
    expect edition_count(ann) == 1 and titles(ann, 1) == "only"
    expect ann.get("/subscription").text_at("next_cutoff") == "2027-03-04T12:00:00.000Z"
  })
}

test "a leftover is carried once, if it's been discussed by then" {
  with_server(() => {
    (writer, ann) = (admin_with_topics(["news"]), sign_up("ann"))
    subscribe(ann, [("news", 1)], 1)
    best = write_post(writer, "news", "best")
    good = write_post(writer, "news", "good")
    late = write_post(writer, "news", "late")
    _ = write_post(writer, "news", "dull")
    for id in [best, good] { _ = write_comment(ann, id) }
    skip_ahead(day)
    expect titles(ann, 1) == "best" and ann.get("/editions/1").int_at("left_out") == 3
    expect ann.get("/editions/1").json_at("sections.0.items.0.carried") == "false"

    for member in [ann, sign_up("bo")] { _ = write_comment(member, late) }
    skip_ahead(day)
    expect titles(ann, 2) == "late" and ann.get("/editions/2").int_at("left_out") == 1
    expect ann.get("/editions/2").json_at("sections.0.items.0.carried") == "true"

    skip_ahead(day)
    expect titles(ann, 3) == "" and ann.get("/editions/3").int_at("left_out") == 0
  })
}

test "essential posts wait until each has had a place" {
  with_server(() => {
    editor = admin_with_topics(["news"])
    subscribe(editor, [("news", 1)], 1)
    for title in ["e1", "e2", "e3", "e4"] { flag(editor, write_post(editor, "news", title)) }

    for _ in 0..5 { skip_ahead(day) }
    expect [1, 2, 3, 4, 5].map(number => titles(editor, number)) == ["e1", "e2", "e3", "e4", ""]
  })
}

test "of two essential posts, the one that was flagged first goes first, and the other is carried" {
  with_server(() => {
    editor = admin_with_topics(["news"])
    subscribe(editor, [("news", 7)], 1)
    (older, newer) = (write_post(editor, "news", "older"), write_post(editor, "news", "newer"))
    for id in [newer, older] { flag(editor, id) }

    for _ in 0..2 { skip_ahead(day) }

    expect titles(editor, 1) == "newer"
    expect editor.get("/editions/1").json_at("sections.0.items.0.carried") == "false"
    expect editor.get("/editions/2").json_at("sections").replace(older, "ID")
      == `[{"topic":"news","weight":7,"items":[{"post":"ID","title":"older","writer":"root",`
        + `"discussion":0,"essential":true,"carried":true,"excerpt":""}],"left_out":0,"owed":0.000000}]`
  })
}

test "a late flag reaches those who missed the post, and leaves old editions alone" {
  with_server(() => {
    (editor, ann, bo) = (admin_with_topics(["news"]), sign_up("ann"), sign_up("bo"))
    subscribe(ann, [("news", 1)], 1)
    subscribe(bo, [("news", 1)], 2)
    _ = write_post(editor, "news", "first")
    second = write_post(editor, "news", "second")
    for _ in 0..3 { skip_ahead(day) }
    issued = bo.get("/editions/1").body

    _ = write_comment(ann, second)
    flag(editor, second)
    skip_ahead(day)
    expect titles(ann, 4) == "second" and titles(bo, 4) == ""
    expect titles(bo, 1) == "first second" and bo.get("/editions/1").body == issued
  })
}

test "whatever fails at the cutoff, each reader gets one whole edition" {
  set_time_limit(120s)
  with_server(() => {
    readers = [admin_with_topics(["news"]), sign_up("ann")]
    for reader in readers { subscribe(reader, [("news", 1)], 2) }
    for title in ["one", "two"] { _ = write_post(readers[0], "news", title) }
    simulate(() => skip_ahead(3h + 5s))

    wait(2m)
    for reader in readers {
      expect edition_count(reader) == 1 and titles(reader, 1) == "one two"
    }
  })
}

test "a post and a new schedule that race with the cutoff lose and repeat nothing" {
  with_server(() => {
    (writer, ann) = (admin_with_topics(["news"]), sign_up("ann"))
    subscribe(ann, [("news", 1)], 5)
    _ = write_post(writer, "news", "early")
    _ = simulate(only: [], () => {
      move_clock(3h)
      tasks.all(
        () => write_post(writer, "news", "racing"),
        () => subscribe(ann, [("news", 1)], 5, hour: 13),
        () => wait(5s),
      )
    })

    skip_ahead(1h)
    expect edition_count(ann) == 2
    expect (titles(ann, 1), titles(ann, 2)) is ("early", "racing") | ("early racing", "")
  })
}

test "setting the machine's clock back neither repeats a post nor hides one" {
  with_server(() => {
    ann = admin_with_topics(["news"])
    subscribe(ann, [("news", 1)], 5)
    _ = write_post(ann, "news", "first")
    skip_ahead(4h)
    move_clock(-5h)
    _ = write_post(ann, "news", "second")
    skip_ahead(day + 5h)
    expect titles(ann, 1) == "first" and titles(ann, 2) == "second"
  })
}

test "editions are listed newest first, and only a number that's been issued is found" {
  with_server(() => {
    (_, ann) = (admin_with_topics(["news", "art"]), sign_up("ann"))
    subscribe(ann, [("news", 1)], 5)
    for _ in 0..3 { skip_ahead(day) }

    first = "/editions?limit=2"
    second = "{first}&from={ann.get(first).text_at("next")}"
    expect listed(ann, first, "number") == "3 2"
    expect listed(ann, second, "number") == "1" and ann.get(second).json_at("next") == "null"
    for number in ["0", "4", "x"] { expect ann.get("/editions/{number}").status() == 404 }
  })
}
