// What happens at a reader's own cutoffs while they're suspended, and afterward.
import tasks
import server/scenarios { anonymous, day }
import ./scenes {
  cast, edition_count, log_in, next_edition, reinstate, restart, skip_ahead, split, subscribe,
  suspend, titles, with_server, write_comment, write_post,
}

with scenarios

test "a suspended reader's cutoffs bring nothing, and their first edition has what they missed" {
  with_server(() => {
    (root, ann, bob, _) = cast(10)
    _ = write_post(bob, "news", "A")
    suspend(root, "ann")
    skip_ahead(4h)
    _ = write_post(bob, "news", "B")
    skip_ahead(23h + 10m)
    third_cutoff = "2027-03-03T12:00:00.000Z"
    expect edition_count(ann) == 0
      and ann.get("/subscription").text_at("next_cutoff") == third_cutoff
    expect anonymous().get("/healthz").status() == 200

    reinstate(root, "ann")
    skip_ahead(1h)
    expect edition_count(ann) == 0
    expect next_edition(ann) == "A 0, B 0, 0 left out"
    expect ann.get("/editions/1").text_at("cutoff") == third_cutoff
  })
}

test "a suspended reader keeps their editions and their leftovers, through a restart" {
  with_server(() => {
    (root, ann, bob, cyd) = cast(1)
    for title in ["A", "B"] { _ = write_comment(cyd, write_post(bob, "news", title)) }
    expect next_edition(ann) == "A 1, 1 left out"
    issued = ann.get("/editions/1").body
    suspend(root, "ann")
    for days in 1..=3 {
      skip_ahead(day)
      if days == 2 { restart() }

      expect log_in("ann").get("/editions/1").body == issued
      expect ann.get("/editions/2").status() == 404
    }

    reinstate(root, "ann")
    expect next_edition(ann) == "B 1 carried, 0 left out" and edition_count(ann) == 2
  })
}

test "a suspended reader's topics keep what they're owed, even if the schedule changes" {
  with_server(() => {
    (root, ann, bob, _) = cast(1)
    topics = [("news", 1), ("art", 1)]
    subscribe(ann, topics, 1)
    _ = (write_post(bob, "news", "N1"), write_post(bob, "art", "A1"))
    skip_ahead(day)
    expect titles(ann, 1) == "N1" and split(ann, 1) == "1 -0.500000, 0 0.500000"

    suspend(root, "ann")
    _ = (write_post(bob, "news", "N2"), write_post(bob, "art", "A2"))
    skip_ahead(4h)
    subscribe(ann, topics, 1, hour: 14)
    skip_ahead(2h)
    expect edition_count(ann) == 1

    reinstate(root, "ann")
    skip_ahead(day)
    expect titles(ann, 2) == "A2" and split(ann, 2) == "0 0.000000, 1 0.000000"
    second = ann.get("/editions/2")
    expect second.json_at("sections.1.items.0.carried") == "false"
      and second.int_at("left_out") == 1
  })
}

test "a suspension between cutoffs skips none, and stopping during one brings no edition" {
  with_server(() => {
    (root, ann, bob, _) = cast(10)
    _ = write_post(bob, "news", "A")
    suspend(root, "ann")
    reinstate(root, "ann")
    expect next_edition(ann) == "A 0, 0 left out"

    suspend(root, "ann")
    skip_ahead(day)
    expect ann.delete("/subscription").status() == 204 and edition_count(ann) == 1
  })
}

test "a suspended reader's change that comes just after the cutoff brings no edition" {
  with_server(() => {
    (root, ann, _, _) = cast(10)
    suspend(root, "ann")
    scenarios.move_clock(3h)
    if each(true, false) {
      subscribe(ann, [("news", 1)], 1, hour: 8)
    } else {
      expect ann.delete("/subscription").status() == 204
    }

    scenarios.wait(5s)
    expect edition_count(ann) == 0
  })
}

test "if suspending or reinstating a reader races with their cutoff, they get each post once" {
  begins_suspended = each(false, true)
  with_server(() => {
    (root, ann, bob, _) = cast(10)
    _ = write_post(bob, "news", "A")
    if begins_suspended { suspend(root, "ann") }
    _ = simulate(only: [], () => {
      scenarios.move_clock(3h)
      tasks.all(
        () => if begins_suspended { reinstate(root, "ann") } else { suspend(root, "ann") },
        () => subscribe(ann, [("news", 1)], 10),
        () => scenarios.wait(5s),
      )
    })

    _ = write_post(bob, "news", "B")
    reinstate(root, "ann")
    skip_ahead(day)
    expect List.filled_by(edition_count(ann), i => titles(ann, i + 1)).join(", ") is "A, B" | "A B"
  })
}
