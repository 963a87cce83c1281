// What GET /healthz says while cutoffs are held up.
import server/scenarios { DiskFault, anonymous, becomes_true, set_disk_fault, wait }
import ./scenes { admin_with_topics, sign_up, skip_ahead, subscribe, with_server }

with scenarios

fn health() -> Int { anonymous().get("/healthz").status() }

test "the health check fails from five minutes after a missed cutoff, until its edition is out" {
  with_server(() => {
    (_, ann) = (admin_with_topics(["news"]), sign_up("ann"))
    subscribe(ann, [("news", 1)], 10)
    skip_ahead(2h + 59m)
    set_disk_fault(each(:full, :error))
    wait(5m)
    expect health() == 200
    wait(2m)
    expect health() == 503
    expect ann.get("/subscription").status() == 200 and ann.get("/editions/1").status() == 404

    set_disk_fault(:ok)
    expect becomes_true(2m, () => ann.get("/editions/1").status() == 200)
    expect ann.get("/editions/1").text_at("cutoff") == "2027-03-01T12:00:00.000Z"
    expect health() == 200
  })
}

// Three readers have cutoffs an hour apart, and the disk fails just before one of those, or never.
test "the health check fails just while any reader's cutoff is over five minutes late" {
  set_time_limit(120s)
  (first_missed, suspended) = (each(0..=3), each(0..3))
  fault = each(DiskFault.full, DiskFault.error)
  with_server(() => {
    root = admin_with_topics(["news"])
    for i in 0..3 {
      subscribe(sign_up("reader{i}"), [("news", 1)], 10, hour: 10 + i)
    }

    scenes.suspend(root, "reader{suspended}")
    skip_ahead(59m)
    for i in 0..3 {
      if i == first_missed { set_disk_fault(fault) }
      skip_ahead(5m + 50s)
      expect health() == if i > first_missed { 503 } else { 200 }
      wait(20s)
      reply = anonymous().get("/healthz")
      expect reply.status() == if i >= first_missed { 503 } else { 200 }
      expect not reply.contains("reader") and not reply.contains("2027-")
      skip_ahead(53m + 50s)
    }

    set_disk_fault(:ok)
    expect becomes_true(2m, () => health() == 200)
  })
}
