// What GET /healthz says while cutoffs are held up.
import server/scenarios { anonymous, becomes_true, set_disk_fault, wait }
import ./scenes { admin_with_topics, sign_up, skip_ahead, subscribe, with_server }

with scenarios

fn health() -> Int { anonymous().get("/healthz").status() }

test "the health check fails from five minutes after a missed cutoff, until its edition is out" {
  with_server(() => {
    (_, ann) = (admin_with_topics(["news"]), sign_up("ann"))
    subscribe(ann, [("news", 1)], 10)
    skip_ahead(2h + 59m)
    set_disk_fault(each(:full, :error))
    wait(5m)
    expect health() == 200
    wait(2m)
    expect health() == 503
    expect ann.get("/subscription").status() == 200 and ann.get("/editions/1").status() == 404

    set_disk_fault(:ok)
    expect becomes_true(2m, () => ann.get("/editions/1").status() == 200)
    expect ann.get("/editions/1").text_at("cutoff") == "2027-03-01T12:00:00.000Z"
    expect health() == 200
  })
}
