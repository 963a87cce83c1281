// This data is from when any name could join, an excerpt could be one short word and a suspended
// reader got editions.
import json
import server/scenarios { anonymous, day }
import ../scenes { log_in, reinstate, skip_ahead, suspend, titles, write_post }
import ./samples { with_old_data }

with scenarios

const look_alike = "r\u{43e}\u{43e}t"

test "an account that already has a look-alike name works, and can be suspended" {
  with_old_data(:before_stricter_rules, () => {
    member = log_in(look_alike)
    expect member.get("/posts/{write_post(member, "news", "Hi")}").text_at("writer") == look_alike
    suspend(log_in("root"), look_alike)
    expect member.post("/topics/news/posts", `{"title":"Hi"}`).status() == 403

    login = json.object().put("name", look_alike).put("password", "a long password").finish()
    expect anonymous().post("/join", login).text_at("error") == "bad_name"
  })
}

test "an older suspension stops editions too, and those already issued keep their excerpts" {
  with_old_data(:before_stricter_rules, () => {
    (root, ann) = (log_in("root"), log_in("ann"))
    _ = write_post(root, "news", "B")
    skip_ahead(day)
    expect ann.get("/editions/2").status() == 404
    reinstate(root, "ann")
    skip_ahead(day)
    expect titles(ann, 2) == "B"
    expect ann.get("/editions/1").text_at("sections.0.items.0.excerpt") == "See…"
  })
}
