// Helpers for the tests that run the real server on a simulated network, disk and clock. Each scene
// begins on Monday 2027-03-01, just after 09:00 UTC.
import json { Json }
import server/scenarios { TestClient, anonymous, as_user }
import ./main

pub const admin_settings: [Str] = ["ADMIN_NAME=root", "ADMIN_PASSWORD=root password"]

pub fn with_server(scene: fn()) { with_server_on([], scene) }

// The disk starts with these files.
pub fn with_server_on(files: [(Str, [u8])], scene: fn()) {
  scenarios.run(main.main, settings: admin_settings, files: files, scene)
}

// Kills the server and starts it again. The machine's clock may move while it's down.
pub fn restart(clock_moves_by: Duration = 0s) {
  scenarios.kill()
  if clock_moves_by != 0s { scenarios.move_clock(clock_moves_by) }
  scenarios.start([])
}

pub fn sign_up(name: Str) -> TestClient {
  as_user(name).with_login(anonymous().post("/join", "name={name}&password={name}+password", :form))
}

pub fn log_in(name: Str) -> TestClient {
  as_user(name)
    .with_login(anonymous().post("/login", "name={name}&password={name}+password", :form))
}

// Returns the admin, who is also an editor, once they've added these topics.
pub fn admin_with_topics(names: [Str]) -> TestClient {
  admin = log_in("root")
  for name in names {
    expect admin.post("/topics", json.object().put("name", name).finish()).status() == 201
  }

  admin
}

// Returns the new post's id.
pub fn write_post(writer: TestClient, topic: Str, title: Str, body: Str? = none) -> Text {
  titled = json.object().put("title", title)
  post = if body is some(text) { titled.put("body", text).finish() } else { titled.finish() }
  writer.post("/topics/{topic}/posts", post).text_at("id")
}

// Returns the new comment's path.
pub fn write_comment(member: TestClient, post_id: Str, text: Str = "I agree.") -> Text {
  path = "/posts/{post_id}/comments"
  reply = member.post(path, json.object().put("text", text).finish())
  expect reply.status() == 201
  "{path}/{reply.text_at("id")}"
}

pub fn flag(editor: TestClient, post_id: Str) {
  expect editor.put("/posts/{post_id}/essential", "").status() == 204
}

pub fn grounds(reason: Str) -> Text { json.object().put("reason", reason).finish() }

// `path` is a post's or a comment's.
pub fn hide(editor: TestClient, path: Str, reason: Str = "Spam") {
  expect editor.put("{path}/hidden", grounds(reason)).status() == 204
}

pub fn unhide(editor: TestClient, path: Str) {
  expect editor.delete("{path}/hidden").status() == 204
}

pub fn suspend(editor: TestClient, name: Str, reason: Str = "Spam") {
  expect editor.put("/members/{name.percent_encode()}/suspended", grounds(reason)).status() == 204
}

pub fn reinstate(editor: TestClient, name: Str) {
  expect editor.delete("/members/{name.percent_encode()}/suspended").status() == 204
}

// Returns one field of each item on a page, as JSON without its quotes.
pub fn listed(member: TestClient, path: Str, field: Str) -> Text {
  page = json.parse(member.get(path).body)
  page.at("items").items().map(item => "{item.at(field).json()}".replace(`"`, "")).join(" ")
}

// Returns the body of a PUT /subscription. Each topic comes with its weight.
pub fn subscription(
  topics: [(Str, Int)],
  length: Int,
  hour: Int = 12,
  repeat: Str = "daily",
  time_zone: Str = "UTC",
) -> Text {
  interests = topics.map(
    ((topic, weight)) => json.object().put("topic", topic).put("weight", weight).finish()
  )
  schedule =
    json.object().put("repeat", repeat).put("hour", hour).put("time_zone", time_zone).finish()
  "\{\"topics\":[{interests.join(",")}],\"length\":{length},\"schedule\":{schedule}}"
}

pub fn subscribe(reader: TestClient, topics: [(Str, Int)], length: Int, hour: Int = 12) {
  expect reader.put("/subscription", subscription(topics, length, hour)).status() == 200
}

// Returns Root, Ann, Bob and Cyd, once there are the topics news and art, and Ann follows news.
pub fn cast(length: Int = 10) -> (TestClient, TestClient, TestClient, TestClient) {
  (root, ann) = (admin_with_topics(["news", "art"]), sign_up("ann"))
  subscribe(ann, [("news", 1)], length)
  (root, ann, sign_up("bob"), sign_up("cyd"))
}

// Moves the clock, and gives the server time to issue what's due.
pub fn skip_ahead(time: Duration) {
  scenarios.move_clock(time - 5s)
  scenarios.wait(5s)
}

// An edition as a client reads it. These aren't the server's own types, so that a test fails if one
// of the reply's fields is renamed.
data ShownQuote { writer: Text, excerpt: Text }

data ShownItem {
  title: Text,
  discussion: Int,
  essential: Bool,
  carried: Bool,
  excerpt: Text?,
  latest_comment: ShownQuote?,
}

data ShownSection { items: List<ShownItem>, owed: json.RawJson }
data ShownEdition { sections: List<ShownSection>, left_out: Int }
ShownEdition is Json { null_is_none = false }

fn read_edition(reader: TestClient, number: Int) -> ShownEdition {
  json.decode<ShownEdition>(reader.get("/editions/{number}").body)
}

fn ShownEdition.items(self) -> List<ShownItem> { @sections.flat_map(section => section.items) }

// Returns its title, its discussion and its marks, as in "A 2 essential carried".
fn ShownItem.heading(self) -> Text {
  marks = [("essential", @essential), ("carried", @carried)].filter(mark => mark.1)
  "{@title} {@discussion}{marks.map(mark => " {mark.0}").join("")}"
}

fn ShownItem.opening(self) -> Text { @excerpt else panic("a new item has an excerpt") }

// Returns an edition's titles, in order.
pub fn titles(reader: TestClient, number: Int) -> Text {
  read_edition(reader, number).items().map(item => item.title).join(" ")
}

pub fn excerpts(reader: TestClient, number: Int) -> List<Text> {
  read_edition(reader, number).items().map(item => item.opening())
}

// Returns each item's heading, excerpt and latest comment, as in "A 2 carried (Alpha) dee: Yes".
pub fn full_items(reader: TestClient, number: Int) -> List<Text> {
  read_edition(reader, number).items().map(item => {
    quote = item.latest_comment.map(it => " {it.writer}: {it.excerpt}")
    "{item.heading()} ({item.opening()}){quote else ""}"
  })
}

// Returns each section's places and `owed`, as in "2 -0.500000, 1 0.500000".
pub fn split(reader: TestClient, number: Int) -> Text {
  read_edition(reader, number).sections.map(it => "{it.items.size} {it.owed.text()}").join(", ")
}

// Returns the newest edition's headings, as in "A 0 essential, B 1 carried, 2 left out".
pub fn last_edition(reader: TestClient) -> Text {
  edition = read_edition(reader, reader.get("/editions").int_at("items.0.number"))
  (edition.items().map(item => item.heading()) + ["{edition.left_out} left out"]).join(", ")
}

// Passes a cutoff, and returns what `last_edition` then does.
pub fn next_edition(reader: TestClient) -> Text {
  skip_ahead(scenarios.day)
  last_edition(reader)
}

pub fn edition_count(reader: TestClient) -> Int { reader.get("/editions").int_at("items.size") }
