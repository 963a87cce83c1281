// What an edition's items show of their posts and comments.
import json
import server/scenarios { TestClient, day }
import ./scenes {
  admin_with_topics, sign_up, skip_ahead, subscribe, titles, with_server, write_post,
  write_post_with_body,
}

with scenarios

// Returns Root, Ann and Bob, once Ann has subscribed to news.
fn cast(length: Int = 10) -> (TestClient, TestClient, TestClient) {
  (root, ann) = (admin_with_topics(["news"]), sign_up("ann"))
  subscribe(ann, [("news", 1)], length)
  (root, ann, sign_up("bob"))
}

// Returns what `describe` makes of each of an edition's items.
fn items(reader: TestClient, number: Int, describe: fn(json.Node) -> Text) -> List<Text> {
  edition = json.parse(reader.get("/editions/{number}").body)
  edition.at("sections").item(0).at("items").items().map(item => describe(item))
}

fn excerpts(reader: TestClient, number: Int) -> List<Text> {
  items(reader, number, item => item.at("excerpt").text())
}

// Returns the excerpts in Ann's first edition, once Bob has posted these.
fn excerpts_of(bodies: [Text]) -> List<Text> {
  (_, ann, bob) = cast()
  for body in bodies { _ = write_post_with_body(bob, "news", "Hi", body) }
  skip_ahead(day)
  excerpts(ann, 1)
}

test "an excerpt has single spaces, and the post is still fetched as it was written" {
  with_server(() => {
    (_, ann, bob) = cast()
    body = "  Cover the\r\n\r\ntomatoes.\t"
    a = write_post_with_body(bob, "news", "A", body)
    _ = write_post(bob, "news", "B")
    _ = write_post_with_body(bob, "news", "C", " \n ")
    skip_ahead(day)
    expect titles(ann, 1) == "A B C" and excerpts(ann, 1) == ["Cover the tomatoes.", "", ""]
    expect not ann.get("/editions/1").contains("latest_comment")
    expect ann.get("/posts/{a}").text_at("body") == body
  })
}

test "a word of 140 characters is shown whole, and a longer one is cut" {
  with_server(() => {
    full = "x".repeat(140)
    expect excerpts_of([full, "{full}\n", "{full}x", "😀".repeat(141)])
      == [full, full, "{"x".repeat(139)}…", "{"😀".repeat(139)}…"]
  })
}

fn repeated(word: Str, count: Int, gap: Str = " ") -> Text {
  List.filled(count, Text(word)).join(gap)
}

test "a long body is cut after the last whole word that fits" {
  with_server(() => {
    shown = excerpts_of([
      repeated("word", 28, gap: "  "),
      repeated("word", 29),
      repeated("words", 30),
      "a {"x".repeat(200)}",
    ])

    expect shown
      == [repeated("word", 28), "{repeated("word", 28)}…", "{repeated("words", 23)}…", "a…"]
    expect shown.map(it => it.char_count()) == [139, 140, 138, 2]
  })
}
