test "a post is added by its writer, and never changes" {
  expect is_allowed("bo", state => state.add_post("second", post_by("bo")))
  expect not is_allowed("bo", state => state.add_post("second", post_by("ann")))
  expect not is_allowed("ann", state => state.posts.put("first", Post {
    ..post_by("ann"),
    body: "!",
  }))

  expect not is_allowed("ann", state => state.posts.remove("first"))
}

test "each post has a standing in its own topic" {
  expect not is_allowed("bo", state => state.posts.insert("second", post_by("bo")))
  expect not is_allowed("bo", state => state.standings.remove("first"))
  expect not is_allowed("bo", state => state.standings.put("first", Standing {
    ..state.standing("first"),
    topic: "art",
  }))
}

test "only an editor flags a post" {
  expect is_allowed("ed", state => state.set_essential("first", true))
  expect not is_allowed("ann", state => state.set_essential("first", true))
}
