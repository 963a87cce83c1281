test "a comment is added to a post by its writer, and never changes" {
  expect is_allowed("bo", state => state.comments.insert(("first", "2"), comment_by("bo")))
  expect not is_allowed("bo", state => state.add_comment("first", "2", comment_by("ann")))
  expect not is_allowed("bo", state => state.comments.insert(("nothing", "2"), comment_by("bo")))
  expect not is_allowed("bo", state => state.comments.remove(("first", "1")))
}

test "a member may comment 1,000 times a day" {
  count = each(1_000, 1_001)
  is_within = is_allowed("cy", state => {
    for i in 0..count { state.add_comment("first", "cy {i}", comment_by("cy")) }
  })

  expect is_within == (count == 1_000)
}
