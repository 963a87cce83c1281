test "a post's commenters follow its comments" {
  expect is_allowed("cy", state => state.add_comment("first", "2", comment_by("cy")))
  expect not is_allowed("cy", state => state.comments.insert(("first", "2"), comment_by("cy")))
  expect not is_allowed("cy", state => _ =
    state.standings.update("first", it => { it.commenter_count = 2 }))
  expect not is_allowed("cy", state => {
    state.comments.insert(("first", "2"), comment_by("cy"))
    state.list_commenter("first", "cy")
  })

  expect not is_allowed("ed", state => {
    state.decisions.insert("2", decision_by("ed", :comment("first", "1")))
    state.hidden_comments.insert(("first", "1"), each("bo", "cy"))
  })
}
