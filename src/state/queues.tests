test "a post or a flag comes after all earlier ones" {
  position = each(4, 5, 6)
  is_post_allowed = is_allowed("ed", state => {
    state.add_post("second", post_by("ed"))
    state.standings.put("second", Standing { ..state.standing("second"), posted: position })
  })

  is_flag_allowed = is_allowed("ed", state => {
    state.set_essential("first", true)
    state.standings.put("first", Standing { ..state.standing("first"), flagged: position })
  })

  expect is_post_allowed == (position == 5) and is_flag_allowed == (position == 5)
}

test "a post keeps its position, and none is handed out again" {
  expect not is_allowed("ed", state => { state.latest = 0 })
  expect not is_allowed("ed", state => {
    state.latest = 5
    state.standings.put("first", Standing { ..state.standing("first"), posted: 5 })
  })
}
