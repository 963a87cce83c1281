test "a standing has the number of its post's writer" {
  expect not is_allowed("bo", state => state.writers.put(1, "cy"))
  expect not is_allowed("bo", state => _ =
    state.standings.update("first", it => { it.writer = each(0, 2) }))
}
