test "a digest is changed only for its reader" {
  expect is_allowed("ann", state => state.digests.remove("ann"))
  expect is_allowed("bo", state => state.digests.insert("bo", digest_of("bo")))
  expect not is_allowed(each("bo", "ed", ""), state => state.digests.remove("ann"))
  expect not is_allowed("bo", state => state.digests.insert("bo", digest_of("ann")))
}

test "a digest keeps its debts and its place until its next edition" {
  expect is_allowed("ann", state => change_digest(edit state, it => { it.subscription.length = 5 }))
  expect not is_allowed("ann", state => change_digest(edit state, it => { it.seen_through = 1 }))
  expect not is_allowed("ann", state => change_digest(edit state, it => {
    it.memory["news"] = it.memory_of("news")
  }))
}

test "only a suspended reader's cutoff passes without an edition" {
  (stops, issues) = (each(false, true), each(false, true))
  is_passed = is_allowed_at(anns_cutoff, "ann", state => {
    if issues { force_edition(edit state, 2, []) }
    if stops { state.digests.remove("ann") } else { move_cutoff(edit state) }
  })

  expect is_passed == issues
}

test "a skipped cutoff leaves a digest's debts and its place as they were" {
  expect is_allowed_at_skipped_cutoff(_ => {})
  expect not is_allowed_at_skipped_cutoff(state => change_digest(edit state, it => {
    it.seen_through = 1
  }))

  expect not is_allowed_at_skipped_cutoff(state => change_digest(edit state, it => {
    it.memory["news"] = it.memory_of("news")
  }))
}

test "an edition uses up a cutoff that has come" {
  expect not is_allowed_at(anns_cutoff, "ann", state => force_edition(edit state, 2, []))
  expect not is_allowed_at(anns_cutoff - 1ms, "ann", state => {
    force_edition(edit state, 2, [])
    move_cutoff(edit state)
  })
}
