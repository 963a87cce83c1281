test "an edition never changes once issued" {
  expect not is_allowed_at_cutoff(state => force_edition(edit state, 1, []))
  expect not is_allowed_at_cutoff(state => state.editions.remove(("ann", 1)))
}

test "an edition is issued for its reader, with the next number" {
  expect is_allowed_at_cutoff(state => force_edition(edit state, 2, []))
  expect not is_allowed_at(anns_cutoff, "bo", state => force_edition(edit state, 2, []))
  expect not is_allowed_at_cutoff(state => force_edition(edit state, each(0, 3), []))
}

test "an edition is no longer than its reader asked for" {
  expect is_allowed_at_cutoff(state => _ = state.add_edition("ann", edition_of(["a", "b"])))
  expect not is_allowed_at_cutoff(state => _ =
    state.add_edition("ann", edition_of(["a", "b", "c"])))
}

test "a suspended reader is issued no edition" {
  expect not is_allowed_at_skipped_cutoff(state => force_edition(edit state, 2, []))
}

test "an edition shows no post that's hidden" {
  expect is_allowed_at_cutoff(state => _ = state.add_edition("ann", edition_of(["fine"])))
  expect not is_allowed_at_cutoff(state => _ =
    state.add_edition("ann", edition_of([each("spam", "pills")])))
}

test "a delivery is never forgotten" {
  expect not is_allowed("ann", state => state.deliveries.remove(("ann", "first")))
}

test "an edition delivers only posts that its reader hasn't had" {
  expect not is_allowed_at_cutoff(state => force_edition(edit state, 2, ["first"]))
  expect not is_allowed_at_cutoff(state => force_edition(edit state, 2, ["unrecorded"]))
  expect not is_allowed_at_cutoff(state => {
    _ = state.add_edition("ann", edition_of(["a"]))
    force_edition(edit state, 3, ["a"])
  })
}
