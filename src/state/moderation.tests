test "a decision is added by its editor, and never changes" {
  target = Target.post("first")
  expect is_allowed("ed", state => state.decide("2", decision_by("ed", target)))
  expect not is_allowed("ann", state => state.decide("2", decision_by("ann", target)))
  expect not is_allowed("ed", state => state.decide("2", decision_by("ann", target)))
  expect not is_allowed("ed", state => state.decisions.put("1", decision_by("ed", target)))
  expect not is_allowed("ed", state => state.decisions.remove("1"))
}

test "nothing is hidden or brought back without a decision" {
  decision = each(
    decision_by("ed", :post("first")),
    decision_by("ed", :post("spam"), none),
    decision_by("ed", :comment("first", "1")),
    decision_by("ed", :comment("spam", "1"), none),
    decision_by("ed", :member("bo")),
    decision_by("ed", :member("eve"), none),
  )
  reversed = decision_by("ed", decision.target, if decision.reason is none { "Spam" } else { none })
  listed = each(
    none,
    some(decision),
    some(reversed),
    some(Decision { ..decision, target: :post("other") }),
  )
  is_decided = is_allowed("ed", state => {
    state.decide("2", decision)
    state.decisions.remove("2")
    if listed is some(entry) { state.decisions.insert("2", entry) }
  })

  expect is_decided == (listed == decision)
}

test "a suspended member neither posts nor comments" {
  expect not is_allowed("eve", state => state.add_post("second", post_by("eve")))
  expect not is_allowed("eve", state => state.add_comment("first", "2", comment_by("eve")))
  expect is_allowed("eve", state => state.digests.insert("eve", digest_of("eve")))
}
