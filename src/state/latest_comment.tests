// Finding a post's latest comment when it's under many that can't be quoted.

// Al writes the post, and Eve is suspended once everyone has commented.
type Member = al | bo | cy | di | eve

data Written { member: Member, is_hidden: Bool = false }

// Each comment's text is its place in the list. The posts on either side have later comments.
fn state_with(comments: [Written]) -> State {
  var saved = State()
  for id in ["a", "b", "c"] { saved.add_post(id, post_by("al")) }
  for i, written in comments {
    id = i.zero_pad(6)
    saved.add_comment("b", id, comment_by(written.member.name, "{i}"))
    if written.is_hidden { saved.decide(id, decision_by("ed", :comment("b", id))) }
  }

  for id in ["a", "c"] {
    saved.add_comment(id, "999999", comment_by("bo", "Elsewhere"))
  }

  saved.decide("eve", decision_by("ed", :member("eve")))
  saved
}

fn latest(saved: State) -> Text? {
  saved.latest_comment("b", post_by("al")).map(it => Text(it.text))
}

type FloodSize = Int where 0 <= it <= 50

test "the latest comment is the same, however many that can't be quoted come after it" (
  comments: List<Written>,
  flood_size: FloodSize,
) {
  last = comments.find_last_where(it => it.member is :bo | :cy | :di and not it.is_hidden)
  for flood in [
    Written { member: :al },
    Written { member: :eve },
    Written { member: :bo, is_hidden: true },
  ] {
    expect latest(state_with(comments + List.filled(flood_size, flood))) == last.map(i => "{i}")
  }
}

// If each of these readers stepped over the whole flood, the test would run out of time.
test "a flood of comments doesn't hold up each reader's cutoff" {
  member = each(Member.al, Member.eve)
  var saved = state_with([Written { member: :cy }, Written { member: :bo }, Written { member }])
  for i in 3..20_000 {
    saved.comments.insert(("b", i.zero_pad(6)), comment_by(member.name, "Spam"))
  }

  for _ in 0..10_000 { expect latest(saved) == "1" }
}
