// Returns posts named a0, a1 and so on, from oldest to newest, with these amounts of discussion.
fn posts(prefix: Str, discussions: [Size]) -> List<Candidate> {
  List.filled_by(discussions.size, i => {
    Candidate { post_id: "{prefix}{i}", discussion: discussions[i], position: i }
  })
}

fn offer(take essential: List<Candidate>, take ordinary: List<Candidate>) -> Offer {
  Offer { weight: 1, owed: 0, essential, ordinary }
}

fn picked(selections: [Selection]) -> Text {
  selections
    .flat_map(it => it.essential.picked + it.ordinary.picked)
    .map(it => it.post_id)
    .join(" ")
}

test "the most discussed are picked, and the older of two that tie" {
  expect picked(select(3, [offer([], posts("a", [1, 0, 5, 1, 2]))])) == "a2 a4 a0"
}

test "a topic's posts only compete with each other" {
  expect picked(select(2, [offer([], posts("a", [9, 8])), offer([], posts("b", [0]))])) == "a0 b0"
}

test "essential posts go first, and don't use up their topic's share" {
  selections =
    select(4, [offer(posts("e", [0, 0]), posts("a", [9, 8])), offer([], posts("b", [7, 6]))])
  expect picked(selections) == "e0 e1 a0 b0" and selections.all(it => it.owed == 0)
}

test "if essential posts don't all fit, the topics share the places among them" {
  offers = [offer(posts("e", [0, 1, 2]), posts("a", [9])), offer(posts("f", [0, 0]), [])]
  selections = select(3, offers)
  expect picked(selections) == "e2 e1 f0" and selections[1].owed == 500_000
}

test "with nothing on offer, nothing is picked" {
  expect picked(select(3, [offer([], [])])) == "" and select(3, []).is_empty()
}
