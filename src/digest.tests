import ./selection { Offer }
import ./shortlist { Candidate, Shortlist }

test "a topic that was saved in millionths goes on from just what was saved" (
  saved: TopicMemoryV1,
) {
  memory = TopicMemory.upgrade(saved)
  expect memory.owed.millionths == saved.owed and memory.owed.rest.numerator.is_zero()
  expect memory.essential_after == saved.essential_after
  expect memory.ordinary_after == saved.ordinary_after
}

test "after a saved edition of 3, 3 and 4, the first of three equal topics gets the odd place" {
  var posts = Shortlist(10)
  for i in 0..5 {
    posts.add(Candidate { post_id: "{i}", discussion: 0, position: i })
  }

  offers = [333_333, 333_333, -666_666].map(owed => Offer {
    weight: 1,
    owed: TopicMemory.upgrade(TopicMemoryV1 { owed, essential_after: 0, ordinary_after: 0 }).owed,
    essential: Shortlist(10),
    ordinary: posts,
  })

  selections = selection.select(10, offers)
  expect selections.map(it => it.ordinary.picked.size) == [4, 3, 3]
  expect selections.map(it => it.owed.rounded()) == [-333_334, 666_666, -333_333]
}
