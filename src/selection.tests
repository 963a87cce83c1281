import random
import ./ledger { Ledger, Supply }
import ./shortlist { Candidate }

// Returns posts named a0, a1 and so on, from oldest to newest, with these amounts of discussion.
fn posts(prefix: Str, discussions: [Size]) -> Shortlist {
  var best = Shortlist(100)
  for position, discussion in discussions {
    best.add(Candidate { post_id: "{prefix}{position}", discussion, position })
  }

  best
}

fn no_posts() -> Shortlist { posts("", []) }

fn offer(take essential: Shortlist, take ordinary: Shortlist) -> Offer {
  Offer { weight: 1, owed: Debt(0), essential, ordinary }
}

fn picked(selections: [Selection]) -> Text {
  selections
    .flat_map(it => it.essential.picked + it.ordinary.picked)
    .map(it => it.post_id)
    .join(" ")
}

test "the most discussed are picked, and the older of two that tie" {
  expect picked(select(3, [offer(no_posts(), posts("a", [1, 0, 5, 1, 2]))])) == "a2 a4 a0"
}

test "a topic's posts only compete with each other" {
  expect picked(select(2, [
    offer(no_posts(), posts("a", [9, 8])),
    offer(no_posts(), posts("b", [0])),
  ])) == "a0 b0"
}

test "essential posts go first, and don't use up their topic's share" {
  selections = select(4, [
    offer(posts("e", [0, 0]), posts("a", [9, 8])),
    offer(no_posts(), posts("b", [7, 6])),
  ])
  expect picked(selections) == "e0 e1 a0 b0" and selections.all(it => it.owed == Debt(0))
}

test "if essential posts don't all fit, the topics share the places among them" {
  offers = [offer(posts("e", [0, 1, 2]), posts("a", [9])), offer(posts("f", [0, 0]), no_posts())]
  selections = select(3, offers)
  expect picked(selections) == "e2 e1 f0" and selections[1].owed == Debt(500_000)
}

test "with nothing on offer, nothing is picked" {
  expect picked(select(3, [offer(no_posts(), no_posts())])) == "" and select(3, []).is_empty()
}

// Selects one edition after another, and expects each to agree with the Ledger.
fn check_run(length: Size, cutoffs: [List<Supply>]) {
  var model = Ledger(), owed = Map<Text, Debt>()
  for topics in cutoffs {
    places = model.issue(length, topics)
    selections = select(length, topics.map(it => Offer {
      weight: it.weight,
      owed: owed.get(it.topic) else Debt(0),
      essential: posts("e", List<Size>.filled(it.essential, 0)),
      ordinary: posts("a", List<Size>.filled(it.ordinary, 0)),
    }))

    for i, chosen in selections {
      expect (chosen.essential.picked.size, chosen.ordinary.picked.size) == places[i]
      expect model.rounds_to(topics[i].topic, chosen.owed.rounded())
      owed[topics[i].topic] = chosen.owed
    }
  }
}

type Few = Int where 0 <= it <= 12
type Rare = Int where 0 <= it <= 2

test "places and debts are exact, whatever the weights and the posts" (
  length: Few,
  drawn: [(Weight, Rare, Few)],
) {
  topics = List.filled_by(min(drawn.size, 8), i => {
    (weight, essential, ordinary) = drawn[i]
    Supply { topic: "{i}", weight, essential, ordinary }
  })

  check_run(length, List.filled(30, topics))
}

test "places and debts are still exact after ten years of daily editions" {
  weights: List<Int> = each([1, 1, 1], [1, 4, 1, 2, 2], [97, 3, 100, 41, 97, 8, 59, 1])
  var rng = random.new(1)
  check_run(
    each(1, 10),
    List.filled_by(3_653, _ => {
      List.filled_by(weights.size, i => Supply {
        topic: "{i}",
        weight: weights[i],
        essential: if rng.below(4) == 0 { 1 } else { 0 },
        ordinary: rng.below(8),
      })
    }),
  )
}
