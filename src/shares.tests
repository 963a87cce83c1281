import big { Integer }

const plenty = 1_000

fn bid(weight: Weight, supply: Size, take owed: Debt = Debt(0)) -> Bid {
  Bid { weight, supply, owed }
}

fn places_of(awards: [Award]) -> List<Int> { awards.map(award => Int(award.places)) }

// Divides the places again and again, and returns how many each topic got in all.
fn totals_after(editions: Int, places: Size, first_bids: [Bid]) -> List<Int> {
  var bids = copy first_bids, totals = List.filled(first_bids.size, 0)
  for _ in 0..editions {
    for i, award in divide(places, bids) {
      totals[i] += award.places
      bids[i].owed = award.owed
    }
  }

  totals
}

test "places follow the weights" {
  expect divide(8, [bid(3, plenty), bid(1, plenty)])
    == [Award { places: 6, owed: Debt(0) }, Award { places: 2, owed: Debt(0) }]
}

test "a tie goes to the first topic, and the other gets the odd place next time" {
  first = divide(3, [bid(1, plenty), bid(1, plenty)])
  expect first
    == [Award { places: 2, owed: Debt(-500_000) }, Award { places: 1, owed: Debt(500_000) }]
  expect divide(3, [bid(1, plenty, first[0].owed), bid(1, plenty, first[1].owed)])
    == [Award { places: 1, owed: Debt(0) }, Award { places: 2, owed: Debt(0) }]
}

test "a quiet topic's places go to the others by weight, and it isn't owed them" {
  awards = divide(10, [bid(2, plenty), bid(100, 1), bid(1, plenty), bid(50, 0)])
  expect places_of(awards) == [6, 1, 3, 0] and awards.all(award => award.owed == Debt(0))
}

test "a topic that's owed a place keeps that while it's quiet" {
  expect divide(2, [bid(1, 0, Debt(500_000)), bid(1, plenty, Debt(-500_000))])
    == [Award { places: 0, owed: Debt(500_000) }, Award { places: 2, owed: Debt(-500_000) }]
}

test "the lightest topic gets its turn in the shortest edition" {
  expect totals_after(101, 1, [bid(100, plenty), bid(1, plenty)]) == [100, 1]
}

type Few = Int where 0 <= it <= 12
type Editions = Int where 1 <= it <= 200

test "fair shares add up, and go by weight unless a topic can fill no more" (
  places: Few,
  topics: [(Weight, Few)],
) {
  bids = topics.first_items(20).map(((weight, supply)) => bid(weight, supply))
  Shares { parts, parts_per_place } = fair_shares(places, bids)
  expect parts.sum() == min(places, bids.sum(it => it.supply)) * parts_per_place
  for i, mine in bids {
    expect 0 <= parts[i] <= mine.supply * parts_per_place
    if parts[i] == mine.supply * parts_per_place { continue }
    for j, other in bids { expect parts[j] * mine.weight <= parts[i] * other.weight }
  }
}

test "over any run of editions, busy topics stay within two places of their weights" (
  editions: Editions,
  places: Few,
  all_weights: [Weight],
) {
  weights = all_weights.first_items(20)
  whole = weights.sum()
  for i, total in totals_after(editions, places, weights.map(weight => bid(weight, plenty))) {
    expect (total * whole - editions * places * weights[i]).abs() < 2 * whole
  }
}

fn cancel_out(debts: [Debt]) -> Bool {
  var total = Integer.from_int(0), scale = Integer.from_int(1)
  for owed in debts {
    denominator = owed.rest.denominator.to_integer()
    numerator = denominator.mul_int(owed.millionths).add(owed.rest.numerator.to_integer())
    total = total.mul(denominator).add(numerator.mul(scale))
    scale = scale.mul(denominator)
  }

  total.is_zero()
}

test "however supplies come and go, debts cancel out and stay small" (
  places: Few,
  weights: [Weight; 4],
  rounds: [[Few; 4]],
) {
  var owed = List.filled(4, Debt(0))
  for supplies in rounds {
    awards = divide(places, List.filled_by(4, i => bid(weights[i], supplies[i], owed[i])))
    owed = awards.map(award => award.owed)
    expect cancel_out(owed) and owed.all(it => it.rounded().abs() < 2 * place)
  }
}
