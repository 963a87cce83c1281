// Dividing an edition's places among its topics.
//
// A topic's fair share is seldom a whole number of places. The difference between that and what it
// gets is what it's owed, and goes into the next division. A topic that got extra is owed less than
// nothing.

// Shares and debts are counted in millionths of a place.
pub const place = 1_000_000

pub type Weight = Int where 1 <= it <= 100

// `supply` is how many posts the topic has to offer.
pub data Bid { weight: Weight, supply: Size, owed: Int }
pub data Award { places: Size, owed: Int }

// Returns an award for each bid. The places are handed out one at a time, each to the topic that's
// owed most among those with a post left.
pub fn divide(places: Size, bids: [Bid]) -> List<Award> {
  claim result.size == bids.size
  claim every i in 0..bids.size { result[i].places <= bids[i].supply }

  // What one topic can't fill goes to the others.
  claim result.sum(award => award.places) == min(places, bids.sum(bid => bid.supply))

  // No place is given to one topic while another with a post left has the better right to it.
  claim every i in 0..bids.size {
    every j in 0..bids.size {
      if result[i].places < bids[i].supply and result[j].places > 0 {
        result[i].owed <= result[j].owed + place
      }
    }
  }

  // Of two topics that are owed the same, the one that's listed first gets the place.
  claim every j in 0..bids.size {
    every i in 0..j {
      if result[i].places < bids[i].supply and result[j].places > 0 {
        result[i].owed < result[j].owed + place
      }
    }
  }

  fair = fair_shares(places, bids)
  var awards = List.filled_by(bids.size, i => Award { places: 0, owed: bids[i].owed + fair[i] })
  for _ in 0..places {
    winner = most_owed(bids, awards) else break
    awards[winner].places += 1
    awards[winner].owed -= place
  }

  awards
}

// A tie goes to the topic that's listed first.
fn most_owed(bids: [Bid], awards: [Award]) -> Int? {
  var best: Int? = none
  for i, award in awards {
    if award.places >= bids[i].supply { continue }
    if best is some(leader) and awards[leader].owed >= award.owed { continue }
    best = i
  }

  best
}

// Splits the places by weight, except that no topic's share is more than it can fill. So a topic
// isn't owed anything for having been quiet.
fn fair_shares(places: Size, bids: [Bid]) -> List<Int> {
  // A topic that could fill more has no less for its weight than any other, however slightly.
  claim every i in 0..bids.size {
    every j in 0..bids.size {
      if result[i] < bids[i].supply * place {
        result[i] * bids[j].weight >= result[j] * bids[i].weight
      }
    }
  }

  var shares = List.filled(bids.size, 0)
  var unshared = places * place, weight_left = bids.sum(bid => bid.weight)

  // The quietest go first, so that what they can't fill is spread over all the rest.
  var order = List.filled_by(bids.size, i => i)
  order.sort_with((a, b) => bids[a].supply * bids[b].weight < bids[b].supply * bids[a].weight)
  for i in order {
    shares[i] = min(unshared * bids[i].weight / weight_left, bids[i].supply * place)
    unshared -= shares[i]
    weight_left -= bids[i].weight
  }

  shares
}
