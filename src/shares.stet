// Dividing an edition's places among its topics.
//
// A topic's fair share is seldom a whole number of places. The difference between that and what it
// gets is what it's owed, and goes into the next division. A topic that got extra is owed less than
// nothing.
import ./debt { Debt, place }

pub type Weight = Int where 1 <= it <= 100

// `supply` is how many posts the topic has to offer.
pub data Bid { weight: Weight, supply: Size, owed: Debt }
pub data Award { places: Size, owed: Debt }

// Each topic's share is a whole number of parts, so none is rounded.
data Shares { parts: List<Int>, parts_per_place: Int }

// Returns an award for each bid. The places are handed out one at a time, each to the topic that's
// owed most among those with a post left.
pub fn divide(places: Size, bids: [Bid]) -> List<Award> {
  claim result.size == bids.size
  claim every i in 0..bids.size { result[i].places <= bids[i].supply }

  // What one topic can't fill goes to the others.
  claim result.sum(award => award.places) == min(places, bids.sum(bid => bid.supply))

  // No place is given to one topic while another with a post left has the better right to it.
  claim every i in 0..bids.size {
    every j in 0..bids.size {
      if result[i].places < bids[i].supply and result[j].places > 0 {
        not result[i].owed.is_over(result[j].owed, by: 1)
      }
    }
  }

  // Of two topics that are owed the same, the one that's listed first gets the place.
  claim every j in 0..bids.size {
    every i in 0..j {
      if result[i].places < bids[i].supply and result[j].places > 0 {
        result[j].owed.is_over(result[i].owed, by: -1)
      }
    }
  }

  // A topic is owed exactly what it was owed before, plus its share, less the places that it got.
  spec shares = fair_shares(places, bids)
  claim every i in 0..bids.size {
    due = bids[i].owed.plus(shares.parts[i], shares.parts_per_place)
    result[i].owed.millionths == due.millionths - result[i].places * place
      and result[i].owed.rest == due.rest
  }

  // A topic with no posts keeps just what it was owed.
  claim every i in 0..bids.size {
    if bids[i].supply == 0 { result[i].owed == bids[i].owed }
  }

  fair = fair_shares(places, bids)
  var awards = List.filled_by(bids.size, i => Award {
    places: 0,
    owed: bids[i].owed.plus(fair.parts[i], fair.parts_per_place),
  })

  spec start = awards
  for given in 0..places {
    invariant awards.sum(award => award.places) == given

    // Each place that a topic is given takes exactly one off its debt.
    invariant every i in 0..bids.size {
      awards[i].owed.rest == start[i].owed.rest
        and awards[i].owed.millionths == start[i].owed.millionths - awards[i].places * place
    }

    winner = most_owed(bids, awards) else {
      // Every post has a place.
      prove awards.map(award => award.places) == bids.map(bid => bid.supply)
      break
    }

    awards[winner].places += 1
    awards[winner].owed.millionths -= place
  }

  awards
}

// A tie goes to the topic that's listed first.
fn most_owed(bids: [Bid], awards: [Award]) -> Int? {
  claim is_first_in_line(result, bids, awards, awards.size)

  var best: Int? = none
  for i, award in awards {
    // `best` leads the topics that have been seen so far.
    invariant is_first_in_line(best, bids, awards, i)

    if award.places >= bids[i].supply { continue }
    if best is some(leader) and not award.owed.exceeds(awards[leader].owed) { continue }

    // A topic that passes the leader passes all that the leader was ahead of, or tied with.
    if best is some(leader) {
      prove every j in 0..i {
        if awards[j].places < bids[j].supply { award.owed.is_over(awards[j].owed, by: 0) }
      } by {
        debt.order_is_transitive(award.owed, awards[leader].owed, awards[j].owed)
      }
    }

    best = i
  }

  best
}

// Whether `best` is the first of those that are owed most, among the first `count` topics that have
// a post left.
spec fn is_first_in_line(best: Int?, bids: [Bid], awards: [Award], count: Int) -> Bool {
  leader = best else return every i in 0..count { awards[i].places >= bids[i].supply }
  0 <= leader < count and awards[leader].places < bids[leader].supply and every i in 0..count {
    if awards[i].places < bids[i].supply {
      not awards[i].owed.is_over(awards[leader].owed, by: 0)
        and (i >= leader or awards[leader].owed.is_over(awards[i].owed, by: 0))
    }
  }
}

// Splits the places by weight, except that no topic's share is more than it can fill. So a topic
// isn't owed anything for having been quiet.
fn fair_shares(places: Size, bids: [Bid]) -> Shares {
  claim result.parts.sum() == min(places, bids.sum(bid => bid.supply)) * result.parts_per_place
  claim every i in 0..bids.size {
    0 <= result.parts[i] <= bids[i].supply * result.parts_per_place
  }

  // A topic that could fill more has no less for its weight than any other, however slightly.
  claim every i in 0..bids.size {
    every j in 0..bids.size {
      if result.parts[i] < bids[i].supply * result.parts_per_place {
        result.parts[i] * bids[j].weight >= result.parts[j] * bids[i].weight
      }
    }
  }

  var unshared = places, weight_left = bids.sum(bid => bid.weight)

  // The quietest drop out first, until those that are left can all fill their shares.
  var order = copy bids
  prove is_strict_weak_order(bids, (a, b) => is_quieter(a, b))
  order.sort_with((a, b) => a.supply * b.weight < b.supply * a.weight)
  for i, next in order {
    invariant unshared == places - order[..i].sum(bid => bid.supply)
    invariant weight_left == order[i..].sum(bid => bid.weight)
    invariant every bid in order[..i] { bid.supply * weight_left <= unshared * bid.weight }

    if next.supply * weight_left >= unshared * next.weight {
      prove every bid in order[i..] { not is_quieter(bid, next) }
      proof shares_add_up(order[..i], order[i..], unshared, weight_left)
      prove order == order[..i] + order[i..]
      proof permutation_sum(
        order,
        bids,
        bid => min(unshared * bid.weight, bid.supply * weight_left),
      )
      parts = bids.map(bid => min(unshared * bid.weight, bid.supply * weight_left))
      return Shares { parts, parts_per_place: weight_left }
    }

    unshared -= next.supply
    weight_left -= next.weight
  }

  Shares { parts: bids.map(bid => Int(bid.supply)), parts_per_place: 1 }
}

spec fn is_quieter(a: Bid, b: Bid) -> Bool { a.supply * b.weight < b.supply * a.weight }

// The quiet topics take what they can fill, and the busy ones take all the places that are left.
proof fn shares_add_up(quiet: [Bid], busy: [Bid], left: Int, weight: Int) {
  require weight == busy.sum(bid => bid.weight), weight > 0
  require every bid in quiet { bid.supply * weight <= left * bid.weight }
  require every bid in busy { bid.supply * weight >= left * bid.weight }
  claim (quiet + busy).sum(bid => min(left * bid.weight, bid.supply * weight))
    == (quiet.sum(bid => bid.supply) + left) * weight
  claim left <= busy.sum(bid => bid.supply)

  sum_same(quiet, bid => min(left * bid.weight, bid.supply * weight), bid => bid.supply * weight)
  sum_same(busy, bid => min(left * bid.weight, bid.supply * weight), bid => left * bid.weight)
  sum_le(busy, bid => left * bid.weight, bid => bid.supply * weight)
}
