// Choosing an edition's posts from those on offer.
import ./debt { Debt }
import ./shares { Award, Bid, Weight }
import ./shortlist { Shortlist }

// What one topic has for an edition. Each shortlist needs as many places as the edition has.
pub data Offer { weight: Weight, owed: Debt, essential: Shortlist, ordinary: Shortlist }

// What became of an Offer.
pub data Selection { essential: Shortlist, ordinary: Shortlist, owed: Debt }

// Returns a selection for each offer. Essential posts take their places first, and the topics then
// share the rest.
pub fn select(length: Size, offers: [Offer]) -> List<Selection> {
  claim result.size == offers.size

  // The edition is full, or else has everything, and is never too long.
  claim result.sum(it => it.essential.picked.size + it.ordinary.picked.size)
    == min(length, offers.sum(it => it.essential.size + it.ordinary.size))

  // No essential post gives up its place to an ordinary one.
  claim result.sum(it => it.essential.picked.size)
    == min(length, offers.sum(it => it.essential.size))

  // Each post is either picked or left out, and a Shortlist always picks the best that it has.
  claim every i in 0..offers.size {
    is_permutation(result[i].essential.posts(), offers[i].essential.posts())
      and is_permutation(result[i].ordinary.posts(), offers[i].ordinary.posts())
      and result[i].essential.size == offers[i].essential.size
      and result[i].ordinary.size == offers[i].ordinary.size
  }

  // The places go by each topic's weight and debt, and the second division goes on from the first.
  claim if shares.divide(length, essential_bids(offers)) returns essential {
    places_left = length - essential.sum(award => award.places)
    if shares.divide(places_left, ordinary_bids(offers, essential)) returns ordinary {
      every i in 0..offers.size {
        result[i].essential.picked.size == essential[i].places
          and result[i].ordinary.picked.size == ordinary[i].places
          and result[i].owed == ordinary[i].owed
      }
    }
  }

  // No ordinary post is left out for one from a topic that had less right to the place.
  claim every i in 0..offers.size {
    every j in 0..offers.size {
      if result[i].ordinary.left_out.count > 0 and result[j].ordinary.picked.size > 0 {
        not result[i].owed.is_over(result[j].owed, by: 1)
          and (i >= j or result[j].owed.is_over(result[i].owed, by: -1))
      }
    }
  }

  // A topic with nothing on offer neither gains nor loses by it.
  claim every i in 0..offers.size {
    if offers[i].essential.size == 0 and offers[i].ordinary.size == 0 {
      result[i].owed == offers[i].owed
    }
  }

  first = shares.divide(length, offers.map(it => Bid {
    weight: it.weight,
    supply: it.essential.size,
    owed: it.owed,
  }))

  var bids = List<Bid>()
  for i, offer in offers {
    invariant bids == ordinary_bids(offers, first)[..i]
    invariant bids.sum(bid => bid.supply) == offers[..i].sum(it => it.ordinary.size)

    bids.push(Bid { weight: offer.weight, supply: offer.ordinary.size, owed: first[i].owed })
  }

  prove identical(bids[..], ordinary_bids(offers, first))
  second = shares.divide(length - first.sum(award => award.places), bids)

  var selections = List<Selection>()
  for i, offer in offers {
    invariant selections.size == i
    invariant selections.sum(it => it.essential.picked.size) == first[..i].sum(it => it.places)
    invariant selections.sum(it => it.essential.picked.size + it.ordinary.picked.size)
      == first[..i].sum(it => it.places) + second[..i].sum(it => it.places)

    selections.push(Selection {
      essential: offer.essential.cut_to(first[i].places),
      ordinary: offer.ordinary.cut_to(second[i].places),
      owed: second[i].owed,
    })
  }

  selections
}

spec fn essential_bids(offers: [Offer]) -> [Bid] {
  offers.map(it => Bid { weight: it.weight, supply: it.essential.size, owed: it.owed })
}

spec fn ordinary_bids(offers: [Offer], essential: [Award]) -> [Bid] {
  range_list(0, offers.size).map(i => Bid {
    weight: offers[i].weight,
    supply: offers[i].ordinary.size,
    owed: essential[i].owed,
  })
}
