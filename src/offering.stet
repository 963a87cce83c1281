// Which posts are on offer to a reader's next edition.
import ./digest { Digest, Interest }
import ./selection { Offer }
import ./shortlist { Candidate, Shortlist }
import ./state { Position, Standing, State }

pub fn offer_for(state: State, reader: Str, digest: Digest, interest: Interest) -> Offer {
  claim is_offer_for(result, state, reader, digest, interest)
  claim are_unseen(state, reader, result.essential.posts())
    and are_unseen(state, reader, result.ordinary.posts())

  Offer {
    weight: interest.weight,
    owed: digest.memory_of(interest.topic).owed,
    essential: candidates(state, reader, digest, interest.topic, is_essential: true),
    ordinary: candidates(state, reader, digest, interest.topic, is_essential: false),
  }
}

// Whether it has the reader's weight, the debt from their last edition and just the posts on offer.
pub spec fn is_offer_for(
  offer: Offer,
  state: State,
  reader: Str,
  digest: Digest,
  interest: Interest,
) -> Bool {
  topic = interest.topic
  has_debt = match digest.memory.get(topic) {
    some(memory) => offer.owed == memory.owed
    none => offer.owed.parts() == 0
  }

  has_debt
    and offer.weight == interest.weight
    and is_permutation(
      offer.essential.posts(),
      on_offer(state, reader, digest, topic, is_essential: true),
    )
    and is_permutation(
      offer.ordinary.posts(),
      on_offer(state, reader, digest, topic, is_essential: false),
    )
}

// Returns the topic's new posts and good leftovers of one kind, apart from any that the reader has
// had. A leftover is judged now and not when it was left out, since a post that came just before a
// cutoff hadn't had time to be discussed.
fn candidates(
  state: State,
  reader: Str,
  digest: Digest,
  topic: Str,
  is_essential: Bool,
) -> Shortlist {
  claim is_permutation(result.posts(), on_offer(state, reader, digest, topic, is_essential))
  claim are_unseen(state, reader, result.posts())

  // One topic may have to fill the whole edition.
  claim result.places == digest.subscription.length

  memory = digest.memory_of(topic)
  start = if is_essential { memory.essential_after } else { memory.ordinary_after }
  queue = state.queue_after(topic, is_essential, start)

  // Ids rise over time, so most posts come after this one, and need no lookup on disk.
  newest_delivered = state.newest_delivered(reader)

  var best = Shortlist(digest.subscription.length), last_position = start
  spec var found = List<Candidate>()
  for row in queue {
    invariant best.places == digest.subscription.length
    invariant is_permutation(best.posts(), found) and found.all_distinct(it => it.position)
    invariant every post in found { post.position <= last_position }
    invariant every post in found {
      is_on_offer(state, reader, digest, topic, is_essential, post)
    }

    // Each post on offer has been found, or is still to come.
    invariant every post: Candidate {
      if is_on_offer(state, reader, digest, topic, is_essential, post) {
        found.has(post) or _rest.rows_left().has(post.post_id)
      }
    }

    (post_id, standing) = (row.key(), row.value())
    position = standing.position()
    prove state.standings.row(post_id) == standing
    prove position > start
    prove standing.topic == topic and standing.is_essential() == is_essential
    if state.is_post_hidden(standing) { continue }
    discussion = state.discussion(standing)
    if digest.is_leftover(position) and not is_good_leftover(standing, discussion) { continue }
    if post_id <= newest_delivered and state.deliveries.has((reader, post_id)) { continue }

    // The store's claims don't say that a walk gives each row only once.
    if position <= last_position { panic("positions rise along a queue") }
    last_position = position

    post = Candidate { post_id, discussion, position }
    spec found = found + [post]
    best.add(post)
  }

  proof same_posts(found, on_offer(state, reader, digest, topic, is_essential))
  best
}

// Returns the position up to which this edition can settle the topic's essential posts. That's the
// latest, unless the reader is waiting for any that are hidden, and then it's just before the
// first.
pub fn essentials_settled_through(
  state: State,
  reader: Str,
  digest: Digest,
  topic: Str,
) -> Position {
  claim result <= state.latest
  claim every id: Text {
    if withheld_at(state, reader, digest, topic, id) is some(position) { position > result }
  }

  claim result == state.latest
    or any id: Text { withheld_at(state, reader, digest, topic, id) == result + 1 }

  start = digest.memory_of(topic).essential_after
  var settled = state.latest
  for row in state.queue_after(topic, is_essential: true, start: start) {
    invariant settled <= state.latest
    invariant settled == state.latest
      or any id: Text { withheld_at(state, reader, digest, topic, id) == settled + 1 }
    invariant every id: Text {
      if withheld_at(state, reader, digest, topic, id) is some(position) {
        position > settled or _rest.rows_left().has(id)
      }
    }

    standing = row.value()
    prove state.standings.row(row.key()) == standing
    prove standing.position() > start
    prove standing.topic == topic and standing.is_essential()
    if state.is_post_hidden(standing) and not state.deliveries.has((reader, row.key())) {
      prove withheld_at(state, reader, digest, topic, row.key()) == standing.position()
      settled = min(settled, standing.position() - 1)
    }
  }

  settled
}

fn is_good_leftover(standing: Standing, discussion: Size) -> Bool {
  standing.is_essential() or discussion > 0
}

pub spec fn are_unseen(state: State, reader: Str, posts: [Candidate]) -> Bool {
  every post in posts { state.deliveries.row((reader, post.post_id)) is none }
}

// What `candidates` has to find. This looks at every post that there is, and uses no index.
pub spec fn on_offer(
  state: State,
  reader: Str,
  digest: Digest,
  topic: Str,
  is_essential: Bool,
) -> [Candidate] {
  opaque

  claim result.all_distinct(it => it.post_id)
  claim every post in result {
    is_on_offer(state, reader, digest, topic, is_essential, post)
  }

  claim every post: Candidate {
    if is_on_offer(state, reader, digest, topic, is_essential, post) { result.has(post) }
  }

  all_posts(state).filter(post => is_on_offer(state, reader, digest, topic, is_essential, post))
}

spec fn all_posts(state: State) -> [Candidate] {
  claim result.all_distinct(it => it.post_id)
  claim every post_id: Text {
    if state.standings.row(post_id) is some(standing) {
      result.has(candidate(state, post_id, standing))
    }
  }

  state.standings.contents().entry_list().map(entry => candidate(state, entry.key, entry.value))
}

spec fn candidate(state: State, post_id: Text, standing: Standing) -> Candidate {
  Candidate {
    post_id,
    discussion: state.discussion_of(standing),
    position: standing.flagged else standing.posted,
  }
}

// A post is on offer if it isn't hidden, the reader hasn't had it, and it's past where the last
// edition said to look. An ordinary one also has to be new, or else discussed.
pub spec fn is_on_offer(
  state: State,
  reader: Str,
  digest: Digest,
  topic: Str,
  is_essential: Bool,
  post: Candidate,
) -> Bool {
  standing = state.standings.row(post.post_id) else return false
  if standing.topic != topic or post != candidate(state, post.post_id, standing) { return false }
  if state.deliveries.row((reader, post.post_id)) is not none { return false }
  if state.hides(standing) { return false }

  memory = digest.memory.get(topic)
  if standing.flagged is not none {
    return is_essential and post.position > (memory?.essential_after else digest.seen_through)
  }

  not is_essential
    and post.position > (memory?.ordinary_after else digest.seen_through)
    and (post.position > digest.seen_through or post.discussion > 0)
}

// The position of an essential post that would be on offer if it weren't hidden, or none for any
// other post.
pub spec fn withheld_at(
  state: State,
  reader: Str,
  digest: Digest,
  topic: Str,
  post_id: Text,
) -> Int? {
  standing = state.standings.row(post_id) else return none
  position = standing.flagged else return none
  is_awaited = standing.topic == topic
    and state.deliveries.row((reader, post_id)) is none
    and position > (digest.memory.get(topic)?.essential_after else digest.seen_through)
  if is_awaited and state.hides(standing) { position } else { none }
}

// Two lists that have the same posts, each only once, differ only in their order.
proof fn same_posts(a: [Candidate], b: [Candidate]) {
  require a.all_distinct(it => it.position), b.all_distinct(it => it.post_id)
  require every post in a { b.has(post) }, every post in b { a.has(post) }
  claim is_permutation(a, b)
}
