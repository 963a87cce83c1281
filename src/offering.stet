// Which posts are on offer to a reader's next edition.
import ./digest
import ./selection
import ./state

pub fn offer_for(
  state: state.State,
  reader: Str,
  digest: digest.Digest,
  interest: digest.Interest,
) -> selection.Offer {
  claim are_unseen(state, reader, result.essential) and are_unseen(state, reader, result.ordinary)

  selection.Offer {
    weight: interest.weight,
    owed: digest.memory_of(interest.topic).owed,
    essential: candidates(state, reader, digest, interest.topic, is_essential: true),
    ordinary: candidates(state, reader, digest, interest.topic, is_essential: false),
  }
}

// Returns the topic's new posts and good leftovers of one kind, apart from any that the reader has
// had. A leftover is judged now and not when it was left out, since a post that came just before a
// cutoff hadn't had time to be discussed.
fn candidates(
  state: state.State,
  reader: Str,
  digest: digest.Digest,
  topic: Str,
  is_essential: Bool,
) -> List<selection.Candidate> {
  claim are_unseen(state, reader, result)

  memory = digest.memory_of(topic)
  start = if is_essential { memory.essential_after } else { memory.ordinary_after }
  queue = state.standings.all_by(it => it.queue).under((topic, is_essential))

  // Ids rise over time, so most posts come after this one, and need no lookup on disk.
  newest_delivered = state.newest_delivered(reader)

  var found = List<selection.Candidate>()
  for row in queue.after((topic, is_essential, start)) {
    (post_id, standing) = (row.key(), row.value())
    position = standing.position()
    if digest.is_leftover(position) and not is_good_leftover(standing) { continue }
    if post_id <= newest_delivered and state.deliveries.has((reader, post_id)) { continue }
    found.push(selection.Candidate { post_id, discussion: standing.discussion, position })
  }

  found
}

pub spec fn are_unseen(state: state.State, reader: Str, posts: [selection.Candidate]) -> Bool {
  every post in posts { state.deliveries.row((reader, post.post_id)) is none }
}

fn is_good_leftover(standing: state.Standing) -> Bool {
  standing.is_essential() or standing.discussion > 0
}
