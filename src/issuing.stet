// What happens at a reader's cutoff.
import server/private_rows { Private }
import server/saved_state { Tx }
import ./access
import ./digest { Digest, Interest, TopicMemory }
import ./edition { Edition, Item, Section }
import ./selection { Candidate, Offer, Selection }
import ./state { Position, State }

// Issues the next edition of whoever the change is for, if their cutoff has come. If several have,
// as after an outage, one edition covers them all.
pub fn issue_if_due(edit state: State, tx: Tx) {
  viewer = access.writer_for(tx)
  digest = viewer.digest(state) else return
  if tx.now < digest.next_cutoff { return }

  (edition, memory) = compose(state, tx.user_id, digest, tx.now)
  state.add_edition(tx.user_id, edition)
  next_cutoff = digest.subscription.schedule.next_cutoff(tx.now)
  moved_on = Digest { ..digest, next_cutoff, seen_through: state.latest, memory }
  state.digests.put(tx.user_id, Private(tx.user_id, moved_on))
}

// Returns the edition, and what to remember about each of its topics.
fn compose(
  state: State,
  reader: Str,
  digest: Digest,
  now: Moment,
) -> (Edition, Map<Text, TopicMemory>) {
  interests = digest.subscription.topics
  length = digest.subscription.length
  offers = interests.map(interest => offer_for(state, reader, digest, interest))

  var sections = List<Section>(), memory = Map<Text, TopicMemory>()
  for i, chosen in selection.select(length, offers) {
    sections.push(section_for(state, interests[i], chosen))
    memory[interests[i].topic] = TopicMemory { owed: chosen.owed }
  }

  (Edition { cutoff: digest.next_cutoff, issued_at: now, length, sections }, memory)
}

fn offer_for(state: State, reader: Str, digest: Digest, interest: Interest) -> Offer {
  topic = interest.topic
  Offer {
    weight: interest.weight,
    owed: digest.memory_of(topic).owed,
    essential: unseen(state, reader, topic, is_essential: true, after: digest.seen_through),
    ordinary: unseen(state, reader, topic, is_essential: false, after: digest.seen_through),
  }
}

// Returns the topic's posts of one kind that come after a position, and that the reader hasn't had.
fn unseen(
  state: State,
  reader: Str,
  topic: Str,
  is_essential: Bool,
  after: Position,
) -> List<Candidate> {
  var candidates = List<Candidate>()
  queue = (topic, is_essential)
  for row in state.standings
      .all_by(it => it.queue)
      .under(queue)
      .after((topic, is_essential, after)) {
    post_id = row.key()
    if state.deliveries.has((reader, post_id)) { continue }
    standing = row.value()
    candidates.push(Candidate {
      post_id,
      discussion: standing.discussion,
      position: standing.position(),
    })
  }

  candidates
}

fn section_for(state: State, interest: Interest, chosen: Selection) -> Section {
  Section {
    topic: interest.topic,
    weight: interest.weight,
    items: chosen.essential.picked.map(it => item_for(state, it, is_essential: true))
      + chosen.ordinary.picked.map(it => item_for(state, it, is_essential: false)),
    left_out: chosen.essential.left_out.size + chosen.ordinary.left_out.size,
    owed: chosen.owed,
  }
}

fn item_for(state: State, candidate: Candidate, is_essential: Bool) -> Item {
  post = state.posts.get(candidate.post_id) else panic("a post with a standing exists")
  Item {
    post_id: candidate.post_id,
    title: post.title,
    writer: post.byline.name,
    discussion: candidate.discussion,
    is_essential,
  }
}
