// What happens at a reader's cutoff.
part issuing_spec

import server/private_rows { Private }
import server/saved_state { Tx }
import ./access
import ./digest { Digest, Interest, TopicMemory }
import ./edition { Edition, Item, Quote, Section }
import ./excerpt
import ./selection { Offer, Selection }
import ./shortlist { Candidate }
import ./state { Position, Standing, State }
import ./offering

// Issues the next edition of whoever the change is for, if their cutoff has come. If several have,
// as after an outage, one edition covers them all. A suspended reader's cutoff just moves on.
pub fn issue_if_due(edit state: State, tx: Tx) {
  claim if access.writer_for(tx).digest(old state) is some(due) and tx.now >= due.next_cutoff {
    if is_reader_suspended(old state, tx.user_id) {
      has_skipped(old state, state, tx, due)
    } else {
      any number: Int { has_issued(old state, state, tx, due, number) }
    }
  } else {
    identical(state, old state)
  }

  claim edits_only_own_rows(old state, state, tx)

  digest = access.writer_for(tx).digest(state) else return
  if tx.now < digest.next_cutoff { return }
  if state.is_member_suspended(tx.user_id) {
    skip(edit state, tx, digest)
  } else {
    issue(edit state, tx, digest)
  }
}

fn skip(edit state: State, tx: Tx, take digest: Digest) {
  claim has_skipped(old state, state, tx, old digest)
  claim state.digests.differs_only_at((old state).digests, tx.user_id)

  next_cutoff = digest.subscription.schedule.next_cutoff(tx.now)
  state.digests.put(tx.user_id, Private(tx.user_id, Digest { ..digest, next_cutoff }))
}

fn issue(edit state: State, tx: Tx, take digest: Digest) {
  proved require identical(access.writer_for(tx).digest(state), some(digest))
  proved require tx.now >= digest.next_cutoff and not is_reader_suspended(state, tx.user_id)
  claim any number: Int { has_issued(old state, state, tx, old digest, number) }
  claim edits_only_own_rows(old state, state, tx)

  spec viewer = access.writer_for(tx)
  spec due = digest
  (edition, memory) = compose(state, tx.user_id, digest, tx.now)
  spec issued = edition
  number = state.add_edition(tx.user_id, edition)
  next_cutoff = digest.subscription.schedule.next_cutoff(tx.now)
  moved_on = Digest { ..digest, next_cutoff, seen_through: state.latest, memory }
  spec next = moved_on
  state.digests.put(tx.user_id, Private(tx.user_id, moved_on))

  // What was saved reads back as what `compose` returned.
  prove (old state).editions.row((tx.user_id, number)) is none
  prove state.editions.row((tx.user_id, number)) is some(stored)
    and identical(viewer.open(stored), some(issued))
  prove identical(viewer.digest(state), some(next))
  prove has_added_edition(old state, state, tx, due.subscription.length, number)
}

// Returns the edition, and what to remember about each of its topics.
fn compose(
  state: State,
  reader: Str,
  digest: Digest,
  now: Moment,
) -> (Edition, Map<Text, TopicMemory>) {
  claim is_next_edition(result.0, result.1, state, reader, digest)
  claim result.0.cutoff == digest.next_cutoff and result.0.issued_at == now
  claim result.0.length == digest.subscription.length

  // Each post on offer is either shown or counted as left out.
  claim every section in result.0.sections {
    section.items.size + section.left_out
      == offering.on_offer(state, reader, digest, section.topic, is_essential: true).size
        + offering.on_offer(state, reader, digest, section.topic, is_essential: false).size
  }

  // No essential post is dropped.
  claim every section in result.0.sections {
    result.1.get(section.topic) is some(kept) and drops_none(section, kept, state, reader, digest)
  }

  claim result.0.sections.sum(section => section.items.size) <= digest.subscription.length

  // No place is empty while a post is left out.
  claim result.0.sections.sum(section => section.items.size) == digest.subscription.length
    or result.0.sections.sum(section => section.left_out) == 0

  // So `add_edition` never finds that a post was delivered by an earlier edition.
  claim every section in result.0.sections {
    every item in section.items { state.deliveries.row((reader, item.post_id)) is none }
  }

  interests = digest.subscription.topics
  length = digest.subscription.length
  offers = interests.map(interest => offering.offer_for(state, reader, digest, interest))

  var sections = List<Section>(), memory = Map<Text, TopicMemory>()
  selections = selection.select(length, offers)
  prove interests.all_distinct(it => it.topic)
  prove every j in 0..interests.size {
    offering.is_offer_for(offers[j], state, reader, digest, interests[j])
  }

  for i, chosen in selections {
    invariant sections.size == i and memory.size == i
    invariant every j in 0..i {
      is_section_for(sections[j], state, digest, interests[j], selections[j])
    }

    invariant every j in 0..i {
      memory.get(interests[j].topic) is some(kept)
        and is_memory_after(kept, state, reader, digest, interests[j].topic, selections[j])
    }

    invariant every j in i..interests.size { not memory.has(interests[j].topic) }
    invariant sections.sum(it => it.items.size)
      == selections[..i].sum(it => it.essential.picked.size + it.ordinary.picked.size)
    invariant sections.sum(it => it.items.size) + sections.sum(it => it.left_out)
      == offers[..i].sum(it => it.essential.size + it.ordinary.size)

    // A selection only reorders its offer, which has nothing that the reader has had.
    prove offering.are_unseen(state, reader, offers[i].essential.posts())
      and offering.are_unseen(state, reader, offers[i].ordinary.posts())
    prove is_permutation(chosen.essential.posts(), offers[i].essential.posts())
    prove is_permutation(chosen.ordinary.posts(), offers[i].ordinary.posts())
    prove offering.are_unseen(state, reader, chosen.essential.posts())
    prove offering.are_unseen(state, reader, chosen.ordinary.posts())

    // Each post of the offer is either picked or counted.
    prove chosen.essential.picked.size + chosen.essential.left_out.count == offers[i].essential.size
    prove chosen.ordinary.picked.size + chosen.ordinary.left_out.count == offers[i].ordinary.size

    sections.push(section_for(state, digest, interests[i], chosen))
    memory[interests[i].topic] = memory_after(state, reader, digest, interests[i].topic, chosen)
  }

  // A post on offer was either picked, and so is shown, or left out, and so is remembered.
  prove every i, it in interests {
    sections[i].topic == it.topic
      and drops_none(sections[i], memory[it.topic], state, reader, digest)
  } by {
    none_is_dropped(sections[i], memory[it.topic], state, reader, digest, it, selections[i])
  }

  (Edition { cutoff: digest.next_cutoff, issued_at: now, length, sections }, memory)
}

// An essential post is carried until it has a place, even while it's hidden, and an ordinary one is
// carried once.
fn memory_after(
  state: State,
  reader: Str,
  digest: Digest,
  topic: Str,
  chosen: Selection,
) -> TopicMemory {
  claim is_memory_after(result, state, reader, digest, topic, chosen)

  settled = offering.essentials_settled_through(state, reader, digest, topic)
  oldest_waiting = chosen.essential.left_out.earliest
  TopicMemory {
    owed: chosen.owed,
    essential_after: if oldest_waiting is some(position) {
      min(position - 1, settled)
    } else {
      settled
    },
    ordinary_after: digest.seen_through,
  }
}

fn section_for(state: State, digest: Digest, interest: Interest, chosen: Selection) -> Section {
  claim is_section_for(result, state, digest, interest, chosen)
  claim result.items.size == chosen.essential.picked.size + chosen.ordinary.picked.size
  claim result.left_out == chosen.essential.left_out.count + chosen.ordinary.left_out.count
  claim every item in result.items {
    any post in chosen.essential.picked + chosen.ordinary.picked { post.post_id == item.post_id }
  }

  Section {
    topic: interest.topic,
    weight: interest.weight,
    items: chosen.essential.picked.map(it => item_for(state, digest, it, is_essential: true))
      + chosen.ordinary.picked.map(it => item_for(state, digest, it, is_essential: false)),
    left_out: chosen.essential.left_out.count + chosen.ordinary.left_out.count,
    owed: chosen.owed.rounded(),
  }
}

fn item_for(state: State, digest: Digest, candidate: Candidate, is_essential: Bool) -> Item {
  claim is_item_for(result, state, digest, candidate, is_essential)

  post = state.posts.get(candidate.post_id) else panic("a post with a standing exists")
  Item {
    post_id: candidate.post_id,
    title: post.title,
    writer: post.byline.name,
    discussion: candidate.discussion,
    is_essential,
    is_carried: digest.is_leftover(candidate.position),
    excerpt: excerpt.of(post.body),
    latest_comment: state.latest_comment(candidate.post_id, post)
      .map(comment => Quote { writer: comment.byline.name, excerpt: excerpt.of(comment.text) }),
  }
}
