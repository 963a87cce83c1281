// What an edition has to show, and what it has to hand on to the next. Only claims use these, and
// they're kept apart from the code so that one slip can't change both.
part of issuing

// Whether the next edition was saved under this number, and the digest goes on from just there.
spec fn has_issued(before: State, after: State, tx: Tx, due: Digest, number: Int) -> Bool {
  viewer = access.writer_for(tx)
  stored = after.editions.row((tx.user_id, number)) else return false
  edition = viewer.open(stored) else return false
  moved_on = viewer.digest(after) else return false
  before.editions.row((tx.user_id, number)) is none
    and is_next_edition(edition, moved_on.memory, before, tx.user_id, due)
    and edition.cutoff == due.next_cutoff
    and edition.issued_at == tx.now
    and edition.length == due.subscription.length
    and moved_on.subscription == due.subscription
    and moved_on.seen_through == before.latest
    and moved_on.next_cutoff > tx.now
}

pub spec fn is_reader_suspended(state: State, reader: Str) -> Bool {
  state.suspensions.row(reader) is not none
}

// Whether nothing was issued, and the digest is as it was but for a cutoff that's still to come.
spec fn has_skipped(before: State, after: State, tx: Tx, due: Digest) -> Bool {
  moved_on = access.writer_for(tx).digest(after) else return false
  identical(after.editions, before.editions)
    and identical(after.deliveries, before.deliveries)
    and identical(moved_on, Digest { ..due, next_cutoff: moved_on.next_cutoff })
    and moved_on.next_cutoff > tx.now
}

// Whether a change has edited nothing but its reader's digest, and added their edition if one's
// due. The proofs of `State.rules` go by this, since a cutoff is too long for them to look inside.
pub spec fn edits_only_own_rows(before: State, after: State, tx: Tx) -> Bool {
  digest = access.writer_for(tx).digest(before)
  after.digests.differs_only_at(before.digests, tx.user_id)
    and every key: (Text, Text) {
      if before.deliveries.row(key) is some(was) { after.deliveries.row(key) == was }
    }
    and if digest is some(due)
        and tx.now >= due.next_cutoff
        and not is_reader_suspended(before, tx.user_id) {
          any number: Int {
            has_added_edition(before, after, tx, due.subscription.length, number)
          }
        } else {
          identical(after.editions, before.editions)
        }
}

// Whether the only new edition is the reader's next, and delivers posts that they haven't had.
spec fn has_added_edition(before: State, after: State, tx: Tx, length: Int, number: Int) -> Bool {
  // A proof's numbers have no limit, but `number` and `number - 1` go into keys, and so have to fit
  // in an Int. No real edition fails this test.
  if not (Int.min_value() < number <= Int.max_value()) { return false }
  reader = tx.user_id
  stored = after.editions.row((reader, number)) else return false
  edition = access.writer_for(tx).open(stored) else return false
  after.editions.differs_only_at(before.editions, (reader, number))
    and before.editions.row((reader, number)) is none
    and (number == 1 or after.editions.row((reader, number - 1)) is not none)
    and stored.owner == reader
    and edition.size() <= length
    and every post_id in edition.post_ids() {
      before.deliveries.row((reader, post_id)) is none
        and after.deliveries.row((reader, post_id)) == number
    }
}

// Whether the edition shows, and the memory hands on, what `select` makes of the reader's offers.
spec fn is_next_edition(
  edition: Edition,
  memory: Map<Text, TopicMemory>,
  state: State,
  reader: Str,
  digest: Digest,
) -> Bool {
  opaque
  interests = digest.subscription.topics
  length = digest.subscription.length
  if edition.sections.size != interests.size or memory.size != interests.size { return false }
  any offers: List<Offer> {
    offers.size == interests.size
      and selection.select(length, offers) returns _
      and every i, chosen in selection.select(length, offers) {
        offering.is_offer_for(offers[i], state, reader, digest, interests[i])
          and is_section_for(edition.sections[i], state, digest, interests[i], chosen)
          and memory.get(interests[i].topic) is some(kept)
          and is_memory_after(kept, state, reader, digest, interests[i].topic, chosen)
      }
  }
}

// Whether each essential post is in the section, or the next edition will look back far enough.
spec fn drops_none(
  section: Section,
  kept: TopicMemory,
  state: State,
  reader: Str,
  digest: Digest,
) -> Bool {
  opaque
  every post in offering.on_offer(state, reader, digest, section.topic, is_essential: true) {
    post.position > kept.essential_after
      or any item in section.items { item.post_id == post.post_id }
  }
}

// The next edition looks back just as far as the first essential post that's left out or hidden.
spec fn is_memory_after(
  memory: TopicMemory,
  state: State,
  reader: Str,
  digest: Digest,
  topic: Str,
  chosen: Selection,
) -> Bool {
  opaque
  (waiting, start) = (chosen.essential.left_out.posts, memory.essential_after)
  memory.owed == chosen.owed
    and memory.ordinary_after == digest.seen_through
    and start <= state.latest
    and every post in waiting { post.position > start }
    and every id: Text {
      if offering.withheld_at(state, reader, digest, topic, id) is some(position) {
        position > start
      }
    }
    and (start == state.latest
      or any post in waiting { post.position == start + 1 }
      or any id: Text {
        offering.withheld_at(state, reader, digest, topic, id) == start + 1
      })
}

spec fn is_section_for(
  section: Section,
  state: State,
  digest: Digest,
  interest: Interest,
  chosen: Selection,
) -> Bool {
  opaque
  picked = chosen.essential.picked + chosen.ordinary.picked
  section.topic == interest.topic
    and section.weight == interest.weight
    and section.left_out == chosen.essential.left_out.count + chosen.ordinary.left_out.count
    and chosen.owed.rounds_to(section.owed)
    and section.items.size == picked.size
    and every i in 0..picked.size {
      is_item_for(section.items[i], state, digest, picked[i], i < chosen.essential.picked.size)
    }
}

spec fn is_item_for(
  item: Item,
  state: State,
  digest: Digest,
  candidate: Candidate,
  is_essential: Bool,
) -> Bool {
  post = state.posts.row(candidate.post_id) else return false
  item.post_id == candidate.post_id
    and item.title == post.title
    and item.writer == post.byline.name
    and item.discussion == candidate.discussion
    and item.is_essential == is_essential
    and item.is_carried == (candidate.position <= digest.seen_through)
    and has_excerpts_of(item, state, candidate.post_id)
}

// Whether the item has its post's excerpt, and quotes nothing but a comment on it that may be
// shown.
spec fn has_excerpts_of(item: Item, state: State, post_id: Text) -> Bool {
  opaque
  post = state.posts.row(post_id) else return false
  opening = item.excerpt else return false
  if not excerpt.is_excerpt_of(opening, post.body) { return false }
  quote = item.latest_comment else return true
  any id: Text {
    state.comments.row((post_id, id)) is some(comment)
      and state.is_quotable(post, post_id, id)
      and quote.writer == comment.byline.name
      and excerpt.is_excerpt_of(quote.excerpt, comment.text)
  }
}

proof fn none_is_dropped(
  section: Section,
  kept: TopicMemory,
  state: State,
  reader: Str,
  digest: Digest,
  interest: Interest,
  chosen: Selection,
) {
  require is_permutation(
    chosen.essential.posts(),
    offering.on_offer(state, reader, digest, interest.topic, is_essential: true),
  )
  require is_section_for(section, state, digest, interest, chosen)
  require is_memory_after(kept, state, reader, digest, interest.topic, chosen)
  claim drops_none(section, kept, state, reader, digest)
}
