// The editions that have been issued, and the posts that each reader has had in them.
part of state

fn guard_editions(before: State, after: State, edit tx: Tx) {
  State { standings, editions, .. } = after
  viewer = access.writer_for(tx)

  editions_stay = editions.all_old_rows(before.editions, _ => false)
  kept_editions_stay = tx.keeps_rule("an edition never changes once issued", editions_stay)
  proved require kept_editions_stay

  in_sequence = editions.all_changes(before.editions, ((reader, number), _, stored) => {
    reader == tx.user_id
      and stored?.owner == reader
      and (number == 1 or editions.has((reader, number - 1)))
  })

  kept_in_sequence =
    tx.keeps_rule("an edition is issued for its reader, with the next number", in_sequence)
  proved require kept_in_sequence

  within_length = editions.all_changes(before.editions, (key, _, _) => {
    viewer.edition(after, key.1) is some(edition)
      and viewer.digest(before) is some(digest)
      and edition.size() <= digest.subscription.length
  })

  kept_within_length =
    tx.keeps_rule("an edition is no longer than its reader asked for", within_length)
  proved require kept_within_length

  kept_none_while_suspended = tx.keeps_rule(
    "a suspended reader is issued no edition",
    not (before.is_member_suspended(tx.user_id) and changes_editions(before, after)),
  )
  proved require kept_none_while_suspended

  nothing_hidden = editions.all_changes(before.editions, ((_, number), _, _) => {
    viewer.edition(after, number) is some(edition) and edition.post_ids().all(post_id => {
      not (standings.get(post_id) is some(standing) and after.is_post_hidden(standing))
    })
  })

  tx.guard_rule("an edition shows no post that's hidden", nothing_hidden)
}

fn changes_editions(before: State, after: State) -> Bool {
  not after.editions.all_changes(before.editions, (_, _, _) => false)
}

fn guard_deliveries(before: State, after: State, edit tx: Tx) {
  State { editions, deliveries, .. } = after
  viewer = access.writer_for(tx)

  deliveries_stay = deliveries.all_old_rows(before.deliveries, _ => false)
  kept_deliveries_stay = tx.keeps_rule("a delivery is never forgotten", deliveries_stay)
  proved require kept_deliveries_stay

  no_repeats = editions.all_changes(before.editions, ((reader, number), _, _) => {
    viewer.edition(after, number) is some(edition) and edition.post_ids().all(post_id => {
      not before.deliveries.has((reader, post_id)) and deliveries.get((reader, post_id)) == number
    })
  })

  kept_no_repeats =
    tx.keeps_rule("an edition delivers only posts that its reader hasn't had", no_repeats)
  proved require kept_no_repeats
}

// Returns the edition's number.
pub fn State.add_edition(edit self, reader: Str, take edition: Edition) -> Int {
  claim result == 1 or @editions.row((reader, result - 1)) is not none

  last = @editions.all().under(reader).reversed().limit(1).keys().first()
  number = if last is some((_, last_number)) { last_number + 1 } else { 1 }
  @record_deliveries(reader, edition.post_ids(), number)
  @editions.insert((reader, number), Private(reader, edition))
  number
}

fn State.record_deliveries(edit self, reader: Str, post_ids: [Text], number: Int) {
  claim every post_id in post_ids {
    (old @deliveries).row((reader, post_id)) is none
      and @deliveries.row((reader, post_id)) == number
  }

  claim every key: (Text, Text) {
    if (old @deliveries).row(key) is some(was) { @deliveries.row(key) == was }
  }

  for post_id in post_ids { @deliveries.insert((reader, post_id), number) }
}

// Returns the highest id of a post that the reader has had, or "" if they've had none.
pub fn State.newest_delivered(self, reader: Str) -> Text {
  claim every post_id: Text {
    if post_id > result { @deliveries.row((reader, post_id)) is none }
  }

  last = @deliveries.all().under(reader).reversed().limit(1).keys().first()
  if last is some((_, post_id)) { post_id } else { "" }
}
