// Each reader's digest, and how a cutoff may move it on.
part of state

pub data DigestIndexes { cutoff: store.Due }

pub DigestIndexes is store.Indexes<Text, Private<Digest>> {
  fn add_keys(edit self, _reader: Text, stored: Private<Digest>) {
    @cutoff.add(stored.read_for_index(@cutoff).next_cutoff)
  }
}

fn guard_digests(before: State, after: State, edit tx: Tx) {
  State { digests, editions, .. } = after
  viewer = access.writer_for(tx)
  issues_edition = changes_editions(before, after)

  own_digest = digests.all_changes(before.digests, (reader, _, digest) => {
    reader == tx.user_id and (digest is none or digest?.owner == reader)
  })

  kept_own_digest = tx.keeps_rule("a digest is changed only for its reader", own_digest)
  proved require kept_own_digest

  memory_stays = digests.all_changes(before.digests, (_, _, _) => {
    was = viewer.digest(before) else return true
    digest = viewer.digest(after) else return true
    issues_edition or (digest.seen_through == was.seen_through and digest.memory == was.memory)
  })

  kept_memory_stays =
    tx.keeps_rule("a digest keeps its debts and its place until its next edition", memory_stays)
  proved require kept_memory_stays

  cutoffs_have_editions = digests.all_changes(before.digests, (_, _, _) => {
    was = viewer.digest(before) else return true
    tx.now < was.next_cutoff or issues_edition or before.is_member_suspended(tx.user_id)
  })

  kept_cutoffs_have_editions = tx.keeps_rule(
    "only a suspended reader's cutoff passes without an edition",
    cutoffs_have_editions,
  )
  proved require kept_cutoffs_have_editions

  editions_have_cutoffs = editions.all_changes(before.editions, (_, _, _) => {
    was = viewer.digest(before) else return false
    if tx.now < was.next_cutoff { return false }
    digest = viewer.digest(after) else return true
    digest.next_cutoff > tx.now
  })

  kept_editions_have_cutoffs =
    tx.keeps_rule("an edition uses up a cutoff that has come", editions_have_cutoffs)
  proved require kept_editions_have_cutoffs
}
