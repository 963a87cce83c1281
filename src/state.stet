// The stored data, and the rules that every change to it has to obey.
part state/topics, state/writers, state/posts, state/queues
part state/comments, state/commenters, state/latest_comment

import error
import time
import server/members { Members }
import server/private_rows { Private }
import server/saved_state { Tx }
import server/store
import ./access
import ./digest { Digest }
import ./edition { Edition }

// A hidden comment's row is its writer's id. `commenter` is by post and member.
pub data HiddenCommentIndexes { commenter: store.Index<(Text, Text)> }

pub HiddenCommentIndexes is store.Indexes<(Text, Text), Text> {
  fn add_keys(edit self, key: (Text, Text), member_id: Text) { @commenter.add((key.0, member_id)) }
}

pub type Reason = Text
  where not it.is_blank() and it.char_count() <= 200, "must be 1 to 200 characters, and not blank"

pub type Target = post(id: Text) | comment(post_id: Text, id: Text) | member(id: Text)

// What an editor did. With a reason it hides or suspends its target, and without one it undoes
// that.
pub data Decision { byline: Byline, target: Target, reason: Reason? }

pub data DigestIndexes { cutoff: store.Due }

pub DigestIndexes is store.Indexes<Text, Private<Digest>> {
  fn add_keys(edit self, _reader: Text, stored: Private<Digest>) {
    @cutoff.add(stored.read_for_index(@cutoff).next_cutoff)
  }
}

// The tables that hold long texts, or that grow for every reader, are on disk.
pub type State {
  pub topics: store.Table<Text, Topic> = store.Table(),  // by name
  pub posts: store.Table<Text, Post, store.OnDisk, PostIndexes> = store.Table(),
  // by post
  pub standings: store.Table<Text, Standing, store.InMemory, StandingIndexes> = store.Table(),
  // by post and id
  pub comments: store.Table<(Text, Text), Comment, store.OnDisk, CommentIndexes> = store.Table(),
  // The comments that have been hidden singly, by post and id.
  pub hidden_comments: store.Table<(Text, Text), Text, store.OnDisk, HiddenCommentIndexes> =
    store.Table(),
  // Who has a comment on another's post that hasn't been hidden singly, by the post's `posted` and
  // their number. Cutoffs read many of these, so they're small enough to keep in memory.
  pub readonly commenters: store.Table<(Int, WriterNumber), Bool> = store.Table(),
  // The id of each member who has posted or commented.
  pub writers: store.Table<WriterNumber, Text, store.InMemory, WriterIndexes> = store.Table(),
  // by reader
  pub digests: store.Table<Text, Private<Digest>, store.InMemory, DigestIndexes> = store.Table(),
  // by reader and number
  pub editions: store.Table<(Text, Int), Private<Edition>, store.OnDisk> = store.Table(),
  // The number of the edition in which a reader had a post, by reader and post.
  pub deliveries: store.Table<(Text, Text), Int, store.OnDisk> = store.Table(),
  pub suspensions: store.Table<Text, Reason> = store.Table(),                // by member
  pub decisions: store.Table<Text, Decision, store.OnDisk> = store.Table(),  // oldest first
  pub readonly latest: Position = 0,
}

pub State is store.Tables

pub fn State.new() -> State { State {} }

pub const database = saved_state.Database<State>.new()

// Returns the State, and accounts that have every member whom it names. Others may save changes in
// between, but no account is removed, so it's enough that the accounts are the newer of the two.
pub fn state_and_accounts() -> (Frozen<State>, Frozen<Members>) {
  claim before saved_state.Database.state(_) { saved_state.Database.members never called }

  current = database.state()
  (current, database.members())
}

pub State is saved_state.Stored {
  keeps_members = true

  fn rules(before: State, after: State, edit tx: Tx) {
    // A new table won't compile until it's listed here.
    State {
      topics: _,
      posts: _,
      standings: _,
      comments: _,
      hidden_comments: _,
      commenters: _,
      writers: _,
      digests,
      editions,
      deliveries,
      suspensions: _,
      decisions: _,
      latest: _,
    } = after

    guard_topics(before, after, edit tx)
    guard_writers(before, after, edit tx)
    guard_posts(before, after, edit tx)
    guard_queues(before, after, edit tx)
    guard_comments(before, after, edit tx)
    guard_commenters(before, after, edit tx)

    own_digest = digests.all_changes(before.digests, (reader, _, digest) => {
      reader == tx.user_id and (digest is none or digest?.owner == reader)
    })

    kept_own_digest = tx.keeps_rule("a digest is changed only for its reader", own_digest)
    proved require kept_own_digest

    editions_stay = editions.all_old_rows(before.editions, _ => false)
    kept_editions_stay = tx.keeps_rule("an edition never changes once issued", editions_stay)
    proved require kept_editions_stay

    in_sequence = editions.all_changes(before.editions, ((reader, number), _, stored) => {
      reader == tx.user_id
        and stored?.owner == reader
        and (number == 1 or editions.has((reader, number - 1)))
    })

    kept_in_sequence =
      tx.keeps_rule("an edition is issued for its reader, with the next number", in_sequence)
    proved require kept_in_sequence

    viewer = access.writer_for(tx)
    within_length = editions.all_changes(before.editions, (key, _, _) => {
      viewer.edition(after, key.1) is some(edition)
        and viewer.digest(before) is some(digest)
        and edition.size() <= digest.subscription.length
    })

    kept_within_length =
      tx.keeps_rule("an edition is no longer than its reader asked for", within_length)
    proved require kept_within_length

    issues_edition = not editions.all_changes(before.editions, (_, _, _) => false)
    is_suspended = before.suspensions.has(tx.user_id)
    kept_none_while_suspended = tx.keeps_rule(
      "a suspended reader is issued no edition",
      not (is_suspended and issues_edition),
    )
    proved require kept_none_while_suspended

    memory_stays = digests.all_changes(before.digests, (_, _, _) => {
      was = viewer.digest(before) else return true
      digest = viewer.digest(after) else return true
      issues_edition or (digest.seen_through == was.seen_through and digest.memory == was.memory)
    })

    kept_memory_stays =
      tx.keeps_rule("a digest keeps its debts and its place until its next edition", memory_stays)
    proved require kept_memory_stays

    cutoffs_have_editions = digests.all_changes(before.digests, (_, _, _) => {
      was = viewer.digest(before) else return true
      tx.now < was.next_cutoff or issues_edition or is_suspended
    })

    kept_cutoffs_have_editions = tx.keeps_rule(
      "only a suspended reader's cutoff passes without an edition",
      cutoffs_have_editions,
    )
    proved require kept_cutoffs_have_editions

    editions_have_cutoffs = editions.all_changes(before.editions, (_, _, _) => {
      was = viewer.digest(before) else return false
      if tx.now < was.next_cutoff { return false }
      digest = viewer.digest(after) else return true
      digest.next_cutoff > tx.now
    })

    kept_editions_have_cutoffs =
      tx.keeps_rule("an edition uses up a cutoff that has come", editions_have_cutoffs)
    proved require kept_editions_have_cutoffs

    deliveries_stay = deliveries.all_old_rows(before.deliveries, _ => false)
    kept_deliveries_stay = tx.keeps_rule("a delivery is never forgotten", deliveries_stay)
    proved require kept_deliveries_stay

    no_repeats = editions.all_changes(before.editions, ((reader, number), _, _) => {
      viewer.edition(after, number) is some(edition) and edition.post_ids().all(post_id => {
        not before.deliveries.has((reader, post_id)) and deliveries.get((reader, post_id)) == number
      })
    })

    kept_no_repeats =
      tx.keeps_rule("an edition delivers only posts that its reader hasn't had", no_repeats)
    proved require kept_no_repeats

    guard_moderation(before, after, edit tx)
  }
}

// The rules about what's hidden, and about the rows that a suspension goes by.
fn guard_moderation(before: State, after: State, edit tx: Tx) {
  State { posts, standings, comments, hidden_comments, editions, suspensions, decisions, .. } =
    after

  is_editor = tx.role >= access.editor_role

  editors_decide = decisions.all_changes(before.decisions, (_, was, decision) => {
    is_editor and was is none and decision?.byline.member_id == tx.user_id
  })

  tx.guard_rule("a decision is added by its editor, and never changes", editors_decide)

  all_decided = standings.all_changes(before.standings, (id, _, _) => {
    after.follows_decision(before, :post(id))
  })
    and hidden_comments.all_changes(before.hidden_comments, ((post_id, id), _, _) => {
      after.follows_decision(before, :comment(post_id, id))
    })
    and suspensions.all_changes(before.suspensions, (id, _, _) => {
      after.follows_decision(before, :member(id))
    })

  tx.guard_rule("nothing is hidden or brought back without a decision", all_decided)

  writes_nothing = posts.all_changes(before.posts, (_, _, _) => false)
    and comments.all_changes(before.comments, (_, _, _) => false)
  tx.guard_rule(
    "a suspended member neither posts nor comments",
    writes_nothing or not suspensions.has(tx.user_id),
  )

  viewer = access.writer_for(tx)
  nothing_hidden = editions.all_changes(before.editions, ((_, number), _, _) => {
    viewer.edition(after, number) is some(edition) and edition.post_ids().all(post_id => {
      not (standings.get(post_id) is some(standing) and after.is_post_hidden(standing))
    })
  })

  tx.guard_rule("an edition shows no post that's hidden", nothing_hidden)
}

// Carries out the decision and lists it, unless it asks for what's already so.
pub fn State.decide(edit self, id: Str, take decision: Decision) {
  hides = decision.reason is not none
  if @is_singled_out(decision.target) == hides { return }

  match decision.target {
    :post(post_id) =>
      @standings.put(post_id, Standing { ..@standing(post_id), is_hidden_singly: hides })
    :comment(post_id, comment_id) => @set_comment_hidden(post_id, comment_id, hides)
    :member(member_id) => match decision.reason {
      some(reason) => @suspensions.put(member_id, reason)
      none => @suspensions.remove(member_id)
    }
  }

  @decisions.insert(id, decision)
}

fn State.set_comment_hidden(edit self, post_id: Str, id: Str, hides: Bool) {
  member_id = error.found(@comments.read((post_id, id), comment => comment.byline.member_id))
  if hides {
    @hidden_comments.put((post_id, id), member_id)
  } else {
    @hidden_comments.remove((post_id, id))
  }

  @update_commenter(post_id, member_id)
}

// Returns whether a decision about just this target is in force.
fn State.is_singled_out(self, target: Target) -> Bool {
  match target {
    :post(id) => @standings.get(id)?.is_hidden_singly == true
    :comment(post_id, id) => @hidden_comments.has((post_id, id))
    :member(id) => @suspensions.has(id)
  }
}

// Returns whether the target is as it was before this change, or as a new decision says.
fn State.follows_decision(self, before: State, target: Target) -> Bool {
  hides = @is_singled_out(target)
  hides == before.is_singled_out(target)
    or not @decisions.all_changes(before.decisions, (_, _, decision) => {
      decision?.target != target or (decision?.reason is not none) != hides
    })
}

// A suspension changes no other row, so that it covers any number at once. These three apply it.
pub fn State.is_post_hidden(self, standing: Standing) -> Bool {
  claim result == @hides(standing)

  standing.is_hidden_singly or @is_suspended(standing.writer)
}

pub fn State.is_comment_hidden(self, key: (Text, Text), comment: Comment) -> Bool {
  @suspensions.has(comment.byline.member_id) or @hidden_comments.has(key)
}

fn State.is_suspended(self, writer: WriterNumber) -> Bool {
  claim result == @suspends(writer)

  @suspensions.size() > 0
    and (@writers.read(writer, id => @suspensions.has(id)) else panic("each writer has a number"))
}

pub spec fn State.hides(self, standing: Standing) -> Bool {
  opaque
  standing.is_hidden_singly or @suspends(standing.writer)
}

spec fn State.suspends(self, writer: WriterNumber) -> Bool {
  @writers.row(writer) is some(id) and @suspensions.row(id) is not none
}

// Returns the highest id of a post that the reader has had, or "" if they've had none.
pub fn State.newest_delivered(self, reader: Str) -> Text {
  claim every post_id: Text {
    if post_id > result { @deliveries.row((reader, post_id)) is none }
  }

  last = @deliveries.all().under(reader).reversed().limit(1).keys().first()
  if last is some((_, post_id)) { post_id } else { "" }
}

// Returns the edition's number.
pub fn State.add_edition(edit self, reader: Str, take edition: Edition) -> Int {
  claim result == 1 or @editions.row((reader, result - 1)) is not none

  last = @editions.all().under(reader).reversed().limit(1).keys().first()
  number = if last is some((_, last_number)) { last_number + 1 } else { 1 }
  @record_deliveries(reader, edition.post_ids(), number)
  @editions.insert((reader, number), Private(reader, edition))
  number
}

fn State.record_deliveries(edit self, reader: Str, post_ids: [Text], number: Int) {
  claim every post_id in post_ids {
    (old @deliveries).row((reader, post_id)) is none
      and @deliveries.row((reader, post_id)) == number
  }

  claim every key: (Text, Text) {
    if (old @deliveries).row(key) is some(was) { @deliveries.row(key) == was }
  }

  for post_id in post_ids { @deliveries.insert((reader, post_id), number) }
}
