// The stored data, and the rules that every change to it has to obey.
part state/topics, state/writers, state/posts, state/queues

import error
import time
import server/members { Members }
import server/private_rows { Private }
import server/saved_state { Tx }
import server/store
import ./access
import ./digest { Digest }
import ./edition { Edition }

pub type CommentText = Text
  where not it.is_blank() and it.char_count() <= 2_000,
    "must be 1 to 2,000 characters, and not blank"

pub data Comment { byline: Byline, text: CommentText }

// `commenter` is by post and member.
pub data CommentIndexes {
  commenter: store.Index<(Text, Text)>,
  quota: store.Index<(Text, time.Date)>,
}

pub CommentIndexes is store.Indexes<(Text, Text), Comment> {
  fn add_keys(edit self, key: (Text, Text), comment: Comment) {
    @commenter.add((key.0, comment.byline.member_id))
    @quota.add(comment.byline.quota_key())
  }
}

// A hidden comment's row is its writer's id. `commenter` is by post and member.
pub data HiddenCommentIndexes { commenter: store.Index<(Text, Text)> }

pub HiddenCommentIndexes is store.Indexes<(Text, Text), Text> {
  fn add_keys(edit self, key: (Text, Text), member_id: Text) { @commenter.add((key.0, member_id)) }
}

pub type Reason = Text
  where not it.is_blank() and it.char_count() <= 200, "must be 1 to 200 characters, and not blank"

pub type Target = post(id: Text) | comment(post_id: Text, id: Text) | member(id: Text)

// What an editor did. With a reason it hides or suspends its target, and without one it undoes
// that.
pub data Decision { byline: Byline, target: Target, reason: Reason? }

pub data DigestIndexes { cutoff: store.Due }

pub DigestIndexes is store.Indexes<Text, Private<Digest>> {
  fn add_keys(edit self, _reader: Text, stored: Private<Digest>) {
    @cutoff.add(stored.read_for_index(@cutoff).next_cutoff)
  }
}

// The tables that hold long texts, or that grow for every reader, are on disk.
pub type State {
  pub topics: store.Table<Text, Topic> = store.Table(),  // by name
  pub posts: store.Table<Text, Post, store.OnDisk, PostIndexes> = store.Table(),
  // by post
  pub standings: store.Table<Text, Standing, store.InMemory, StandingIndexes> = store.Table(),
  // by post and id
  pub comments: store.Table<(Text, Text), Comment, store.OnDisk, CommentIndexes> = store.Table(),
  // The comments that have been hidden singly, by post and id.
  pub hidden_comments: store.Table<(Text, Text), Text, store.OnDisk, HiddenCommentIndexes> =
    store.Table(),
  // Who has a comment on another's post that hasn't been hidden singly, by the post's `posted` and
  // their number. Cutoffs read many of these, so they're small enough to keep in memory.
  pub readonly commenters: store.Table<(Int, WriterNumber), Bool> = store.Table(),
  // The id of each member who has posted or commented.
  pub writers: store.Table<WriterNumber, Text, store.InMemory, WriterIndexes> = store.Table(),
  // by reader
  pub digests: store.Table<Text, Private<Digest>, store.InMemory, DigestIndexes> = store.Table(),
  // by reader and number
  pub editions: store.Table<(Text, Int), Private<Edition>, store.OnDisk> = store.Table(),
  // The number of the edition in which a reader had a post, by reader and post.
  pub deliveries: store.Table<(Text, Text), Int, store.OnDisk> = store.Table(),
  pub suspensions: store.Table<Text, Reason> = store.Table(),                // by member
  pub decisions: store.Table<Text, Decision, store.OnDisk> = store.Table(),  // oldest first
  pub readonly latest: Position = 0,
}

pub State is store.Tables

pub fn State.new() -> State { State {} }

pub const database = saved_state.Database<State>.new()

// Returns the State, and accounts that have every member whom it names. Others may save changes in
// between, but no account is removed, so it's enough that the accounts are the newer of the two.
pub fn state_and_accounts() -> (Frozen<State>, Frozen<Members>) {
  claim before saved_state.Database.state(_) { saved_state.Database.members never called }

  current = database.state()
  (current, database.members())
}

pub State is saved_state.Stored {
  keeps_members = true

  fn rules(before: State, after: State, edit tx: Tx) {
    // A new table won't compile until it's listed here.
    State {
      topics: _,
      posts: _,
      standings,
      comments,
      hidden_comments: _,
      commenters: _,
      writers: _,
      digests,
      editions,
      deliveries,
      suspensions: _,
      decisions: _,
      latest: _,
    } = after

    guard_topics(before, after, edit tx)
    guard_writers(before, after, edit tx)
    guard_posts(before, after, edit tx)
    guard_queues(before, after, edit tx)

    comments_stay = comments.all_changes(before.comments, ((post_id, _), was, comment) => {
      was is none and comment?.byline.member_id == tx.user_id and standings.has(post_id)
    })

    tx.guard_rule("a comment is added to a post by its writer, and never changes", comments_stay)

    few_comments = comments.all_new_values(
      before.comments,
      comment => comment.byline.quota_key(),
      key => comments.count_by(it => it.quota, key) <= 1_000,
    )
    tx.guard_rule(
      "a member's comments are limited",
      few_comments,
      message: "You may comment 1,000 times a day.",
    )

    own_digest = digests.all_changes(before.digests, (reader, _, digest) => {
      reader == tx.user_id and (digest is none or digest?.owner == reader)
    })

    kept_own_digest = tx.keeps_rule("a digest is changed only for its reader", own_digest)
    proved require kept_own_digest

    editions_stay = editions.all_old_rows(before.editions, _ => false)
    kept_editions_stay = tx.keeps_rule("an edition never changes once issued", editions_stay)
    proved require kept_editions_stay

    in_sequence = editions.all_changes(before.editions, ((reader, number), _, stored) => {
      reader == tx.user_id
        and stored?.owner == reader
        and (number == 1 or editions.has((reader, number - 1)))
    })

    kept_in_sequence =
      tx.keeps_rule("an edition is issued for its reader, with the next number", in_sequence)
    proved require kept_in_sequence

    viewer = access.writer_for(tx)
    within_length = editions.all_changes(before.editions, (key, _, _) => {
      viewer.edition(after, key.1) is some(edition)
        and viewer.digest(before) is some(digest)
        and edition.size() <= digest.subscription.length
    })

    kept_within_length =
      tx.keeps_rule("an edition is no longer than its reader asked for", within_length)
    proved require kept_within_length

    issues_edition = not editions.all_changes(before.editions, (_, _, _) => false)
    is_suspended = before.suspensions.has(tx.user_id)
    kept_none_while_suspended = tx.keeps_rule(
      "a suspended reader is issued no edition",
      not (is_suspended and issues_edition),
    )
    proved require kept_none_while_suspended

    memory_stays = digests.all_changes(before.digests, (_, _, _) => {
      was = viewer.digest(before) else return true
      digest = viewer.digest(after) else return true
      issues_edition or (digest.seen_through == was.seen_through and digest.memory == was.memory)
    })

    kept_memory_stays =
      tx.keeps_rule("a digest keeps its debts and its place until its next edition", memory_stays)
    proved require kept_memory_stays

    cutoffs_have_editions = digests.all_changes(before.digests, (_, _, _) => {
      was = viewer.digest(before) else return true
      tx.now < was.next_cutoff or issues_edition or is_suspended
    })

    kept_cutoffs_have_editions = tx.keeps_rule(
      "only a suspended reader's cutoff passes without an edition",
      cutoffs_have_editions,
    )
    proved require kept_cutoffs_have_editions

    editions_have_cutoffs = editions.all_changes(before.editions, (_, _, _) => {
      was = viewer.digest(before) else return false
      if tx.now < was.next_cutoff { return false }
      digest = viewer.digest(after) else return true
      digest.next_cutoff > tx.now
    })

    kept_editions_have_cutoffs =
      tx.keeps_rule("an edition uses up a cutoff that has come", editions_have_cutoffs)
    proved require kept_editions_have_cutoffs

    deliveries_stay = deliveries.all_old_rows(before.deliveries, _ => false)
    kept_deliveries_stay = tx.keeps_rule("a delivery is never forgotten", deliveries_stay)
    proved require kept_deliveries_stay

    no_repeats = editions.all_changes(before.editions, ((reader, number), _, _) => {
      viewer.edition(after, number) is some(edition) and edition.post_ids().all(post_id => {
        not before.deliveries.has((reader, post_id)) and deliveries.get((reader, post_id)) == number
      })
    })

    kept_no_repeats =
      tx.keeps_rule("an edition delivers only posts that its reader hasn't had", no_repeats)
    proved require kept_no_repeats

    guard_moderation(before, after, edit tx)
  }
}

// The rules about what's hidden, and about the rows that a suspension goes by.
fn guard_moderation(before: State, after: State, edit tx: Tx) {
  State { posts, standings, comments, hidden_comments, editions, suspensions, decisions, .. } =
    after

  is_editor = tx.role >= access.editor_role

  comments_listed = comments.all_changes(before.comments, ((post_id, _), _, comment) => {
    kept = comment else return true
    after.is_listed_rightly(post_id, kept.byline.member_id)
  })

  hiding_listed = hidden_comments.all_changes(before.hidden_comments, (key, _, member_id) => {
    comment = comments.get(key) else return false
    (member_id is none or member_id == comment.byline.member_id)
      and after.is_listed_rightly(key.0, comment.byline.member_id)
  })

  counts_match = standings.all_changes(before.standings, (id, was, standing) => {
    (was?.commenter_count else 0) == standing?.commenter_count or after.is_counted_rightly(id)
  })

  commenters_match = comments_listed and hiding_listed and counts_match
  tx.guard_rule("a post's commenters follow its comments", commenters_match)

  editors_decide = decisions.all_changes(before.decisions, (_, was, decision) => {
    is_editor and was is none and decision?.byline.member_id == tx.user_id
  })

  tx.guard_rule("a decision is added by its editor, and never changes", editors_decide)

  all_decided = standings.all_changes(before.standings, (id, _, _) => {
    after.follows_decision(before, :post(id))
  })
    and hidden_comments.all_changes(before.hidden_comments, ((post_id, id), _, _) => {
      after.follows_decision(before, :comment(post_id, id))
    })
    and suspensions.all_changes(before.suspensions, (id, _, _) => {
      after.follows_decision(before, :member(id))
    })

  tx.guard_rule("nothing is hidden or brought back without a decision", all_decided)

  writes_nothing = posts.all_changes(before.posts, (_, _, _) => false)
    and comments.all_changes(before.comments, (_, _, _) => false)
  tx.guard_rule(
    "a suspended member neither posts nor comments",
    writes_nothing or not suspensions.has(tx.user_id),
  )

  viewer = access.writer_for(tx)
  nothing_hidden = editions.all_changes(before.editions, ((_, number), _, _) => {
    viewer.edition(after, number) is some(edition) and edition.post_ids().all(post_id => {
      not (standings.get(post_id) is some(standing) and after.is_post_hidden(standing))
    })
  })

  tx.guard_rule("an edition shows no post that's hidden", nothing_hidden)
}

pub fn State.add_comment(edit self, post_id: Str, id: Str, take comment: Comment) {
  member_id = comment.byline.member_id
  @comments.insert((post_id, id), comment)
  @update_commenter(post_id, member_id)
}

// Call this whenever the member's comments on the post have changed.
fn State.update_commenter(edit self, post_id: Str, member_id: Str) {
  @list_commenter(post_id, member_id)
  standing = @standing(post_id)
  commenter_count = @commenters.count_under(standing.posted)
  if commenter_count != standing.commenter_count {
    @standings.put(post_id, Standing { ..standing, commenter_count })
  }
}

// Adds the member to the post's `commenters`, or takes them off, as their comments call for.
pub fn State.list_commenter(edit self, post_id: Str, member_id: Str) {
  number = @number_writer(member_id)
  key = (Int(@standing(post_id).posted), number)
  if not @is_commenter(post_id, member_id) {
    @commenters.remove(key)
  } else if not @commenters.has(key) {
    @commenters.insert(key, true)
  }
}

fn State.is_commenter(self, post_id: Str, member_id: Str) -> Bool {
  key = (post_id, member_id)
  @comments.count_by(it => it.commenter, key) > @hidden_comments.count_by(it => it.commenter, key)
    and @posts.read(post_id, post => post.byline.member_id != member_id) == true
}

fn State.is_listed_rightly(self, post_id: Str, member_id: Str) -> Bool {
  standing = @standings.get(post_id) else return false
  (number, _) = @writers.find(it => it.member, member_id) else return false
  @commenters.has((standing.posted, number)) == @is_commenter(post_id, member_id)
    and @is_counted_rightly(post_id)
}

fn State.is_counted_rightly(self, post_id: Str) -> Bool {
  @standings.get(post_id) is some(standing)
    and standing.commenter_count == @commenters.count_under(standing.posted)
}

// Carries out the decision and lists it, unless it asks for what's already so.
pub fn State.decide(edit self, id: Str, take decision: Decision) {
  hides = decision.reason is not none
  if @is_singled_out(decision.target) == hides { return }

  match decision.target {
    :post(post_id) =>
      @standings.put(post_id, Standing { ..@standing(post_id), is_hidden_singly: hides })
    :comment(post_id, comment_id) => @set_comment_hidden(post_id, comment_id, hides)
    :member(member_id) => match decision.reason {
      some(reason) => @suspensions.put(member_id, reason)
      none => @suspensions.remove(member_id)
    }
  }

  @decisions.insert(id, decision)
}

fn State.set_comment_hidden(edit self, post_id: Str, id: Str, hides: Bool) {
  member_id = error.found(@comments.read((post_id, id), comment => comment.byline.member_id))
  if hides {
    @hidden_comments.put((post_id, id), member_id)
  } else {
    @hidden_comments.remove((post_id, id))
  }

  @update_commenter(post_id, member_id)
}

// Returns whether a decision about just this target is in force.
fn State.is_singled_out(self, target: Target) -> Bool {
  match target {
    :post(id) => @standings.get(id)?.is_hidden_singly == true
    :comment(post_id, id) => @hidden_comments.has((post_id, id))
    :member(id) => @suspensions.has(id)
  }
}

// Returns whether the target is as it was before this change, or as a new decision says.
fn State.follows_decision(self, before: State, target: Target) -> Bool {
  hides = @is_singled_out(target)
  hides == before.is_singled_out(target)
    or not @decisions.all_changes(before.decisions, (_, _, decision) => {
      decision?.target != target or (decision?.reason is not none) != hides
    })
}

// A suspension changes no other row, so that it covers any number at once. These three apply it.
pub fn State.is_post_hidden(self, standing: Standing) -> Bool {
  claim result == @hides(standing)

  standing.is_hidden_singly or @is_suspended(standing.writer)
}

pub fn State.is_comment_hidden(self, key: (Text, Text), comment: Comment) -> Bool {
  @suspensions.has(comment.byline.member_id) or @hidden_comments.has(key)
}

// Returns how many of the post's commenters aren't suspended.
pub fn State.discussion(self, standing: Standing) -> Size {
  claim result == @discussion_of(standing)

  if standing.commenter_count == 0 or @suspensions.size() == 0 { return standing.commenter_count }
  keys = @commenters.all().under(standing.posted).keys()
  prove keys.all_distinct(key => key)
  prove every key in keys { @commenters_of(standing).has(key) }
  prove every key in @commenters_of(standing) { keys.has(key) }
  prove is_permutation(keys, @commenters_of(standing))
  prove keys.count(key => not @suspends(key.1)) == @discussion_of(standing)
  keys.count(key => not @is_suspended(key.1))
}

// About how many comments can be read in order, in the time that it takes to look one up.
const steps_per_lookup = 10

// Returns the post's newest comment that isn't hidden or by its own writer. That's usually near the
// end, but it may be under a flood of spam, which every reader's cutoff would have to step over. So
// this stops walking once it would have been as quick to look up each commenter.
pub fn State.latest_comment(self, post_id: Str, post: Post) -> Comment? {
  claim if result is some(comment) {
    any id: Text {
      @comments.row((post_id, id)) == comment and @is_quotable(post, post_id, id)
    }
  }

  standing = @standing(post_id)
  most_steps = steps_per_lookup * @discussion(standing)
  for row in @comments.all().under(post_id).reversed().limit(most_steps) {
    comment = row.value()
    if @may_quote(post, row.key(), comment) { return comment }
  }

  commenters = @commenters.all().under(standing.posted).keys()
  id = try commenters.filter_map(((_, number)) => @last_comment_by(post_id, number)).max()
  comment = @comments.get((post_id, id)) else panic("it was just found")
  if not @may_quote(post, (post_id, id), comment) { panic("commenters follow the comments") }
  comment
}

fn State.may_quote(self, post: Post, key: (Text, Text), comment: Comment) -> Bool {
  comment.byline.member_id != post.byline.member_id and not @is_comment_hidden(key, comment)
}

// Returns the id of this commenter's newest comment on the post that isn't hidden.
fn State.last_comment_by(self, post_id: Str, commenter: WriterNumber) -> Text? {
  if @is_suspended(commenter) { return none }
  member_id = @writers.get(commenter) else panic("each writer has a number")
  for row in @comments.all_with_key(it => it.commenter, (post_id, member_id)).reversed() {
    if not @hidden_comments.has(row.key()) { return row.key().1 }
  }

  none
}

fn State.is_suspended(self, writer: WriterNumber) -> Bool {
  claim result == @suspends(writer)

  @suspensions.size() > 0
    and (@writers.read(writer, id => @suspensions.has(id)) else panic("each writer has a number"))
}

pub spec fn State.hides(self, standing: Standing) -> Bool {
  opaque
  standing.is_hidden_singly or @suspends(standing.writer)
}

pub spec fn State.is_quotable(self, post: Post, post_id: Text, id: Text) -> Bool {
  comment = @comments.row((post_id, id)) else return false
  comment.byline.member_id != post.byline.member_id
    and @hidden_comments.row((post_id, id)) is none
    and @suspensions.row(comment.byline.member_id) is none
}

pub spec fn State.discussion_of(self, standing: Standing) -> Size {
  opaque
  if standing.commenter_count == 0 or @suspensions.contents().size() == 0 {
    return standing.commenter_count
  }

  // A proof's tables have no limit, so this says that the count fits in a Size.
  min(@commenters_of(standing).count(key => not @suspends(key.1)), 1 << 56)
}

spec fn State.commenters_of(self, standing: Standing) -> [(Int, WriterNumber)] {
  claim result.all_distinct(key => key)
  claim every key: (Int, WriterNumber) {
    result.has(key) == (key.0 == standing.posted and @commenters.row(key) is not none)
  }

  @commenters.contents().keys().filter(key => key.0 == standing.posted)
}

spec fn State.suspends(self, writer: WriterNumber) -> Bool {
  @writers.row(writer) is some(id) and @suspensions.row(id) is not none
}

// Returns the highest id of a post that the reader has had, or "" if they've had none.
pub fn State.newest_delivered(self, reader: Str) -> Text {
  claim every post_id: Text {
    if post_id > result { @deliveries.row((reader, post_id)) is none }
  }

  last = @deliveries.all().under(reader).reversed().limit(1).keys().first()
  if last is some((_, post_id)) { post_id } else { "" }
}

// Returns the edition's number.
pub fn State.add_edition(edit self, reader: Str, take edition: Edition) -> Int {
  claim result == 1 or @editions.row((reader, result - 1)) is not none

  last = @editions.all().under(reader).reversed().limit(1).keys().first()
  number = if last is some((_, last_number)) { last_number + 1 } else { 1 }
  @record_deliveries(reader, edition.post_ids(), number)
  @editions.insert((reader, number), Private(reader, edition))
  number
}

fn State.record_deliveries(edit self, reader: Str, post_ids: [Text], number: Int) {
  claim every post_id in post_ids {
    (old @deliveries).row((reader, post_id)) is none
      and @deliveries.row((reader, post_id)) == number
  }

  claim every key: (Text, Text) {
    if (old @deliveries).row(key) is some(was) { @deliveries.row(key) == was }
  }

  for post_id in post_ids { @deliveries.insert((reader, post_id), number) }
}
