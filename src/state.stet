// The stored data, and the rules that every change to it has to obey.
part state/topics, state/writers, state/posts, state/queues
part state/comments, state/commenters, state/latest_comment, state/digests, state/editions

import error
import time
import server/members { Members }
import server/private_rows { Private }
import server/saved_state { Tx }
import server/store
import ./access
import ./digest { Digest }
import ./edition { Edition }

// A hidden comment's row is its writer's id. `commenter` is by post and member.
pub data HiddenCommentIndexes { commenter: store.Index<(Text, Text)> }

pub HiddenCommentIndexes is store.Indexes<(Text, Text), Text> {
  fn add_keys(edit self, key: (Text, Text), member_id: Text) { @commenter.add((key.0, member_id)) }
}

pub type Reason = Text
  where not it.is_blank() and it.char_count() <= 200, "must be 1 to 200 characters, and not blank"

pub type Target = post(id: Text) | comment(post_id: Text, id: Text) | member(id: Text)

// What an editor did. With a reason it hides or suspends its target, and without one it undoes
// that.
pub data Decision { byline: Byline, target: Target, reason: Reason? }

// The tables that hold long texts, or that grow for every reader, are on disk.
pub type State {
  pub topics: store.Table<Text, Topic> = store.Table(),  // by name
  pub posts: store.Table<Text, Post, store.OnDisk, PostIndexes> = store.Table(),
  // by post
  pub standings: store.Table<Text, Standing, store.InMemory, StandingIndexes> = store.Table(),
  // by post and id
  pub comments: store.Table<(Text, Text), Comment, store.OnDisk, CommentIndexes> = store.Table(),
  // The comments that have been hidden singly, by post and id.
  pub hidden_comments: store.Table<(Text, Text), Text, store.OnDisk, HiddenCommentIndexes> =
    store.Table(),
  // Who has a comment on another's post that hasn't been hidden singly, by the post's `posted` and
  // their number. Cutoffs read many of these, so they're small enough to keep in memory.
  pub readonly commenters: store.Table<(Int, WriterNumber), Bool> = store.Table(),
  // The id of each member who has posted or commented.
  pub writers: store.Table<WriterNumber, Text, store.InMemory, WriterIndexes> = store.Table(),
  // by reader
  pub digests: store.Table<Text, Private<Digest>, store.InMemory, DigestIndexes> = store.Table(),
  // by reader and number
  pub editions: store.Table<(Text, Int), Private<Edition>, store.OnDisk> = store.Table(),
  // The number of the edition in which a reader had a post, by reader and post.
  pub deliveries: store.Table<(Text, Text), Int, store.OnDisk> = store.Table(),
  pub suspensions: store.Table<Text, Reason> = store.Table(),                // by member
  pub decisions: store.Table<Text, Decision, store.OnDisk> = store.Table(),  // oldest first
  pub readonly latest: Position = 0,
}

pub State is store.Tables

pub fn State.new() -> State { State {} }

pub const database = saved_state.Database<State>.new()

// Returns the State, and accounts that have every member whom it names. Others may save changes in
// between, but no account is removed, so it's enough that the accounts are the newer of the two.
pub fn state_and_accounts() -> (Frozen<State>, Frozen<Members>) {
  claim before saved_state.Database.state(_) { saved_state.Database.members never called }

  current = database.state()
  (current, database.members())
}

pub State is saved_state.Stored {
  keeps_members = true

  fn rules(before: State, after: State, edit tx: Tx) {
    // A new table won't compile until it's listed here.
    State {
      topics: _,
      posts: _,
      standings: _,
      comments: _,
      hidden_comments: _,
      commenters: _,
      writers: _,
      digests: _,
      editions: _,
      deliveries: _,
      suspensions: _,
      decisions: _,
      latest: _,
    } = after

    guard_topics(before, after, edit tx)
    guard_writers(before, after, edit tx)
    guard_posts(before, after, edit tx)
    guard_queues(before, after, edit tx)
    guard_comments(before, after, edit tx)
    guard_commenters(before, after, edit tx)
    guard_digests(before, after, edit tx)
    guard_editions(before, after, edit tx)
    guard_deliveries(before, after, edit tx)
    guard_moderation(before, after, edit tx)
  }
}

// The rules about what's hidden, and about the rows that a suspension goes by.
fn guard_moderation(before: State, after: State, edit tx: Tx) {
  State { posts, standings, comments, hidden_comments, suspensions, decisions, .. } = after

  is_editor = tx.role >= access.editor_role

  editors_decide = decisions.all_changes(before.decisions, (_, was, decision) => {
    is_editor and was is none and decision?.byline.member_id == tx.user_id
  })

  tx.guard_rule("a decision is added by its editor, and never changes", editors_decide)

  all_decided = standings.all_changes(before.standings, (id, _, _) => {
    after.follows_decision(before, :post(id))
  })
    and hidden_comments.all_changes(before.hidden_comments, ((post_id, id), _, _) => {
      after.follows_decision(before, :comment(post_id, id))
    })
    and suspensions.all_changes(before.suspensions, (id, _, _) => {
      after.follows_decision(before, :member(id))
    })

  tx.guard_rule("nothing is hidden or brought back without a decision", all_decided)

  writes_nothing = posts.all_changes(before.posts, (_, _, _) => false)
    and comments.all_changes(before.comments, (_, _, _) => false)
  tx.guard_rule(
    "a suspended member neither posts nor comments",
    writes_nothing or not suspensions.has(tx.user_id),
  )
}

// Carries out the decision and lists it, unless it asks for what's already so.
pub fn State.decide(edit self, id: Str, take decision: Decision) {
  hides = decision.reason is not none
  if @is_singled_out(decision.target) == hides { return }

  match decision.target {
    :post(post_id) =>
      @standings.put(post_id, Standing { ..@standing(post_id), is_hidden_singly: hides })
    :comment(post_id, comment_id) => @set_comment_hidden(post_id, comment_id, hides)
    :member(member_id) => match decision.reason {
      some(reason) => @suspensions.put(member_id, reason)
      none => @suspensions.remove(member_id)
    }
  }

  @decisions.insert(id, decision)
}

fn State.set_comment_hidden(edit self, post_id: Str, id: Str, hides: Bool) {
  member_id = error.found(@comments.read((post_id, id), comment => comment.byline.member_id))
  if hides {
    @hidden_comments.put((post_id, id), member_id)
  } else {
    @hidden_comments.remove((post_id, id))
  }

  @update_commenter(post_id, member_id)
}

// Returns whether a decision about just this target is in force.
fn State.is_singled_out(self, target: Target) -> Bool {
  match target {
    :post(id) => @standings.get(id)?.is_hidden_singly == true
    :comment(post_id, id) => @hidden_comments.has((post_id, id))
    :member(id) => @suspensions.has(id)
  }
}

// Returns whether the target is as it was before this change, or as a new decision says.
fn State.follows_decision(self, before: State, target: Target) -> Bool {
  hides = @is_singled_out(target)
  hides == before.is_singled_out(target)
    or not @decisions.all_changes(before.decisions, (_, _, decision) => {
      decision?.target != target or (decision?.reason is not none) != hides
    })
}

// A suspension changes no other row, so that it covers any number at once. These three apply it.
pub fn State.is_post_hidden(self, standing: Standing) -> Bool {
  claim result == @hides(standing)

  standing.is_hidden_singly or @is_suspended(standing.writer)
}

pub fn State.is_comment_hidden(self, key: (Text, Text), comment: Comment) -> Bool {
  @suspensions.has(comment.byline.member_id) or @hidden_comments.has(key)
}

fn State.is_suspended(self, writer: WriterNumber) -> Bool {
  claim result == @suspends(writer)

  @suspensions.size() > 0
    and (@writers.read(writer, id => @suspensions.has(id)) else panic("each writer has a number"))
}

pub spec fn State.hides(self, standing: Standing) -> Bool {
  opaque
  standing.is_hidden_singly or @suspends(standing.writer)
}

spec fn State.suspends(self, writer: WriterNumber) -> Bool {
  @writers.row(writer) is some(id) and @suspensions.row(id) is not none
}
