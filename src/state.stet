// The stored tables. Each part has one subject's rows, the code that keeps them, and the rules that
// every change to them has to obey.
part state/topics, state/writers, state/posts, state/queues, state/comments, state/commenters
part state/latest_comment, state/moderation, state/digests, state/editions

import error
import time
import server/members { Members }
import server/private_rows { Private }
import server/saved_state { Tx }
import server/store
import ./access
import ./digest { Digest }
import ./edition { Edition }

// The tables that hold long texts, or that grow for every reader, are on disk.
pub type State {
  pub topics: store.Table<Text, Topic> = store.Table(),  // by name
  pub posts: store.Table<Text, Post, store.OnDisk, PostIndexes> = store.Table(),
  // by post
  pub standings: store.Table<Text, Standing, store.InMemory, StandingIndexes> = store.Table(),
  // by post and id
  pub comments: store.Table<(Text, Text), Comment, store.OnDisk, CommentIndexes> = store.Table(),
  // The comments that have been hidden singly, by post and id.
  pub hidden_comments: store.Table<(Text, Text), Text, store.OnDisk, HiddenCommentIndexes> =
    store.Table(),
  // Who has a comment on another's post that hasn't been hidden singly, by the post's `posted` and
  // their number. Cutoffs read many of these, so they're small enough to keep in memory.
  pub readonly commenters: store.Table<(Int, WriterNumber), Bool> = store.Table(),
  // The id of each member who has posted or commented.
  pub writers: store.Table<WriterNumber, Text, store.InMemory, WriterIndexes> = store.Table(),
  // by reader
  pub digests: store.Table<Text, Private<Digest>, store.InMemory, DigestIndexes> = store.Table(),
  // by reader and number
  pub editions: store.Table<(Text, Int), Private<Edition>, store.OnDisk> = store.Table(),
  // The number of the edition in which a reader had a post, by reader and post.
  pub deliveries: store.Table<(Text, Text), Int, store.OnDisk> = store.Table(),
  pub suspensions: store.Table<Text, Reason> = store.Table(),                // by member
  pub decisions: store.Table<Text, Decision, store.OnDisk> = store.Table(),  // oldest first
  pub readonly latest: Position = 0,
}

pub State is store.Tables

pub fn State.new() -> State { State {} }

pub const database = saved_state.Database<State>.new()

// Returns the State, and accounts that have every member whom it names. Others may save changes in
// between, but no account is removed, so it's enough that the accounts are the newer of the two.
pub fn state_and_accounts() -> (Frozen<State>, Frozen<Members>) {
  claim before saved_state.Database.state(_) { saved_state.Database.members never called }

  current = database.state()
  (current, database.members())
}

pub State is saved_state.Stored {
  keeps_members = true

  fn rules(before: State, after: State, edit tx: Tx) {
    // A new table won't compile until it's listed here, as a reminder to give it rules.
    State {
      topics: _,
      posts: _,
      standings: _,
      comments: _,
      hidden_comments: _,
      commenters: _,
      writers: _,
      digests: _,
      editions: _,
      deliveries: _,
      suspensions: _,
      decisions: _,
      latest: _,
    } = after

    guard_topics(before, after, edit tx)
    guard_writers(before, after, edit tx)
    guard_posts(before, after, edit tx)
    guard_queues(before, after, edit tx)
    guard_comments(before, after, edit tx)
    guard_commenters(before, after, edit tx)
    guard_moderation(before, after, edit tx)
    guard_digests(before, after, edit tx)
    guard_editions(before, after, edit tx)
    guard_deliveries(before, after, edit tx)

    // Some of those have a `proved require`, which each route and job has to meet. A function hands
    // such lines on to its callers only if it has one of its own.
    proved require true
  }
}
