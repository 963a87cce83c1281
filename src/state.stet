// The stored data, and the rules that every change to it has to obey.
import time
import server/saved_state { Tx }
import server/store
import ./access

const topic_characters = ascii_set("abcdefghijklmnopqrstuvwxyz0123456789-")

pub type TopicName = Text
  where 1 <= it.size <= 40 and it.bytes.all(byte => topic_characters.has(byte)),
    "must be 1 to 40 lower-case letters, digits or hyphens"

pub type Description = Text where it.char_count() <= 500, "must be at most 500 characters"

pub data Topic { description: Description }

pub type Title = Text
  where not it.is_blank() and it.char_count() <= 200, "must be 1 to 200 characters, and not blank"

pub type Body = Text where it.char_count() <= 10_000, "must be at most 10,000 characters"

// Who wrote something, and when.
pub data Byline { member_id: Text, name: Text, at: Moment }

// Returns the byline for what's written in this change.
pub fn byline_for(tx: Tx) -> Byline {
  member = tx.members.get(tx.user_id) else panic("only a member writes")
  Byline { member_id: tx.user_id, name: member.name, at: tx.now }
}

// The member and the day, in UTC, whose quota it counts toward.
fn Byline.quota_key(self) -> (Text, time.Date) { (@member_id, time.date(@at)) }

pub data Post { topic: TopicName, byline: Byline, title: Title, body: Body }
pub data PostIndexes { topic: store.Index<Text>, quota: store.Index<(Text, time.Date)> }

pub PostIndexes is store.Indexes<Text, Post> {
  fn add_keys(edit self, _id: Text, post: Post) {
    @topic.add(post.topic)
    @quota.add(post.byline.quota_key())
  }
}

// The tables that hold long texts, or that grow for every reader, are on disk.
pub type State {
  pub topics: store.Table<Text, Topic> = store.Table(),  // by name
  pub posts: store.Table<Text, Post, store.OnDisk, PostIndexes> = store.Table(),
}

pub State is store.Tables

pub const database = saved_state.Database<State>.new()

pub State is saved_state.Stored {
  keeps_members = true

  fn rules(before: State, after: State, edit tx: Tx) {
    // A new table won't compile until it's listed here.
    State { topics, posts } = after
    is_editor = tx.role >= access.editor_role

    editors_add_topics = topics.all_changes(before.topics, (_, was, _) => is_editor and was is none)
    tx.guard_rule("only an editor adds a topic, and it stays", editors_add_topics)

    posts_stay = posts.all_changes(before.posts, (_, was, post) => {
      was is none and post?.byline.member_id == tx.user_id
    })

    tx.guard_rule("a post is added by its writer, and never changes", posts_stay)

    few_posts = posts.all_new_values(
      before.posts,
      post => post.byline.quota_key(),
      key => posts.count_by(it => it.quota, key) <= 100,
    )
    tx.guard_rule(
      "a member's posts are limited",
      few_posts,
      message: "You may post 100 times a day.",
    )
  }
}
