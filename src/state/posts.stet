// Posts, and the standing that each has beside it.
part of state

pub type Title = Text
  where not it.is_blank() and it.char_count() <= 200, "must be 1 to 200 characters, and not blank"

pub type Body = Text where it.char_count() <= 10_000, "must be at most 10,000 characters"

pub data Post { topic: TopicName, byline: Byline, title: Title, body: Body }

pub data PostIndexes { topic: store.Index<Text>, quota: store.Index<(Text, time.Date)> }

pub PostIndexes is store.Indexes<Text, Post> {
  fn add_keys(edit self, _id: Text, post: Post) {
    @topic.add(post.topic)
    @quota.add(post.byline.quota_key())
  }
}

// What ranks a post. It's kept apart from the post's text, since it changes, and every cutoff reads
// many of them. `commenter_count` is how many rows it has in `State.commenters`.
pub data Standing {
  topic: TopicName,
  posted: Position,
  flagged: Position? = none,
  commenter_count: Size = 0,
  is_hidden_singly: Bool = false,
  writer: WriterNumber = 0,  // It's 0 only in old data, until backfill.stet has run.
}

pub Standing is store.Row { commenter_count as "discussion" }

pub fn Standing.is_essential(self) -> Bool { @flagged is not none }

fn guard_posts(before: State, after: State, edit tx: Tx) {
  State { posts, standings, .. } = after
  is_editor = tx.role >= access.editor_role

  posts_stay = posts.all_changes(before.posts, (_, was, post) => {
    was is none and post?.byline.member_id == tx.user_id
  })

  tx.guard_rule("a post is added by its writer, and never changes", posts_stay)

  few_posts = posts.all_new_values(
    before.posts,
    post => post.byline.quota_key(),
    key => posts.count_by(it => it.quota, key) <= 100,
  )
  tx.guard_rule("a member's posts are limited", few_posts, message: "You may post 100 times a day.")

  standings_match = posts.all_changes(before.posts, (id, _, _) => standings.has(id))
    and standings.all_changes(before.standings, (id, _, standing) => {
      standing is some(kept) and posts.get(id)?.topic == kept.topic
    })

  tx.guard_rule("each post has a standing in its own topic", standings_match)

  editors_flag = standings.all_changes(before.standings, (_, was, standing) => {
    is_editor or was?.flagged == standing?.flagged
  })

  tx.guard_rule("only an editor flags a post, or takes the flag off", editors_flag)
}

pub fn State.add_post(edit self, id: Str, take post: Post) {
  @latest += 1
  writer = @number_writer(post.byline.member_id)
  @standings.insert(id, Standing { topic: post.topic, posted: @latest, writer })
  @posts.insert(id, post)
}

pub fn State.set_essential(edit self, post_id: Str, is_essential: Bool) {
  standing = error.found(@standings.get(post_id))
  if standing.is_essential() == is_essential { return }
  @latest += 1
  @standings.put(post_id, Standing {
    ..standing,
    flagged: if is_essential { @latest } else { none },
  })
}

pub fn State.standing(self, post_id: Str) -> Standing {
  @standings.get(post_id) else panic("each post has a standing")
}
