// The comments under each post.
part of state

pub type CommentText = Text
  where not it.is_blank() and it.char_count() <= 2_000,
    "must be 1 to 2,000 characters, and not blank"

pub data Comment { byline: Byline, text: CommentText }

// `commenter` is by post and member.
pub data CommentIndexes {
  commenter: store.Index<(Text, Text)>,
  quota: store.Index<(Text, time.Date)>,
}

pub CommentIndexes is store.Indexes<(Text, Text), Comment> {
  fn add_keys(edit self, key: (Text, Text), comment: Comment) {
    @commenter.add((key.0, comment.byline.member_id))
    @quota.add(comment.byline.quota_key())
  }
}

fn guard_comments(before: State, after: State, edit tx: Tx) {
  State { standings, comments, .. } = after

  comments_stay = comments.all_changes(before.comments, ((post_id, _), was, comment) => {
    was is none and comment?.byline.member_id == tx.user_id and standings.has(post_id)
  })

  tx.guard_rule("a comment is added to a post by its writer, and never changes", comments_stay)

  few_comments = comments.all_new_values(
    before.comments,
    comment => comment.byline.quota_key(),
    key => comments.count_by(it => it.quota, key) <= 1_000,
  )
  tx.guard_rule(
    "a member's comments are limited",
    few_comments,
    message: "You may comment 1,000 times a day.",
  )
}

pub fn State.add_comment(edit self, post_id: Str, id: Str, take comment: Comment) {
  member_id = comment.byline.member_id
  @comments.insert((post_id, id), comment)
  @update_commenter(post_id, member_id)
}
