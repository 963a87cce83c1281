// The search for the comment that an edition quotes.
part of state

// About how many comments can be read in order, in the time that it takes to look one up.
const steps_per_lookup = 10

// Returns the post's newest comment that isn't hidden or by its own writer. That's usually near the
// end, but it may be under a flood of spam, which every reader's cutoff would have to step over. So
// this stops walking once it would have been as quick to look up each commenter.
pub fn State.latest_comment(self, post_id: Str, post: Post) -> Comment? {
  claim if result is some(comment) {
    any id: Text {
      @comments.row((post_id, id)) == comment and @is_quotable(post, post_id, id)
    }
  }

  standing = @standing(post_id)
  most_steps = steps_per_lookup * @discussion(standing)
  for row in @comments.all().under(post_id).reversed().limit(most_steps) {
    comment = row.value()
    if @may_quote(post, row.key(), comment) { return comment }
  }

  commenters = @commenters.all().under(standing.posted).keys()
  id = try commenters.filter_map(((_, number)) => @last_comment_by(post_id, number)).max()
  comment = @comments.get((post_id, id)) else panic("it was just found")
  if not @may_quote(post, (post_id, id), comment) { panic("commenters follow the comments") }
  comment
}

fn State.may_quote(self, post: Post, key: (Text, Text), comment: Comment) -> Bool {
  comment.byline.member_id != post.byline.member_id and not @is_comment_hidden(key, comment)
}

// Returns the id of this commenter's newest comment on the post that isn't hidden.
fn State.last_comment_by(self, post_id: Str, commenter: WriterNumber) -> Text? {
  if @is_writer_suspended(commenter) { return none }
  member_id = @writers.get(commenter) else panic("each writer has a number")
  for row in @comments.all_with_key(it => it.commenter, (post_id, member_id)).reversed() {
    if not @hidden_comments.has(row.key()) { return row.key().1 }
  }

  none
}

pub spec fn State.is_quotable(self, post: Post, post_id: Text, id: Text) -> Bool {
  comment = @comments.row((post_id, id)) else return false
  comment.byline.member_id != post.byline.member_id
    and @hidden_comments.row((post_id, id)) is none
    and @suspensions.row(comment.byline.member_id) is none
}
