// The stored list of each post's commenters, and the discussion that's counted from it.
part of state

fn guard_commenters(before: State, after: State, edit tx: Tx) {
  State { standings, comments, hidden_comments, .. } = after

  comments_listed = comments.all_changes(before.comments, ((post_id, _), _, comment) => {
    kept = comment else return true
    after.is_listed_rightly(post_id, kept.byline.member_id)
  })

  hiding_listed = hidden_comments.all_changes(before.hidden_comments, (key, _, member_id) => {
    comment = comments.get(key) else return false
    (member_id is none or member_id == comment.byline.member_id)
      and after.is_listed_rightly(key.0, comment.byline.member_id)
  })

  counts_match = standings.all_changes(before.standings, (id, was, standing) => {
    (was?.commenter_count else 0) == standing?.commenter_count or after.is_counted_rightly(id)
  })

  commenters_match = comments_listed and hiding_listed and counts_match
  tx.guard_rule("a post's commenters follow its comments", commenters_match)
}

fn State.is_listed_rightly(self, post_id: Str, member_id: Str) -> Bool {
  standing = @standings.get(post_id) else return false
  (number, _) = @writers.find(it => it.member, member_id) else return false
  @commenters.has((standing.posted, number)) == @is_commenter(post_id, member_id)
    and @is_counted_rightly(post_id)
}

fn State.is_counted_rightly(self, post_id: Str) -> Bool {
  @standings.get(post_id) is some(standing)
    and standing.commenter_count == @commenters.count_under(standing.posted)
}

// Call this whenever the member's comments on the post have changed.
fn State.update_commenter(edit self, post_id: Str, member_id: Str) {
  @list_commenter(post_id, member_id)
  standing = @standing(post_id)
  commenter_count = @commenters.count_under(standing.posted)
  if commenter_count != standing.commenter_count {
    @standings.put(post_id, Standing { ..standing, commenter_count })
  }
}

// Adds the member to the post's `commenters`, or takes them off, as their comments call for.
pub fn State.list_commenter(edit self, post_id: Str, member_id: Str) {
  number = @number_writer(member_id)
  key = (Int(@standing(post_id).posted), number)
  if not @is_commenter(post_id, member_id) {
    @commenters.remove(key)
  } else if not @commenters.has(key) {
    @commenters.insert(key, true)
  }
}

fn State.is_commenter(self, post_id: Str, member_id: Str) -> Bool {
  key = (post_id, member_id)
  @comments.count_by(it => it.commenter, key) > @hidden_comments.count_by(it => it.commenter, key)
    and @posts.read(post_id, post => post.byline.member_id != member_id) == true
}

// Returns how many of the post's commenters aren't suspended.
pub fn State.discussion(self, standing: Standing) -> Size {
  claim result == @discussion_of(standing)

  if standing.commenter_count == 0 or @suspensions.size() == 0 { return standing.commenter_count }
  keys = @commenters.all().under(standing.posted).keys()
  prove keys.all_distinct(key => key)
  prove every key in keys { @commenters_of(standing).has(key) }
  prove every key in @commenters_of(standing) { keys.has(key) }
  prove is_permutation(keys, @commenters_of(standing))
  prove keys.count(key => not @suspends(key.1)) == @discussion_of(standing)
  keys.count(key => not @is_writer_suspended(key.1))
}

pub spec fn State.discussion_of(self, standing: Standing) -> Size {
  opaque
  if standing.commenter_count == 0 or @suspensions.contents().size() == 0 {
    return standing.commenter_count
  }

  // A proof's tables have no limit, so this says that the count fits in a Size.
  min(@commenters_of(standing).count(key => not @suspends(key.1)), 1 << 56)
}

spec fn State.commenters_of(self, standing: Standing) -> [(Int, WriterNumber)] {
  claim result.all_distinct(key => key)
  claim every key: (Int, WriterNumber) {
    result.has(key) == (key.0 == standing.posted and @commenters.row(key) is not none)
  }

  @commenters.contents().keys().filter(key => key.0 == standing.posted)
}
