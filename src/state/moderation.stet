// Editors' decisions, and what's hidden by them.
part of state

pub type Reason = Text
  where not it.is_blank() and it.char_count() <= 200, "must be 1 to 200 characters, and not blank"

pub type Target = post(id: Text) | comment(post_id: Text, id: Text) | member(id: Text)

// What an editor did. With a reason it hides or suspends its target, and without one it undoes
// that.
pub data Decision { byline: Byline, target: Target, reason: Reason? }

// A hidden comment's row is its writer's id. `commenter` is by post and member.
pub data HiddenCommentIndexes { commenter: store.Index<(Text, Text)> }

pub HiddenCommentIndexes is store.Indexes<(Text, Text), Text> {
  fn add_keys(edit self, key: (Text, Text), member_id: Text) { @commenter.add((key.0, member_id)) }
}

fn guard_moderation(before: State, after: State, edit tx: Tx) {
  State { posts, standings, comments, hidden_comments, suspensions, decisions, .. } = after
  is_editor = tx.role >= access.editor_role

  editors_decide = decisions.all_changes(before.decisions, (_, was, decision) => {
    is_editor and was is none and decision?.byline.member_id == tx.user_id
  })

  tx.guard_rule("a decision is added by its editor, and never changes", editors_decide)

  all_decided = standings.all_changes(before.standings, (id, _, _) => {
    after.follows_decision(before, :post(id))
  })
    and hidden_comments.all_changes(before.hidden_comments, ((post_id, id), _, _) => {
      after.follows_decision(before, :comment(post_id, id))
    })
    and suspensions.all_changes(before.suspensions, (id, _, _) => {
      after.follows_decision(before, :member(id))
    })

  tx.guard_rule("nothing is hidden or brought back without a decision", all_decided)

  writes_nothing = posts.all_changes(before.posts, (_, _, _) => false)
    and comments.all_changes(before.comments, (_, _, _) => false)
  tx.guard_rule(
    "a suspended member neither posts nor comments",
    writes_nothing or not after.is_member_suspended(tx.user_id),
  )
}

// Returns whether the target is as it was before this change, or as a new decision says.
fn State.follows_decision(self, before: State, target: Target) -> Bool {
  hides = @is_hidden_singly(target)
  hides == before.is_hidden_singly(target)
    or not @decisions.all_changes(before.decisions, (_, _, decision) => {
      decision?.target != target or (decision?.reason is not none) != hides
    })
}

// Carries out the decision and lists it, unless it asks for what's already so.
pub fn State.decide(edit self, id: Str, take decision: Decision) {
  hides = decision.reason is not none
  if @is_hidden_singly(decision.target) == hides { return }

  match decision.target {
    :post(post_id) =>
      @standings.put(post_id, Standing { ..@standing(post_id), is_hidden_singly: hides })
    :comment(post_id, comment_id) => @set_comment_hidden(post_id, comment_id, hides)
    :member(member_id) => match decision.reason {
      some(reason) => @suspensions.put(member_id, reason)
      none => @suspensions.remove(member_id)
    }
  }

  @decisions.insert(id, decision)
}

fn State.set_comment_hidden(edit self, post_id: Str, id: Str, hides: Bool) {
  member_id = error.found(@comments.read((post_id, id), comment => comment.byline.member_id))
  if hides {
    @hidden_comments.put((post_id, id), member_id)
  } else {
    @hidden_comments.remove((post_id, id))
  }

  @update_commenter(post_id, member_id)
}

// Returns whether a decision about just this target is in force. For a member, that's a suspension.
fn State.is_hidden_singly(self, target: Target) -> Bool {
  match target {
    :post(id) => @standings.get(id)?.is_hidden_singly == true
    :comment(post_id, id) => @hidden_comments.has((post_id, id))
    :member(id) => @is_member_suspended(id)
  }
}

// A suspension changes no other row, so that it covers any number at once. These two apply it,
// as does `discussion`.
pub fn State.is_post_hidden(self, standing: Standing) -> Bool {
  claim result == @hides(standing)

  standing.is_hidden_singly or @is_writer_suspended(standing.writer)
}

pub fn State.is_comment_hidden(self, key: (Text, Text), comment: Comment) -> Bool {
  @is_member_suspended(comment.byline.member_id) or @hidden_comments.has(key)
}

pub fn State.is_member_suspended(self, member_id: Str) -> Bool {
  claim result == (@suspensions.row(member_id) is not none)

  @suspensions.has(member_id)
}

fn State.is_writer_suspended(self, writer: WriterNumber) -> Bool {
  claim result == @suspends(writer)

  @suspensions.size() > 0
    and (@writers.read(writer, id => @is_member_suspended(id))
      else panic("each writer has a number"))
}

pub spec fn State.hides(self, standing: Standing) -> Bool {
  opaque
  standing.is_hidden_singly or @suspends(standing.writer)
}

spec fn State.suspends(self, writer: WriterNumber) -> Bool {
  @writers.row(writer) is some(id) and @suspensions.row(id) is not none
}
