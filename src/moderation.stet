// Hiding spam and abuse, suspending their writers, and the list of what the editors have decided.
part moderation_list

import error
import json { Json }
import server/http { Request, Response }
import server/members { Members }
import server/saved_state { Tx }
import server/verbs { Verbs }
import ./access { Editor }
import ./paging { Listing, PageQuery, listing }
import ./state { Decision, Reason, State, Target, byline_for, database, state_and_accounts }

pub fn add_routes(edit router: http.Router<Text>) {
  router.write("PUT /posts/:id/hidden", hide_post)
  router.write("DELETE /posts/:id/hidden", unhide_post)
  router.write("PUT /posts/:id/comments/:comment/hidden", hide_comment)
  router.write("DELETE /posts/:id/comments/:comment/hidden", unhide_comment)
  router.write("PUT /members/:name/suspended", suspend_member)
  router.write("DELETE /members/:name/suspended", reinstate_member)
  router.read("GET /moderation", list)
}

data Grounds is Json { reason: Reason }

fn hide_post(editor: Editor, request: Request, id: Str, grounds: Grounds) -> Response {
  decide_on_post(editor, request, id, grounds.reason)
}

fn unhide_post(editor: Editor, request: Request, id: Str) -> Response {
  decide_on_post(editor, request, id, none)
}

fn decide_on_post(editor: Editor, request: Request, id: Str, reason: Reason?) -> Response {
  database.write(request, editor.caller, (state, tx) => {
    if not state.posts.has(id) { fail error.not_found() }
    decide(edit state, edit tx, :post(id), reason)
  })
}

fn hide_comment(
  editor: Editor,
  request: Request,
  id: Str,
  comment: Str,
  grounds: Grounds,
) -> Response {
  decide_on_comment(editor, request, id, comment, grounds.reason)
}

fn unhide_comment(editor: Editor, request: Request, id: Str, comment: Str) -> Response {
  decide_on_comment(editor, request, id, comment, none)
}

fn decide_on_comment(
  editor: Editor,
  request: Request,
  post_id: Str,
  id: Str,
  reason: Reason?,
) -> Response {
  database.write(request, editor.caller, (state, tx) => {
    if not state.comments.has((post_id, id)) { fail error.not_found() }
    decide(edit state, edit tx, :comment(post_id, id), reason)
  })
}

fn suspend_member(editor: Editor, request: Request, name: Str, grounds: Grounds) -> Response {
  decide_on_member(editor, request, name, grounds.reason)
}

fn reinstate_member(editor: Editor, request: Request, name: Str) -> Response {
  decide_on_member(editor, request, name, none)
}

fn decide_on_member(editor: Editor, request: Request, name: Str, reason: Reason?) -> Response {
  database.write(request, editor.caller, (state, tx) => {
    // The editor means whoever posts under this name, even if it's an address that isn't theirs.
    member = error.found(tx.members.any_by_name(name))
    if reason is not none and not access.may_be_suspended(member.role) {
      fail error.conflict("An editor or an admin can't be suspended.", code: "editor")
    }

    decide(edit state, edit tx, :member(member.id), reason)
  })
}

fn decide(edit state: State, edit tx: Tx, target: Target, reason: Reason?) -> Response {
  tx.allow_when_full()  // A flood of spam may be what filled it.
  state.decide(tx.new_id(), Decision { byline: byline_for(tx), target, reason })
  http.empty(204)
}
