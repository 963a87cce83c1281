// Who may do what. Every member may read, post and comment. Editors also add topics, flag posts,
// and decide what's hidden, which only they may read. An admin also appoints editors. A reader's
// digest is theirs alone, even from an admin.
import error
import json
import server/http
import server/private_rows { Private, Reader }
import server/saved_state { Tx }
import server/verbs
import ./digest { Digest }
import ./edition { Edition }
import ./state { State }

pub const member_role = 0
pub const editor_role = 1
pub const admin_role = 2

pub type Editor = verbs.HasRole<Text, editor_role>

pub fn may_read(caller: http.SignedIn<Text>, is_hidden: Bool) -> Bool {
  not is_hidden or caller.role >= editor_role
}

// Fails unless the post exists, and the caller may read it.
pub fn permit_reading(caller: http.SignedIn<Text>, state: State, post_id: Str) {
  claim succeeds
    == (state.standings.row(post_id) is some(it)
      and (caller.role >= editor_role or not state.hides(it)))

  standing = error.found(state.standings.get(post_id))
  if not may_read(caller, state.is_post_hidden(standing)) { fail hidden_post() }
}

// Fails if whoever the change is for is suspended, and tells them why.
pub fn permit_writing(state: State, tx: Tx) {
  reason = state.suspensions.get(tx.user_id) else return
  fail error.with_sentence(error.forbidden(code: "suspended"), "You're suspended", [
    ("reason", reason),
  ])
}

// Returns the response for any failure. An error's own message is logged, so it can't hold an
// editor's words, and this adds them.
pub fn refusal(request: http.Request, failure: error.Error) -> http.Response {
  if failure.client_code() == "suspended"
      and failure.sentence() is some((sentence, [(_, reason)])) {
    body = json.object().put("error", "suspended").put("message", "{sentence}: {reason}")
    return http.json(failure.status, body.finish())
  }

  http.coded_errors(request, failure)
}

// Fails unless the writer may write, and the post exists and isn't hidden. Not even an editor
// comments on one that is.
pub fn permit_commenting(state: State, tx: Tx, post_id: Str) {
  permit_writing(state, tx)
  if state.is_post_hidden(error.found(state.standings.get(post_id))) { fail hidden_post() }
}

fn hidden_post() -> error.Error { error.new(410, "That post is hidden.", code: "hidden") }

pub fn may_be_suspended(role: Int) -> Bool { role < editor_role }

// The right to read one member's private rows.
pub check Viewer { reader: Reader }

pub fn viewer_for(caller: http.SignedIn<Text>) -> Viewer {
  claim result.reader.owner == caller.id

  Viewer { reader: private_rows.read_as(caller.id) }
}

// Returns the Viewer of whoever a change is for, which a handler can't set.
pub fn writer_for(tx: Tx) -> Viewer {
  claim result.reader.owner == tx.user_id

  Viewer { reader: private_rows.read_as(tx.user_id) }
}

pub fn Viewer.id(self) -> Str { @reader.owner }

// Returns none if the row is someone else's.
pub fn Viewer.open<T: Copy + Owned>(self, stored: Private<T>) -> T? {
  claim (result is not none) == (stored.owner == @reader.owner)

  stored.read(@reader)
}

// Returns none if they don't subscribe.
pub fn Viewer.digest(self, state: State) -> Digest? {
  claim match state.digests.row(@reader.owner) {
    some(stored) => identical(result, @open(stored))
    none => result is none
  }

  @open(try state.digests.get(@id()))
}

pub fn Viewer.edition(self, state: State, number: Int) -> Edition? {
  claim match state.editions.row((@id(), number)) {
    some(stored) => identical(result, @open(stored))
    none => result is none
  }

  @open(try state.editions.get((@id(), number)))
}
