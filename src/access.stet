// Who may do what. Every member may read, post and comment. Editors also add topics and flag posts,
// and an admin also appoints editors. A reader's digest is theirs alone, even from an admin.
import server/http
import server/private_rows { Private, Reader }
import server/saved_state { Tx }
import server/verbs
import ./digest { Digest }
import ./edition { Edition }
import ./state { State }

pub const member_role = 0
pub const editor_role = 1
pub const admin_role = 2

pub type Editor = verbs.HasRole<Text, editor_role>

// The right to read one member's private rows.
pub check Viewer { reader: Reader }

pub fn viewer_for(caller: http.SignedIn<Text>) -> Viewer {
  claim result.reader.owner == caller.id

  Viewer { reader: private_rows.read_as(caller.id) }
}

// Returns the Viewer of whoever a change is for, which a handler can't set.
pub fn writer_for(tx: Tx) -> Viewer {
  claim result.reader.owner == tx.user_id

  Viewer { reader: private_rows.read_as(tx.user_id) }
}

pub fn Viewer.id(self) -> Str { @reader.owner }

// Returns none if the row is someone else's.
pub fn Viewer.open<T: Copy + Owned>(self, stored: Private<T>) -> T? {
  claim (result is not none) == (stored.owner == @reader.owner)

  stored.read(@reader)
}

// Returns none if they don't subscribe.
pub fn Viewer.digest(self, state: State) -> Digest? {
  claim match state.digests.row(@reader.owner) {
    some(stored) => identical(result, @open(stored))
    none => result is none
  }

  @open(try state.digests.get(@id()))
}

pub fn Viewer.edition(self, state: State, number: Int) -> Edition? {
  claim match state.editions.row((@id(), number)) {
    some(stored) => identical(result, @open(stored))
    none => result is none
  }

  @open(try state.editions.get((@id(), number)))
}
