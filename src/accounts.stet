// Signing up, logging in and out, and appointing editors.
import error
import server/http { Anyone, NoLimit, Request, Response, SignedIn, Staff }
import server/members
import server/saved_state { Tx }
import server/verbs { Verbs }
import ./access
import ./state { database }

pub fn add_routes(edit router: http.Router<Text>) {
  router.write("POST /logout", log_out)
  router.write("PUT /editors/:name", appoint_editor)
  router.write("DELETE /editors/:name", dismiss_editor)

  // These hash a password, so they get a longer time limit.
  router.with(members.slow, group => {
    group.write("POST /join", join)
    group.write("POST /login", log_in)
  })
}

// server/members limits the rate of these two itself.
fn join(_: Anyone<NoLimit>, request: Request) -> Response {
  if is_look_alike(members.login_in(request, "name").name) {
    fail error.bad_request(
      "A name can't mix a to z with Greek, Cyrillic or Armenian, or have full-width characters.",
      code: "bad_name",
    )
  }

  members.sign_up_by_name(request, database)
}

fn log_in(_: Anyone<NoLimit>, request: Request) -> Response {
  members.log_in_by_name(request, database)
}

// Returns whether the name has one of the easiest ways to pass for somebody else's.
fn is_look_alike(name: Str) -> Bool {
  has_latin = name.chars.any(it => it is 'a'..='z' | 'A'..='Z')
  has_greek_to_armenian = name.chars.any(it => it is '\u{370}'..='\u{58f}')
  has_full_width = name.chars.any(it => it is '\u{ff01}'..='\u{ff5e}')
  (has_latin and has_greek_to_armenian) or has_full_width
}

fn log_out(caller: SignedIn<Text>, request: Request) -> Response {
  members.log_out(request, caller, database)
}

fn appoint_editor(admin: Staff<Text>, request: Request, name: Str) -> Response {
  permission = members.as_staff(admin)
  database.write(request, admin, (state, tx) => {
    // A member of any name can be suspended, so this also finds those whom `set_role` doesn't.
    if tx.members.any_by_name(name) is some(member) and state.is_member_suspended(member.id) {
      fail error.conflict("That member is suspended.", code: "suspended")
    }

    set_role(edit tx, name, access.editor_role, permission)
  })
}

fn dismiss_editor(admin: Staff<Text>, request: Request, name: Str) -> Response {
  permission = members.as_staff(admin)
  database.write(request, admin, (_, tx) => set_role(edit tx, name, access.member_role, permission))
}

// A name that looks like an email address isn't found. Anyone could have joined under it, since
// nothing confirms that the address is theirs.
fn set_role(edit tx: Tx, name: Str, role: Int, permission: members.Permission) -> Response {
  member = error.found(tx.members.by_name(name))
  members.set_role(edit tx, member.id, role, permission, database)
  http.empty(204)
}
