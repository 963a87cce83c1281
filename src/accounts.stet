// Signing up, logging in and out, and appointing editors.
import error
import server/http { Anyone, NoLimit, Request, Response, SignedIn, Staff }
import server/members
import server/verbs { Verbs }
import ./access
import ./state { database }

pub fn add_routes(edit router: http.Router<Text>) {
  router.write("POST /logout", log_out)
  router.write("PUT /editors/:name", appoint_editor)
  router.write("DELETE /editors/:name", dismiss_editor)

  // These hash a password, so they get a longer time limit.
  router.with(members.slow, group => {
    group.write("POST /join", join)
    group.write("POST /login", log_in)
  })
}

// server/members limits the rate of these two itself.
fn join(_: Anyone<NoLimit>, request: Request) -> Response {
  if is_look_alike(members.login_in(request, "name").name) {
    fail error.bad_request(
      "A name can't mix a to z with Greek, Cyrillic or Armenian, or have full-width characters.",
      code: "bad_name",
    )
  }

  members.sign_up_by_name(request, database)
}

fn log_in(_: Anyone<NoLimit>, request: Request) -> Response {
  members.log_in_by_name(request, database)
}

// Returns whether the name has one of the easiest ways to pass for somebody else's.
fn is_look_alike(name: Str) -> Bool {
  has_latin = name.chars.any(it => it is 'a'..='z' | 'A'..='Z')
  has_greek_to_armenian = name.chars.any(it => it is '\u{370}'..='\u{58f}')
  has_full_width = name.chars.any(it => it is '\u{ff01}'..='\u{ff5e}')
  (has_latin and has_greek_to_armenian) or has_full_width
}

fn log_out(caller: SignedIn<Text>, request: Request) -> Response {
  members.log_out(request, caller, database)
}

fn appoint_editor(admin: Staff<Text>, request: Request, name: Str) -> Response {
  set_role(admin, request, name, access.editor_role)
}

fn dismiss_editor(admin: Staff<Text>, request: Request, name: Str) -> Response {
  set_role(admin, request, name, access.member_role)
}

fn set_role(admin: Staff<Text>, request: Request, name: Str, role: Int) -> Response {
  permission = members.as_staff(admin)
  database.write(request, admin, (state, tx) => {
    is_suspended =
      tx.members.any_by_name(name) is some(named) and state.is_member_suspended(named.id)
    if is_suspended and not access.may_be_suspended(role) {
      fail error.conflict("That member is suspended.", code: "suspended")
    }

    member = error.found(tx.members.by_name(name))
    members.set_role(edit tx, member.id, role, permission, database)
    http.empty(204)
  })
}
