import json
import server/scenarios { Reply, anonymous }
import ./scenes { sign_up, with_server }

with scenarios

test "a member is an editor from their appointment until their dismissal" {
  with_server(() => {
    (admin, ed) = (scenes.log_in("root"), sign_up("ed"))
    expect admin.put("/editors/ed", "").status() == 204
    expect ed.post("/topics", `{"name":"art"}`).status() == 201
    expect admin.delete("/editors/ed").status() == 204
    expect ed.post("/topics", `{"name":"news"}`).status() == 403
  })
}

test "only an admin appoints editors, and can't demote themselves" {
  with_server(() => {
    (admin, ed, _) = (scenes.log_in("root"), sign_up("ed"), sign_up("ann"))
    expect admin.put("/editors/ed", "").status() == 204
    expect ed.put("/editors/ann", "").status() == 403
    expect admin.put("/editors/nobody", "").status() == 404
    expect admin.delete("/editors/root").status() == 403
  })
}

fn send_name(path: Str, name: Str) -> Reply {
  anonymous()
    .post(path, json.object().put("name", name).put("password", "a long password").finish())
}

fn expect_refused(name: Str) {
  reply = send_name("/join", name)
  expect reply.status() == 400 and reply.text_at("error") == "bad_name"
  expect send_name("/login", name).status() == 401
}

fn expect_accepted(name: Str) { expect send_name("/join", name).text_at("name") == name }

test "nobody joins under a name that's made to look like the admin's" {
  with_server(() => {
    for o in ["\u{43e}", "\u{3bf}", "\u{585}"] { expect_refused("r{o}{o}t") }
    expect_refused("\u{ff52}\u{ff4f}\u{ff4f}\u{ff54}")
    for name in ["José", "Иван 2", "王小明abc", "r00t"] { expect_accepted(name) }
  })
}

test "joining without one name that can be read gives bad_name" {
  with_server(() => {
    for body in [
      "",
      "[",
      `{}`,
      `{"name":5}`,
      `{"name":"a","name":"b","password":"a long password"}`,
    ] {
      reply = anonymous().post("/join", body)
      expect reply.status() == 400 and reply.text_at("error") == "bad_name"
    }
  })
}

type Kind = latin | look_alike | full_width | other

// Both ends of each range that matters, and the characters just outside them that a name may have.
table Letter        | spelling: Str | kind: Kind {
  before_capital_a  | "@"           | :other
  capital_a         | "A"           | :latin
  capital_z         | "Z"           | :latin
  after_capital_z   | "["           | :other
  before_a          | "`"           | :other
  a                 | "a"           | :latin
  z                 | "z"           | :latin
  after_z           | "\{"          | :other
  digit             | "0"           | :other
  accented          | "é"           | :other
  before_greek      | "\u{36f}"     | :other
  first_greek       | "\u{370}"     | :look_alike
  cyrillic          | "\u{43e}"     | :look_alike
  last_armenian     | "\u{58f}"     | :look_alike
  after_armenian    | "\u{590}"     | :other
  chinese           | "王"          | :other
  before_full_width | "\u{ff00}"    | :other
  first_full_width  | "\u{ff01}"    | :full_width
  last_full_width   | "\u{ff5e}"    | :full_width
  after_full_width  | "\u{ff5f}"    | :other
  smile             | "😀"          | :other
}

test "a name is refused just if it mixes alphabets or has a full-width character" {
  first = each(Letter.all)
  with_server(() => {
    for last in Letter.all {
      // The digits keep the two apart, and tell names that differ only in case from each other.
      name = "{Int(first)}{first.spelling}{Int(last)}{last.spelling}"
      kinds = [first.kind, last.kind]
      if kinds.has(:full_width) or (kinds.has(:latin) and kinds.has(:look_alike)) {
        expect_refused(name)
      } else {
        expect_accepted(name)
      }
    }
  })
}

test "a member whose name looks like an email address can't be appointed" {
  with_server(() => {
    (root, eve) = (scenes.admin_with_topics(["news", "art"]), sign_up("eve@example.org"))
    expect root.put("/editors/eve@example.org", "").status() == 404
    expect eve.post("/topics", `{"name":"cars"}`).status() == 403
  })
}

test "a weak password gives bad_password, unless the name is a look-alike" {
  with_server(() => {
    for (name, code) in [("dee", "bad_password"), ("r\u{43e}\u{43e}t", "bad_name")] {
      reply =
        anonymous().post("/join", json.object().put("name", name).put("password", "x").finish())
      expect reply.status() == 400 and reply.text_at("error") == code
    }
  })
}
