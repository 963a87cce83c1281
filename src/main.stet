// A service that assembles each reader's daily or weekly digest. state.stet has the data and the
// rules that every change obeys, and access.stet says who may do what.

import cores
import settings
import system
import server/auth
import server/config
import server/http
import server/members
import server/private_rows
import server/saved_state
import server/saved_state_disk
import ./access
import ./accounts
import ./backfill
import ./comments
import ./editions
import ./moderation
import ./posts
import ./privacy
import ./state { database }
import ./subscriptions
import ./topics

// A private row is only read for its owner: when they've signed in, or in a change made for them.
claim never uses private_rows.read_as except [access.viewer_for, access.writer_for]

fn add_routes(edit router: http.Router<Text>) {
  accounts.add_routes(edit router)
  topics.add_routes(edit router)
  posts.add_routes(edit router)
  comments.add_routes(edit router)
  moderation.add_routes(edit router)
  subscriptions.add_routes(edit router)
  editions.add_routes(edit router)
  router.health("/healthz", () => not editions.are_late(database.state(), Clock.now()))
}

fn sign_in(request: http.SignInRequest) -> auth.SignIn<Text> {
  members.identify_caller(request, database.members())
}

// HOSTS lists the names that the server answers to, and DATA is the folder for its data.
fn main() {
  system.private_file_modes()  // so that this machine's other users can't read what it saves
  host = settings.host("HOST") else "127.0.0.1"
  port = settings.port("PORT") else 8080

  http_config = http.Config {
    max_body: 131_072,  // The longest post fits, even if every character is escaped.
    staff_role: access.admin_role,
    logged_params: ["id"],  // The log shows each write's :id, so it mustn't be a secret.
  }

  // Check the settings first, since opening the data may upgrade it, and that can't be undone.
  http_config.validate(host)
  with saved_state.Store = saved_state_disk.open(database) {
    backfill.run()
    members.add_admin_from_env("ADMIN_NAME", "ADMIN_PASSWORD", database, role: access.admin_role)
    cores.each(config.core_count(port), _ => {
      http.serve(
        host,
        port,
        http_config,
        sign_in,
        access.refusal,
        add_routes,
        store: database.upkeep(),
      )
    })
  }
}
