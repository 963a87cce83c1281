// Reads the list while other changes overtake the request. That takes a store and a server of its
// own, so the list's ordinary tests are in moderation.tests.
import server/members
import server/saved_state_disk
import server/scenarios
import ./accounts
import ./scenes { log_in, sign_up, suspend }

with scenarios

// How many of a request's looks at the store come before Eve joins, and before she's suspended.
data Timing is http.Query { joins_after: Int, suspended_after: Int }

// Another core can save changes between any two of those looks, but a scene only switches tasks at
// a wait. So this store answers the early ones with what it held before Eve came.
type Overtaken {
  timing: Timing,
  early_state: Frozen<State>,
  early_accounts: Frozen<Members>,
  looks: Int = 0,
}

Overtaken is saved_state.Store<State> {
  fn state(edit self) -> Frozen<State> {
    @looks += 1
    if @looks <= @timing.suspended_after { @early_state } else { database.state() }
  }

  fn members(edit self) -> Frozen<Members> {
    @looks += 1
    if @looks <= @timing.joins_after { @early_accounts } else { database.members() }
  }

  forward jobs, upload_folder, number, turn, take_step, tend_engine
}

// Serves the list from an Overtaken store, at GET /overtaken.
fn serve_overtaken() {
  with saved_state.Store = saved_state_disk.open(database) {
    members.add_admin_from_env("ADMIN_NAME", "ADMIN_PASSWORD", database, role: access.admin_role)
    (early_state, early_accounts) = (database.state(), database.members())
    http.serve(
      "127.0.0.1",
      scenarios.port,
      http.Config { staff_role: access.admin_role },
      request => members.identify_caller(request, database.members()),
      access.refusal,
      router => {
        accounts.add_routes(edit router)
        add_routes(edit router)
        router.read("GET /overtaken", (editor: Editor, request: Request, timing: Timing) => {
          with saved_state.Store = Overtaken { timing, early_state, early_accounts } {
            list(editor, request, PageQuery {})
          }
        })
      },
      store: database.upkeep(),
    )
  }
}

fn overtaken_main() -> u8 {
  serve_overtaken() catch _ { return 1 }
  0
}

test "the list is from before or after a member joins and is suspended, whenever those fall" {
  scenarios.run(overtaken_main, settings: scenes.admin_settings, () => {
    root = log_in("root")
    before = root.get("/moderation").body
    _ = sign_up("eve")
    suspend(root, "eve")
    expect entries(root) == [`{"editor":"root","action":"suspend","reason":"Spam","member":"eve"}`]
    after = root.get("/moderation").body

    var seen = Set<Text>()
    for joins_after in 0..4 {
      for suspended_after in joins_after..4 {
        reply = root.get("/overtaken?joins_after={joins_after}&suspended_after={suspended_after}")
        expect reply.status() == 200
        seen.add(reply.body)
      }
    }

    expect seen == Set.of([before, after])
  })
}
