// Each reader's choice of topics, length and schedule.
import error
import json { Json }
import server/http { Request, Response, SignedIn }
import server/private_rows { Private }
import server/saved_state { Tx }
import server/verbs { Verbs }
import ./access
import ./digest { Digest, Interest, Subscription }
import ./issuing
import ./schedule { Schedule }
import ./state { State, database }

pub fn add_routes(edit router: http.Router<Text>) {
  router.read("GET /subscription", show)
  router.write("PUT /subscription", save)
  router.write("DELETE /subscription", stop)
}

pub data SubscriptionView is Json {
  topics: List<Interest>,
  length: Int,
  schedule: Schedule,
  next_cutoff: Moment,
}

fn view(digest: Digest) -> SubscriptionView {
  Subscription { topics, length, schedule } = digest.subscription
  SubscriptionView { topics, length, schedule, next_cutoff: digest.next_cutoff }
}

fn show(caller: SignedIn<Text>, request: Request) -> SubscriptionView {
  database.read(request, state => subscription_for(access.viewer_for(caller), state))
}

pub fn subscription_for(viewer: access.Viewer, state: State) -> SubscriptionView {
  view(error.found(viewer.digest(state)))
}

fn save(caller: SignedIn<Text>, request: Request, wanted: Subscription) -> Response {
  database.write(request, caller, (state, tx) => {
    http.json_of(200, view(set_subscription(edit state, tx, wanted)))
  })
}

fn stop(caller: SignedIn<Text>, request: Request) -> Response {
  database.write(request, caller, (state, tx) => {
    end_subscription(edit state, tx)
    http.empty(204)
  })
}

pub fn set_subscription(edit state: State, tx: Tx, wanted: Subscription) -> Digest {
  claim if succeeds {
    identical(access.writer_for(tx).digest(state), some(result))
      and result.subscription == wanted
      and result.next_cutoff > tx.now
  }

  claim if succeeds { issuing.edits_only_own_rows(old state, state, tx) }
  claim if succeeds
      and access.writer_for(tx).digest(old state) is some(was)
      and (tx.now < was.next_cutoff or issuing.is_reader_suspended(old state, tx.user_id)) {
    result.seen_through == was.seen_through and result.memory == was.memory
  }

  all_exist = wanted.topics.all(interest => state.topics.has(interest.topic))
  error.check(all_exist, "One of those topics doesn't exist.", code: "unknown_topic")

  // A cutoff that has passed belongs to the old subscription, and moving it would lose an edition.
  issuing.issue_if_due(edit state, tx)
  digest = match access.writer_for(tx).digest(state) {
    some(current) => current.changed_to(wanted, tx.now)
    none => Digest(wanted, tx.now, state.latest)
  }

  state.digests.put(tx.user_id, Private(tx.user_id, digest))
  digest
}

pub fn end_subscription(edit state: State, tx: Tx) {
  issuing.issue_if_due(edit state, tx)
  state.digests.remove(tx.user_id)
}
