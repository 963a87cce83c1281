// Helpers for the tests in state/, which break each rule in `State.rules` on purpose. The routes
// never do, so nothing else would notice if a rule were weakened or removed.
import ./digest { Interest, Subscription }
import ./edition { Item, Section }
import ./schedule { Schedule }

fn sample_state() -> State {
  var sample = State {}
  sample.topics.insert("news", Topic { description: "" })
  sample.add_post("first", post_by("ann"))
  sample.add_comment("first", "1", comment_by("bo"))
  sample.add_post("spam", post_by("bo"))
  sample.decide("1", decision_by("ed", :post("spam")))
  sample.add_comment("spam", "1", comment_by("di"))
  sample.decide("1a", decision_by("ed", :comment("spam", "1")))
  sample.add_post("fine", post_by("bo"))
  sample.add_post("pills", post_by("eve"))
  sample.decide("1b", decision_by("ed", :member("eve")))
  sample.digests.insert("ann", digest_of("ann"))
  _ = sample.add_edition("ann", edition_of(["first"]))
  sample
}

fn byline_of(member_id: Str) -> Byline { Byline { member_id, name: member_id, at: Moment.epoch() } }

pub fn post_by(member_id: Str) -> Post {
  Post { topic: "news", byline: byline_of(member_id), title: "Hi", body: "" }
}

pub fn comment_by(member_id: Str, text: Str = "Yes") -> Comment {
  Comment { byline: byline_of(member_id), text }
}

fn decision_by(member_id: Str, target: Target, reason: Reason? = "Spam") -> Decision {
  Decision { byline: byline_of(member_id), target, reason }
}

fn digest_of(owner: Str) -> Private<Digest> {
  subscription = Subscription {
    topics: [Interest { topic: "news", weight: 1 }],
    length: 2,
    schedule: Schedule { repeat: :daily, hour: 8, time_zone: "UTC" },
  }

  Private(owner, Digest(subscription, Moment.epoch(), 0))
}

fn edition_of(post_ids: [Str]) -> Edition {
  items = post_ids.map(post_id => Item {
    post_id,
    title: "Hi",
    writer: "ann",
    discussion: 0,
    is_essential: false,
    is_carried: false,
  })

  section = Section { topic: "news", weight: 1, items, left_out: 0, owed: 0 }
  Edition { cutoff: Moment.epoch(), issued_at: Moment.epoch(), length: 9, sections: [section] }
}

// Saves an edition without recording its deliveries.
fn force_edition(edit state: State, number: Int, post_ids: [Str]) {
  state.editions.put(("ann", number), Private("ann", edition_of(post_ids)))
}

// Returns whether the rules let `user_id` make this edit to the sample. Ed is the only editor.
fn is_allowed(user_id: Str, make_edit: fn(edit State)) -> Bool {
  is_allowed_at(Moment.epoch(), user_id, make_edit)
}

fn is_allowed_at(now: Moment, user_id: Str, make_edit: fn(edit State)) -> Bool {
  is_allowed_from(sample_state(), now, user_id, make_edit)
}

fn is_allowed_from(before: State, now: Moment, user_id: Str, make_edit: fn(edit State)) -> Bool {
  role = if user_id == "ed" { access.editor_role } else { 0 }
  var after = copy before, tx = saved_state.fake_tx(user_id, now, role)
  make_edit(edit after)
  saved_state.run_rules(before, after, edit tx)
  tx.broken_rule is none
}

fn change_digest(edit state: State, change: fn(edit Digest)) {
  viewer = access.writer_for(saved_state.fake_tx("ann", Moment.epoch()))
  var changed = viewer.digest(state) else panic("Ann subscribes")
  change(edit changed)
  state.digests.put("ann", Private("ann", changed))
}

const anns_cutoff = Moment.epoch() + 8h

fn move_cutoff(edit state: State) {
  change_digest(edit state, it => { it.next_cutoff = anns_cutoff + 24h })
}

// Returns whether the rules allow this edit in the change that takes Ann past her cutoff.
fn is_allowed_at_cutoff(make_edit: fn(edit State)) -> Bool {
  is_allowed_at(anns_cutoff, "ann", state => {
    make_edit(edit state)
    move_cutoff(edit state)
  })
}

// Like `is_allowed_at_cutoff`, while Ann is suspended.
fn is_allowed_at_skipped_cutoff(make_edit: fn(edit State)) -> Bool {
  var before = sample_state()
  before.decide("2", decision_by("ed", :member("ann")))
  is_allowed_from(before, anns_cutoff, "ann", state => {
    make_edit(edit state)
    move_cutoff(edit state)
  })
}
