// Compares a reader's editions with a plain model, which is written from README.md and NOTES.md and
// tracks each post by itself. Its Ledger says how the topics share the places.
import random
import server/saved_state { Tx }
import ./access
import ./digest { Interest, Subscription }
import ./edition { Edition, Item, Quote }
import ./issuing
import ./ledger { Ledger, Supply }
import ./plain_excerpt
import ./schedule { Schedule }
import ./shares { Weight }
import ./state { Byline, Comment, Decision, Post, State, Target, Topic }
import ./subscriptions

type TopicId = art | news | sport
type Member = al | bo | cy
type Short = Int where 1 <= it <= 4

// The reader lists `first`, and then each of the `others` that isn't listed yet.
data Choice {
  first: (TopicId, Weight),
  others: List<(TopicId, Weight)>,
  length: Short,
  is_late: Bool,
}

// A u8 picks one of the latest posts.
type Step =
  | post(TopicId, Member)
  | burst(TopicId, Member)
  | comment(u8, Member)
  | flag(u8)
  | unflag(u8)
  | hide(u8)
  | unhide(u8)
  | hide_comment(u8, which: u8)
  | unhide_comment(u8, which: u8)
  | suspend(Member)
  | reinstate(Member)
  | suspend_reader
  | reinstate_reader
  | choose(Choice)
  | stop
  | cutoff
  | outage

type Age = new | missed_once | past

data ModelComment { id: Text, member: Member, is_hidden: Bool = false }

data ModelPost {
  id: Text,
  topic: Text,
  writer: Member,
  body: Text,
  age: Age,
  comments: List<ModelComment> = [],
  is_flagged: Bool = false,
  posted_turn: Int,
  flagged_turn: Int = 0,
  is_awaited: Bool = false,  // The reader has followed its topic ever since it was flagged.
  has_waited: Bool = false,  // There's been an edition since it was flagged.
  was_shown: Bool = false,
  is_hidden: Bool = false,
}

fn ModelComment.text(self) -> Text { " Re\t{@id}".repeat(1 + 20 * Int(@member)) }

fn ModelPost.turn(self) -> Int {
  if @is_flagged { @flagged_turn } else { @posted_turn }
}

type World {
  state: State = State(),
  now: Moment = Moment.from_seconds(1_800_000_000),
  posts: List<ModelPost> = [],
  wanted: Subscription? = none,
  issued: Int = 0,
  turns: Int = 0,  // how many times anyone has posted or flagged
  ledger: Ledger = Ledger(),
  suspended: List<Member> = [],
  is_reader_suspended: Bool = false,
}

fn World.latest_comment(self, post: ModelPost) -> Quote? {
  last = try post.comments.last_where(
    it => it.member != post.writer and not @suspended.has(it.member) and not it.is_hidden
  )
  Quote { writer: "Mx {last.member.name}", excerpt: plain_excerpt.of(last.text()) }
}

fn World.discussion(self, post: ModelPost) -> Int {
  Member.all.count(
    member => member != post.writer
      and not @suspended.has(member)
      and post.comments.any(it => it.member == member and not it.is_hidden)
  )
}

fn World.is_on_offer(self, post: ModelPost) -> Bool {
  if post.was_shown or post.is_hidden or @suspended.has(post.writer) { return false }
  if post.is_flagged { return post.is_awaited }
  post.age is :new or (post.age is :missed_once and @discussion(post) > 0)
}

// No two posts have the same turn, so just one of any two beats the other.
fn World.beats(self, post: ModelPost, other: ModelPost) -> Bool {
  if post.is_flagged != other.is_flagged { return post.is_flagged }
  if @discussion(post) != @discussion(other) { return @discussion(post) > @discussion(other) }
  post.turn() < other.turn()
}

fn World.item(self, post: ModelPost) -> Item {
  Item {
    post_id: post.id,
    title: "About {post.id}",
    writer: "Mx {post.writer.name}",
    discussion: @discussion(post),
    is_essential: post.is_flagged,
    is_carried: if post.is_flagged { post.has_waited } else { post.age is :missed_once },
    excerpt: plain_excerpt.of(post.body),
    latest_comment: @latest_comment(post),
  }
}

fn World.tx(self) -> Tx { saved_state.fake_tx("ann", @now) }

fn World.byline(self, member: Member) -> Byline {
  Byline { member_id: member.name, name: "Mx {member.name}", at: @now }
}

fn World.post(edit self, topic: TopicId, writer: Member) {
  if @suspended.has(writer) { return }
  id = "p{@posts.size}"
  body = "On\n{id} ".repeat(@posts.size * 13 % 40)  // Some are empty, and some too long to show.
  @state.add_post(id, Post {
    topic: topic.name,
    byline: @byline(writer),
    title: "About {id}",
    body,
  })

  @turns += 1
  @posts.push(ModelPost { id, topic: topic.name, writer, body, age: :new, posted_turn: @turns })
}

fn World.recent(self, pick: u8) -> Int { @posts.size - 1 - Int(pick) % min(@posts.size, 8) }

fn World.comment(edit self, at: Int, member: Member) {
  if @suspended.has(member) { return }
  id = @posts[at].comments.size.zero_pad(6)  // Ids rise, as the server's do.
  comment = ModelComment { id, member }
  @state.add_comment(@posts[at].id, id, Comment { byline: @byline(member), text: comment.text() })
  @posts[at].comments.push(comment)
}

fn World.set_flag(edit self, at: Int, is_flagged: Bool) {
  @state.set_essential(@posts[at].id, is_flagged)
  if is_flagged and not @posts[at].is_flagged {
    @turns += 1
    @posts[at].flagged_turn = @turns
    @posts[at].is_awaited = true
    @posts[at].has_waited = false
  }

  @posts[at].is_flagged = is_flagged
}

fn World.decide(edit self, target: Target, hides: Bool) {
  byline = Byline { member_id: "ed", name: "Mx ed", at: @now }
  id = @state.decisions.size().zero_pad(6)
  @state.decide(id, Decision { byline, target, reason: if hides { "Spam" } else { none } })
}

fn World.hide_post(edit self, at: Int, hides: Bool) {
  @decide(:post(@posts[at].id), hides)
  @posts[at].is_hidden = hides
}

fn World.hide_comment(edit self, at: Int, which: u8, hides: Bool) {
  if @posts[at].comments.is_empty() { return }
  chosen = Int(which) % @posts[at].comments.size
  @decide(:comment(@posts[at].id, @posts[at].comments[chosen].id), hides)
  @posts[at].comments[chosen].is_hidden = hides
}

fn World.suspend(edit self, member: Member, suspends: Bool) {
  @decide(:member(member.name), suspends)
  @suspended.retain(it => it != member)
  if suspends { @suspended.push(member) }
}

fn World.suspend_reader(edit self, suspends: Bool) {
  @decide(:member("ann"), suspends)
  @is_reader_suspended = suspends
}

fn World.choose(edit self, choice: Choice) {
  var topics = List<Interest>()
  for (topic, weight) in [choice.first] + choice.others {
    if topics.any(it => it.topic == topic.name) { continue }
    topics.push(Interest { topic: topic.name, weight })
  }

  schedule = if choice.is_late {
    Schedule { repeat: :sundays, hour: 23, time_zone: "America/Lima" }
  } else {
    Schedule { repeat: :daily, hour: 6, time_zone: "Asia/Tokyo" }
  }

  wanted = Subscription { topics, length: choice.length, schedule }
  tx = @tx()
  _ = subscriptions.set_subscription(edit @state, tx, wanted)
  if @wanted is none {
    for edit post in @posts {
      post.age = :past
      post.is_awaited = false
    }
  }

  @wanted = wanted
}

fn World.stop(edit self) {
  tx = @tx()
  subscriptions.end_subscription(edit @state, tx)
  @wanted = none
  @ledger = Ledger()
}

fn World.reach_cutoff(edit self, late_by: Duration) {
  wanted = @wanted else return
  viewer = access.writer_for(@tx())
  cutoff = (viewer.digest(@state) else panic("Ann subscribes")).next_cutoff
  @now = cutoff + late_by
  tx = @tx()
  for _ in 0..2 { issuing.issue_if_due(edit @state, tx) }
  expect viewer.digest(@state)?.next_cutoff == wanted.schedule.next_cutoff(@now)
  if not @is_reader_suspended { @issued += 1 }
  expect @state.editions.size() == @issued
  if @is_reader_suspended { return }  // The model goes on as if there had been no cutoff.

  edition = viewer.edition(@state, @issued) else panic("it was just issued")
  expect (edition.cutoff, edition.issued_at, edition.length) == (cutoff, @now, wanted.length)
  followed = wanted.topics.map(interest => Text(interest.topic))
  expect edition.sections.map(section => section.topic) == followed
  expect edition.sections.map(section => section.weight) == wanted.topics.map(it => it.weight)
  on_offer = @posts.filter(it => followed.has(it.topic) and @is_on_offer(it))
  @check_edition(edition, wanted.length, on_offer)
  @check_split(edition, wanted, on_offer)

  for edit post in @posts {
    if edition.post_ids().has(post.id) { post.was_shown = true }
    if not followed.has(post.topic) { post.is_awaited = false }
    post.has_waited = true
    post.age = if post.age is :new and followed.has(post.topic) { :missed_once } else { :past }
  }
}

fn World.check_split(edit self, edition: Edition, wanted: Subscription, on_offer: [ModelPost]) {
  places = @ledger.issue(wanted.length, wanted.topics.map(it => Supply {
    topic: it.topic,
    weight: it.weight,
    essential: on_offer.count(post => post.topic == it.topic and post.is_flagged),
    ordinary: on_offer.count(post => post.topic == it.topic and not post.is_flagged),
  }))

  for i, section in edition.sections {
    essential = section.items.count(item => item.is_essential)
    expect (essential, section.items.size - essential) == places[i]
    expect @ledger.rounds_to(section.topic, section.owed)
  }
}

fn World.check_edition(self, edition: Edition, length: Int, on_offer: [ModelPost]) {
  shown = on_offer.filter(post => edition.post_ids().has(post.id))
  expect edition.size() == shown.size and shown.size == min(length, on_offer.size)
  expect shown.count(it => it.is_flagged) == min(length, on_offer.count(it => it.is_flagged))

  for section in edition.sections {
    offered = on_offer.filter(post => post.topic == section.topic)
    expect section.left_out == offered.size - section.items.size
    for i, item in section.items {
      post = offered.first_where(it => it.id == item.post_id) else panic("it wasn't on offer")
      expect item == @item(post) and offered.count(other => @beats(other, post)) == i
    }
  }
}

fn check_history(first: Choice, steps: [Step]) { _ = play(first, steps) }

fn play(first: Choice, steps: [Step]) -> World {
  var world = World {}
  for topic in TopicId.all {
    world.state.topics.insert(topic.name, Topic { description: "" })
  }

  world.post(:art, :al)
  world.choose(first)
  for step in steps + [Step.reinstate_reader, Step.cutoff, Step.cutoff, Step.cutoff] {
    match step {
      :post(topic, writer) => world.post(topic, writer)
      :burst(topic, writer) => for _ in 0..4 { world.post(topic, writer) }
      :comment(pick, member) => world.comment(world.recent(pick), member)
      :flag(pick) => world.set_flag(world.recent(pick), true)
      :unflag(pick) => world.set_flag(world.recent(pick), false)
      :hide(pick) => world.hide_post(world.recent(pick), true)
      :unhide(pick) => world.hide_post(world.recent(pick), false)
      :hide_comment(pick, which) => world.hide_comment(world.recent(pick), which, true)
      :unhide_comment(pick, which) => world.hide_comment(world.recent(pick), which, false)
      :suspend(member) => world.suspend(member, true)
      :reinstate(member) => world.suspend(member, false)
      :suspend_reader => world.suspend_reader(true)
      :reinstate_reader => world.suspend_reader(false)
      :choose(choice) => world.choose(choice)
      :stop => world.stop()
      :cutoff => world.reach_cutoff(0s)
      :outage => world.reach_cutoff(400h)
    }
  }

  world
}

test "editions agree with the model, whatever the reader and the others do" (
  first: Choice,
  steps: List<Step>,
) {
  check_history(first, steps)
}

// Its weights are small, so that topics often tie.
fn random_choice(edit rng: random.Rng) -> Choice {
  var topics = TopicId.all.map(topic => (topic, Weight(1 + rng.below(2))))
  rng.shuffle(edit topics)
  if rng.below(4) == 0 { topics.truncate(2) }
  Choice {
    first: topics[0],
    others: topics[1..],
    length: 1 + rng.below(4),
    is_late: rng.below(2) == 0,
  }
}

fn random_step(edit rng: random.Rng) -> Step {
  (topic, pick, member) = (TopicId.all[rng.below(3)], u8(rng.below(8)), Member.all[rng.below(3)])
  match rng.below(100) {
    0..=19 => :post(topic, member)
    20..=27 => :burst(topic, member)
    28..=49 => :comment(pick, member)
    50..=69 => :flag(pick)
    70..=77 => :unflag(pick)
    78..=85 => :choose(random_choice(edit rng))
    86 => :stop
    87 => :outage
    else => :cutoff
  }
}

// Generated lists are short, and seldom build up debts or a queue of essential posts.
test "editions agree with the model over long histories that are full of ties" {
  var rng = random.new(u64(each(0..20)))
  first = random_choice(edit rng)
  check_history(first, List.filled_by(400, _ => random_step(edit rng)))
}

fn random_moderation(edit rng: random.Rng) -> Step {
  (pick, which, member) = (u8(rng.below(8)), u8(rng.below(6)), Member.all[rng.below(3)])
  match rng.below(18) {
    0..=1 => :hide(pick)
    2..=4 => :unhide(pick)
    5..=7 => :hide_comment(pick, which)
    8..=9 => :unhide_comment(pick, which)
    10 => :suspend(member)
    11..=13 => :reinstate(member)
    else => :comment(pick, member)
  }
}

test "editions agree with the model over long histories of hiding and undoing it" {
  var rng = random.new(u64(each(0..20)))
  first = random_choice(edit rng)
  check_history(first, List.filled_by(400, _ => {
    if rng.below(5) < 2 { random_moderation(edit rng) } else { random_step(edit rng) }
  }))
}

test "editions agree with the model over long histories in which the reader is often suspended" {
  var rng = random.new(u64(each(0..20)))
  first = random_choice(edit rng)
  check_history(first, List.filled_by(400, _ => match rng.below(20) {
    0 => :suspend_reader
    1 => :reinstate_reader
    2..=4 => random_moderation(edit rng)
    else => random_step(edit rng)
  }))
}

fn World.editions(self) -> List<Edition?> {
  List.filled_by(@issued, i => access.writer_for(@tx()).edition(@state, i + 1))
}

test "hiding or suspending that's undone at once leaves every edition as it would have been" {
  var rng = random.new(u64(each(0..10)))
  first = random_choice(edit rng)
  steps = List.filled_by(200, _ => random_step(edit rng))
  var with_slips = List<Step>()
  for step in steps {
    (pick, which, member) = (u8(rng.below(8)), u8(rng.below(6)), Member.all[rng.below(3)])
    var slip: List<Step> = [:hide(pick), :hide_comment(pick, which), :suspend(member)]
    var undoing: List<Step> = [:unhide(pick), :unhide_comment(pick, which), :reinstate(member)]
    rng.shuffle(edit slip)
    rng.shuffle(edit undoing)
    with_slips += [step] + slip + undoing
  }

  expect play(first, with_slips).editions() == play(first, steps).editions()
}
