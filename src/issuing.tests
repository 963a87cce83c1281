// A cutoff has to take little memory, however many posts are on offer. What editions have in them
// is compared with a model in edition_model.tests.
import random
import tasks
import ./digest { Subscription }
import ./schedule { Schedule }
import ./state { Post, Topic, post_by }
import ./subscriptions

const crowd_size = 20_000
const subscribed_at = Moment.from_seconds(1_800_000_000)

fn anns_change(now: Moment = subscribed_at) -> Tx { saved_state.fake_tx("ann", now) }

// Ann follows each of the topics, at a length of 10, and a crowd of posts goes round them.
fn crowded_state(topic_count: Int) -> State {
  var crowded = State()
  topics = List.filled_by(topic_count, i => Interest { topic: "t{i}", weight: 1 })
  for it in topics { crowded.topics.insert(it.topic, Topic { description: "" }) }

  schedule = Schedule { repeat: :daily, hour: 0, time_zone: "UTC" }
  _ = subscriptions.set_subscription(edit crowded, anns_change(), Subscription {
    topics,
    length: 10,
    schedule,
  })

  for i in 0..crowd_size {
    crowded.add_post("{i}", Post { ..post_by("al"), topic: "t{i % topic_count}" })
  }

  crowded
}

// Composes Ann's next edition with far less memory than a list of the crowd would take.
fn compose_in_little_memory(crowded: State) -> Edition {
  digest = access.writer_for(anns_change()).digest(crowded) else panic("Ann subscribes")
  tasks.isolated(limits: tasks.Limits { memory: 512 << 10 }, () => {
    compose(crowded, "ann", digest, digest.next_cutoff).0
  })
}

test "a reader gets their edition, even if the posts on offer wouldn't fit in memory twice" {
  edition = compose_in_little_memory(crowded_state(1))
  expect edition.post_ids() == List.filled_by(10, i => "{i}")
  expect edition.left_out() == crowd_size - 10
}

// Which of the crowd are the most discussed. If they rise, each displaces one that came before it.
type Trend = rising | falling | scattered

test "whatever kind of crowd is on offer, a cutoff picks the best of it in little memory" {
  set_time_limit(120s)
  (is_essential, is_carried, trend) = (each(false, true), each(false, true), each(Trend.all))
  var crowded = crowded_state(each(1, 50)), rng = random.new(1)
  for i in 0..crowd_size {
    discussion = match trend {
      :rising => 1 + i
      :falling => crowd_size - i
      :scattered => 1 + rng.below(50)
    }

    expect crowded.standings.update("{i}", it => { it.commenter_count = discussion })
    crowded.set_essential("{i}", is_essential)
  }

  if is_carried { issue_if_due(edit crowded, anns_change(subscribed_at + 24h)) }

  edition = compose_in_little_memory(crowded)
  expect edition.size() == 10

  unseen = crowded.standings.all()
    .to_list()
    .filter(((id, _)) => { not crowded.deliveries.has(("ann", id)) })

  for section in edition.sections {
    ranked = unseen
      .filter(((_, it)) => it.topic == section.topic)
      .sorted_by(((_, it)) => (-it.commenter_count, it.position()))
    expect section.items.map(it => it.post_id) == ranked[..section.items.size].map(it => it.0)
    expect section.items.all(it => it.is_essential == is_essential and it.is_carried == is_carried)
    expect section.left_out == ranked.size - section.items.size
  }
}
