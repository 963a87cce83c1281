// The order in which posts wait for a cutoff.
part of state

// A place in the one sequence of posting and flagging. Editions go by these and not by times, so
// that a change of schedule or of the machine's clock can't skip a post.
pub type Position = Int where it >= 0

// A flag makes a post new again, so that it reaches the readers whose editions passed it over.
pub fn Standing.position(self) -> Position { @flagged else @posted }

// Each topic has a queue of essential posts and one of ordinary posts, in order of position.
pub data StandingIndexes { queue: store.Index<(Text, Int)> }

// The kind is in the name, since the prover can't follow a range of keys that have three parts.
fn queue_name(topic: Str, is_essential: Bool) -> Text {
  if is_essential { "e {topic}" } else { "o {topic}" }
}

pub StandingIndexes is store.Indexes<Text, Standing> {
  fn add_keys(edit self, _id: Text, standing: Standing) {
    @queue.add((queue_name(standing.topic, standing.is_essential()), standing.position()))
  }
}

fn guard_queues(before: State, after: State, edit tx: Tx) {
  State { standings, latest, .. } = after

  // Digests may have got as far as `before.latest`, and would miss anything that's put behind it.
  positions_are_new = latest >= before.latest
    and standings.all_changes(before.standings, (_, was, standing) => {
      kept = standing else return true
      (was?.posted == kept.posted or (was is none and before.latest < kept.posted <= latest))
        and (kept.flagged is none
          or was?.flagged == kept.flagged
          or before.latest < kept.position() <= latest)
    })

  kept_positions_are_new =
    tx.keeps_rule("a post or a flag comes after all earlier ones", positions_are_new)
  proved require kept_positions_are_new
}

// Returns a walk over a topic's posts of one kind that come after this position, by their ids.
pub inline fn State.queue_after(
  self,
  topic: Str,
  is_essential: Bool,
  start: Int,
) -> store.Iter<Text, Standing, store.InMemory, store.ByIndex<(Text, Int)>> {
  claim every id: Text {
    if @standings.row(id) is some(it) and it.is_queued_after(topic, is_essential, start) {
      result.rows_left().has(id)
    }
  }

  name = queue_name(topic, is_essential)
  @standings.all_by(it => it.queue).under(name).after((name, start))
}

spec fn Standing.is_queued_after(self, topic: Str, is_essential: Bool, start: Int) -> Bool {
  @topic == topic and @is_essential() == is_essential and @position() > start
}
