// What a reader has asked for, and where their digest has got to.
import json { Json }
import server/store
import ./debt { Debt }
import ./schedule { Schedule }
import ./shares { Weight }
import ./state { Position, TopicName }

pub type Length = Int where 1 <= it <= 100

pub data Interest { topic: TopicName, weight: Weight }

pub type Interests = List<Interest>
  where 1 <= it.size <= 50 and Set.of(it.map(interest => interest.topic)).size == it.size,
    "must be 1 to 50 different topics"

pub data Subscription { topics: Interests, length: Length, schedule: Schedule }
pub Subscription is Json

// What one edition hands on to the next about a topic.
// The next edition looks for leftovers of each kind after these positions.
pub data TopicMemory { owed: Debt, essential_after: Position, ordinary_after: Position }

pub TopicMemory is store.Row {
  version = 2
  fn upgrade(take old: TopicMemoryV1) -> TopicMemory {
    TopicMemory {
      owed: Debt(old.owed),
      essential_after: old.essential_after,
      ordinary_after: old.ordinary_after,
    }
  }
}

// A TopicMemory as it was first saved, with `owed` in whole millionths of a place.
data TopicMemoryV1 { owed: Int, essential_after: Position, ordinary_after: Position }
pub TopicMemoryV1 is store.Row

// Whatever was posted or flagged after `seen_through` is new to the next edition.
pub data Digest {
  subscription: Subscription,
  next_cutoff: Moment,
  seen_through: Position,
  memory: Map<Text, TopicMemory>,
}

pub fn Digest.new(take subscription: Subscription, now: Moment, latest: Position) -> Digest {
  claim result.subscription == subscription and result.next_cutoff > now

  next_cutoff = subscription.schedule.next_cutoff(now)
  Digest { subscription, next_cutoff, seen_through: latest, memory: Map() }
}

// The next edition still begins where the last one ended, whenever it now falls.
pub fn Digest.changed_to(self, take subscription: Subscription, now: Moment) -> Digest {
  claim result.memory == @memory and result.seen_through == @seen_through
  claim result.subscription == subscription and result.next_cutoff > now

  next_cutoff = subscription.schedule.next_cutoff(now)
  Digest { ..self, subscription, next_cutoff }
}

// A topic that wasn't in the last edition starts afresh.
pub fn Digest.memory_of(self, topic: Str) -> TopicMemory {
  @memory.get(topic) else TopicMemory {
    owed: Debt(0),
    essential_after: @seen_through,
    ordinary_after: @seen_through,
  }
}

// Returns whether a post at this position was already on offer to an earlier edition.
pub fn Digest.is_leftover(self, position: Int) -> Bool { position <= @seen_through }
