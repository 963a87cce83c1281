// A plain model of how topics share places, written from README.md and NOTES.md. It never divides:
// whenever it has to split a place, it counts everything in smaller parts.
import big { Integer }

// What a topic has on offer at one cutoff.
pub data Supply { topic: Text, weight: Int, essential: Int, ordinary: Int }

// `owed` is by topic, and counts parts of a place.
pub type Ledger { parts_per_place: Integer, owed: Map<Text, Integer> }

pub fn Ledger.new() -> Ledger { Ledger { parts_per_place: Integer.from_int(1), owed: Map() } }

fn Ledger.owed_to(self, topic: Str) -> Integer { @owed.get(topic) else Integer.from_int(0) }

// Returns whether no other number of millionths is nearer to what the topic is owed.
pub fn Ledger.rounds_to(self, topic: Str, millionths: Int) -> Bool {
  gap = @owed_to(topic).mul_int(1_000_000).sub(@parts_per_place.mul_int(millionths))
  gap.abs().mul_int(2).compare(@parts_per_place) <= 0
}

// Returns how many essential and ordinary places each topic gets in the next edition.
pub fn Ledger.issue(edit self, length: Int, topics: [Supply]) -> List<(Int, Int)> {
  @owed = Map.of(topics, it => (it.topic, @owed_to(it.topic)))
  essential = @hand_out(length, topics, topics.map(it => it.essential))
  ordinary = @hand_out(length - essential.sum(), topics, topics.map(it => it.ordinary))
  List.filled_by(topics.size, i => (essential[i], ordinary[i]))
}

fn Ledger.hand_out(edit self, places: Int, topics: [Supply], posts: [Int]) -> List<Int> {
  @add_shares(places, topics, posts)

  var got = List.filled(topics.size, 0)
  for _ in 0..min(places, posts.sum()) {
    owed = topics.map(it => @owed_to(it.topic))
    waiting = List.filled_by(topics.size, i => i).filter(i => got[i] < posts[i])
    most_owed = waiting.filter(i => waiting.all(j => owed[i].compare(owed[j]) >= 0))
    winner = most_owed[0]
    got[winner] += 1
    @owed[topics[winner].topic] = owed[winner].sub(@parts_per_place)
  }

  got
}

// A quiet topic is one that can't fill its share. It takes what it can, and the rest share again.
fn Ledger.add_shares(edit self, places: Int, topics: [Supply], posts: [Int]) {
  var busy = List.filled_by(topics.size, i => i), left = places
  loop {
    weight = busy.sum(i => topics[i].weight)
    quiet = busy.find_where(i => posts[i] * weight < left * topics[i].weight) else break
    left -= posts[busy.remove(quiet)]
  }

  pieces = if busy.is_empty() { 1 } else { busy.sum(i => topics[i].weight) }
  for i, it in topics {
    share = if busy.has(i) { left * it.weight } else { posts[i] * pieces }
    @owed[it.topic] = @owed_to(it.topic).mul_int(pieces).add(@parts_per_place.mul_int(share))
  }

  @parts_per_place = @parts_per_place.mul_int(pieces)
}
