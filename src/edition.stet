// An edition as it's issued. It has its own copy of all that it shows, so nothing that happens to a
// post later can change it.
import ./digest { Length }
import ./shares { Weight }

pub data Quote { writer: Text, excerpt: Text }

pub data Item {
  post_id: Text,
  title: Text,
  writer: Text,
  discussion: Size,
  is_essential: Bool,
  is_carried: Bool,
  excerpt: Text? = none,  // It's none only in an edition from before there were excerpts.
  latest_comment: Quote? = none,
}

// `owed` is the topic's debt after this edition, to the nearest millionth of a place.
pub data Section { topic: Text, weight: Weight, items: List<Item>, left_out: Size, owed: Int }

pub data Edition { cutoff: Moment, issued_at: Moment, length: Length, sections: List<Section> }
  where sections.sum(section => section.items.size) <= length

pub fn Edition.size(self) -> Int { @sections.sum(section => section.items.size) }
pub fn Edition.left_out(self) -> Int { @sections.sum(section => section.left_out) }

pub fn Edition.post_ids(self) -> List<Text> {
  // Recording deliveries and the rule against repeats both call this, so neither would notice if it
  // missed a post.
  claim every section in @sections {
    every item in section.items { result.has(item.post_id) }
  }

  @sections.flat_map(section => section.items.map(item => item.post_id))
}
