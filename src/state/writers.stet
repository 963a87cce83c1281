// Who wrote each post and comment.
part of state

// Who wrote something, and when.
pub data Byline { member_id: Text, name: Text, at: Moment }

// Returns the byline for what's written in this change.
pub fn byline_for(tx: Tx) -> Byline {
  member = tx.members.get(tx.user_id) else panic("only a member writes")
  Byline { member_id: tx.user_id, name: member.name, at: tx.now }
}

// The member and the day, in UTC, whose quota it counts toward.
fn Byline.quota_key(self) -> (Text, time.Date) { (@member_id, time.date(@at)) }

// The rows that stay in memory have a number for each member, in place of their long id.
pub type WriterNumber = u32

pub data WriterIndexes { member: store.Index<Text> }

pub WriterIndexes is store.Indexes<WriterNumber, Text> {
  fn add_keys(edit self, _number: WriterNumber, member_id: Text) { @member.add_unique(member_id) }
}

fn guard_writers(before: State, after: State, edit tx: Tx) {
  State { posts, standings, writers, .. } = after

  writers_match = writers.all_old_rows(before.writers, _ => false)
    and standings.all_changes(before.standings, (id, was, standing) => {
      kept = standing else return true
      was?.writer == kept.writer
        or writers.get(kept.writer) == posts.read(id, post => post.byline.member_id)
    })

  tx.guard_rule("a standing has the number of its post's writer", writers_match)
}

// Returns the member's number, after giving them one if they have none.
pub fn State.number_writer(edit self, member_id: Str) -> WriterNumber {
  if @writers.find(it => it.member, member_id) is some((known, _)) { return known }
  number = u32(@writers.size() + 1)
  @writers.insert(number, member_id)
  number
}
