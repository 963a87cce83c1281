// old_data/before_moderation.tests runs the whole backfill, on data that an older version saved.
import server/saved_state
import ./state { Standing, Topic, comment_by, post_by }

type Member = ann | bo | cy

// Returns the state that these posts and their comments leave today.
fn state_with(posts: [(Member, List<Member>)]) -> State {
  var made = State()
  made.topics.insert("news", Topic { description: "" })
  for i, (writer, commenters) in posts {
    id = i.zero_pad(6)
    made.add_post(id, post_by(writer.name))
    for j, member in commenters { made.add_comment(id, "{j}", comment_by(member.name)) }
  }

  made
}

// Makes one of the backfill's changes, which has to obey the rules.
fn by_the_rules<K: Copy + Owned>(edit data: State, fill: fn(edit State) -> K?) -> K? {
  before = copy data
  last = fill(edit data)
  var tx = saved_state.fake_tx("", Moment.epoch())
  saved_state.run_rules(before, data, edit tx)
  expect tx.broken_rule is none
  last
}

test "old rows end up as new ones would be, wherever a crash stops the first try" (
  posts: List<(Member, List<Member>)>,
  first_try: u8,
) {
  wanted = state_with(posts)
  var saved = State()
  saved.posts = copy wanted.posts
  saved.comments = copy wanted.comments
  for (id, standing) in wanted.standings.all().to_list() {
    saved.standings.insert(id, Standing { ..standing, writer: 0 })
  }

  for most_changes in [Int(first_try) % 16, Int.max_value()] {
    if is_done(saved) { break }
    var comment = (Text(""), Text("")), post = Text(""), left = most_changes
    while left > 0 {
      comment = by_the_rules(edit saved, data => list_commenters(edit data, comment, 2)) else break
      left -= 1
    }

    while left > 0 {
      post = by_the_rules(edit saved, data => number_writers(edit data, post, 2)) else break
      left -= 1
    }
  }

  expect is_done(saved)
  expect described(saved) == described(wanted)
}

// Returns each standing with its writer and commenters by id, since their numbers may differ.
fn described(data: State) -> List<(Standing, Text?, List<Text>)> {
  data.standings.all().values().map(standing => {
    commenters =
      data.commenters.all().under(standing.posted).keys().filter_map(key => data.writers.get(key.1))
    (Standing { ..standing, writer: 0 }, data.writers.get(standing.writer), commenters.sorted())
  })
}
