// Data from before members could be suspended has no `commenters`, and its standings don't say who
// wrote them. This fills in both, before the server takes any request.
import server/rules
import ./state { State, database }

const rows_per_change = 2_000

// It's safe to run this again after a crash.
pub fn run() {
  if is_done(database.state()) { return }
  Log.line("filling in the writers and commenters of older posts")
  in_batches(
    (Text(""), Text("")),
    (state, last) => list_commenters(edit state, last, rows_per_change),
  )
  in_batches(Text(""), (state, last) => number_writers(edit state, last, rows_per_change))
}

// The newest post's writer is the last thing to be filled in.
fn is_done(state: State) -> Bool {
  state.standings.all().reversed().limit(1).values().all(standing => standing.writer != 0)
}

// `fill` does the rows after a key, and returns the last one's key, or none if there were no more.
fn in_batches<K: Copy + Owned>(take start: K, fill: fn(edit State, K) -> K?) {
  var last = start
  loop {
    last = database.change(rules.no_caller(), (state, tx) => {
      tx.allow_when_full()  // If spam has filled the memory, editors need the server all the more.
      fill(edit state, last)
    }) else return
  }
}

fn list_commenters(edit state: State, last: (Text, Text), limit: Size) -> (Text, Text)? {
  batch = state.comments.all()
    .after(last)
    .limit(limit)
    .map(row => (row.key(), row.read(it => it.byline.member_id)))
  for ((post_id, _), member_id) in batch { state.list_commenter(post_id, member_id) }

  (try batch.last()).0
}

fn number_writers(edit state: State, last: Str, limit: Size) -> Text? {
  batch = state.posts.all()
    .after(last)
    .limit(limit)
    .map(row => (row.key(), row.read(it => it.byline.member_id)))
  for (post_id, member_id) in batch {
    writer = state.number_writer(member_id)
    _ = state.standings.update(post_id, standing => { standing.writer = writer })
  }

  (try batch.last()).0
}
