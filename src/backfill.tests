// old_data/before_moderation/scene.txt shows what's in the data that these scenes start on.
import server/saved_state
import server/scenarios { wait }
import ./scenes {
  hide, listed, log_in, restart, skip_ahead, suspend, titles, with_server_on, write_comment,
}
import ./state { Standing, Topic, comment_by, post_by }

const saved_files = embed "../old_data/before_moderation/data/"

fn with_old_data(scene: fn()) {
  files = saved_files.map(((name, bytes)) => ("data/{name}", bytes))
  with_server_on(files.map(it => (it.0[..], it.1[..])), () => {
    wait(1m)  // The data was saved a little way into its scene.
    scene()
  })
}

test "a member who commented before the upgrade isn't counted again" with scenarios {
  with_old_data(() => {
    if each(false, true) { restart() }

    (ann, cyd) = (log_in("ann"), log_in("cyd"))
    art = listed(ann, "/topics/art/posts", "id")
    for (member, discussion) in [(cyd, 2), (ann, 3)] {
      _ = write_comment(member, art)
      expect ann.get("/posts/{art}").int_at("discussion") == discussion
    }
  })
}

test "a suspension covers the posts and comments from before the upgrade" with scenarios {
  with_old_data(() => {
    (root, ann) = (log_in("root"), log_in("ann"))
    suspend(root, "eve")
    skip_ahead(24h)
    edition = ann.get("/editions/1")
    expect titles(ann, 1) == "A B" and edition.int_at("left_out") == 0
    for i in 0..2 {
      expect edition.int_at("sections.0.items.{i}.discussion") == 0
    }

    // Cyd has two comments here, and Eve and the writer have one each.
    art = "/posts/{listed(ann, "/topics/art/posts", "id")}"
    comments = listed(ann, "{art}/comments", "id").words().list()
    for (comment, discussion) in [(comments[0], 1), (comments[1], 1), (comments[2], 0)] {
      hide(root, "{art}/comments/{comment}")
      expect ann.get(art).int_at("discussion") == discussion
    }
  })
}

test "an edition quotes the comments from before the upgrade" with scenarios {
  with_old_data(() => {
    ann = log_in("ann")
    skip_ahead(24h)
    expect titles(ann, 1) == "E B"
    for i, writer in ["cyd", "eve"] {
      expect ann.get("/editions/1").text_at("sections.0.items.{i}.latest_comment.writer") == writer
    }
  })
}

type Member = ann | bo | cy

// Returns the state that these posts and their comments leave today.
fn state_with(posts: [(Member, List<Member>)]) -> State {
  var made = State()
  made.topics.insert("news", Topic { description: "" })
  for i, (writer, commenters) in posts {
    id = i.zero_pad(6)
    made.add_post(id, post_by(writer.name))
    for j, member in commenters { made.add_comment(id, "{j}", comment_by(member.name)) }
  }

  made
}

// Makes one of the backfill's changes, which has to obey the rules.
fn by_the_rules<K: Copy + Owned>(edit data: State, fill: fn(edit State) -> K?) -> K? {
  before = copy data
  last = fill(edit data)
  var tx = saved_state.fake_tx("", Moment.epoch())
  saved_state.run_rules(before, data, edit tx)
  expect tx.broken_rule is none
  last
}

test "old rows end up as new ones would be, wherever a crash stops the first try" (
  posts: List<(Member, List<Member>)>,
  first_try: u8,
) {
  wanted = state_with(posts)
  var saved = State()
  saved.posts = copy wanted.posts
  saved.comments = copy wanted.comments
  for (id, standing) in wanted.standings.all().to_list() {
    saved.standings.insert(id, Standing { ..standing, writer: 0 })
  }

  for most_changes in [Int(first_try) % 16, Int.max_value()] {
    if is_done(saved) { break }
    var comment = (Text(""), Text("")), post = Text(""), left = most_changes
    while left > 0 {
      comment = by_the_rules(edit saved, data => list_commenters(edit data, comment, 2)) else break
      left -= 1
    }

    while left > 0 {
      post = by_the_rules(edit saved, data => number_writers(edit data, post, 2)) else break
      left -= 1
    }
  }

  expect is_done(saved)
  expect described(saved) == described(wanted)
}

// Returns each standing with its writer and commenters by id, since their numbers may differ.
fn described(data: State) -> List<(Standing, Text?, List<Text>)> {
  data.standings.all().values().map(standing => {
    commenters =
      data.commenters.all().under(standing.posted).keys().filter_map(key => data.writers.get(key.1))
    (Standing { ..standing, writer: 0 }, data.writers.get(standing.writer), commenters.sorted())
  })
}
