// Who gets the odd place, and what each topic is shown as being owed, through the real server.
import server/scenarios { TestClient, day }
import ./scenes {
  admin_with_topics, flag, log_in, restart, sign_up, skip_ahead, split, subscribe, titles,
  with_server, write_post,
}

with scenarios

const even: [(Str, Int); 3] = [("news", 1), ("art", 1), ("sport", 1)]

// Returns an editor who has added these topics, and subscribed to them with these weights.
fn reader_of(topics: [(Str, Int)], length: Int) -> TestClient {
  reader = admin_with_topics(topics.map(it => it.0))
  subscribe(reader, topics, length)
  reader
}

// Writes that many posts in each topic, and passes the next cutoff.
fn pass_day(writer: TestClient, topics: [(Str, Int)], counts: [Int]) {
  for i, (topic, _) in topics {
    for _ in 0..counts[i] { _ = write_post(writer, topic, topic) }
  }

  skip_ahead(day)
}

fn expect_first_split(topics: [(Str, Int)], length: Int, counts: [Int], expected: Str) {
  with_server(() => {
    reader = reader_of(topics, length)
    pass_day(reader, topics, counts)
    expect split(reader, 1) == expected
  })
}

test "equal topics get the odd place in the order listed, and are then owed nothing" {
  with_server(() => {
    reader = reader_of(even, 10)
    for _ in 0..3 { pass_day(reader, even, [5, 5, 5]) }
    expect split(reader, 1) == "4 -0.666667, 3 0.333333, 3 0.333333"
    expect split(reader, 2) == "3 -0.333333, 4 -0.333333, 3 0.666667"
    expect split(reader, 3) == "3 0.000000, 3 0.000000, 4 0.000000"
  })
}

test "having more posts doesn't win a tie" {
  expect_first_split(even, 10, [5, 9, 6], "4 -0.666667, 3 0.333333, 3 0.333333")
}

test "a single place goes round equal topics for a month, across a restart" {
  with_server(() => {
    var reader = reader_of(even, 1)
    for number in 1..=30 {
      pass_day(reader, even, [2, 2, 2])
      reader = log_in("root")  // One session doesn't last the month.
      expect titles(reader, number) == even[(number - 1) % 3].0
      if number % 3 == 0 {
        expect split(reader, number) == "0 0.000000, 0 0.000000, 1 0.000000"
      }

      if number == 1 { restart() }
    }
  })
}

test "a reordered list decides the next tie, and each topic keeps what it's owed" {
  with_server(() => {
    reader = reader_of(even, 1)
    pass_day(reader, even, [1, 1, 1])
    subscribe(reader, even.reversed(), 1)
    for _ in 0..2 { pass_day(reader, even, [1, 1, 1]) }
    expect [1, 2, 3].map(number => titles(reader, number)) == ["news", "sport", "art"]
    expect split(reader, 2) == "1 -0.333333, 0 0.666667, 0 -0.333333"
  })
}

test "topics with different weights can tie" {
  topics = [("news", 1), ("art", 4), ("sport", 1)]
  expect_first_split(topics, 2, [5, 5, 5], "1 -0.666667, 1 0.333333, 0 0.333333")
}

test "a tie for a quiet topic's places goes by the list too" {
  topics = [("news", 1), ("art", 1), ("cars", 2), ("sport", 1)]
  expect_first_split(topics, 5, [3, 3, 0, 3], "2 -0.333333, 2 -0.333333, 0 0.000000, 1 0.666667")
}

test "a tie between essential posts goes by the list too" {
  with_server(() => {
    reader = reader_of(even, 1)
    for (topic, _) in even { flag(reader, write_post(reader, topic, topic)) }

    for _ in 0..3 { skip_ahead(day) }
    expect [1, 2, 3].map(number => titles(reader, number)) == ["news", "art", "sport"]
  })
}

test "nearly equal weights are no tie" {
  topics = [("news", 99), ("art", 100), ("sport", 99)]
  expect_first_split(topics, 1, [5, 5, 5], "0 0.332215, 1 -0.664430, 0 0.332215")
}

test "half a millionth of a place is rounded upward, on either side of nothing" {
  with_server(() => {
    (_, ann, bob) = (admin_with_topics(["news", "art", "sport"]), sign_up("ann"), sign_up("bob"))
    topics = [("news", 1), ("art", 28), ("sport", 99)]
    subscribe(ann, topics, 1)
    pass_day(bob, topics, [1, 1, 1])
    expect titles(ann, 1) == "sport" and ann.get("/editions/1").int_at("left_out") == 2
    expect split(ann, 1) == "0 0.007813, 0 0.218750, 1 -0.226562"
  })
}
