// This data doesn't say who wrote or commented on each post, so backfill.stet has to fill that in.
import server/scenarios
import ../scenes { hide, listed, log_in, restart, skip_ahead, suspend, titles, write_comment }
import ./samples { with_old_data }

with scenarios

test "a member who commented before the upgrade isn't counted again" {
  with_old_data(:before_moderation, () => {
    if each(false, true) { restart() }

    (ann, cyd) = (log_in("ann"), log_in("cyd"))
    art = listed(ann, "/topics/art/posts", "id")
    for (member, discussion) in [(cyd, 2), (ann, 3)] {
      _ = write_comment(member, art)
      expect ann.get("/posts/{art}").int_at("discussion") == discussion
    }
  })
}

test "a suspension covers the posts and comments from before the upgrade" {
  with_old_data(:before_moderation, () => {
    (root, ann) = (log_in("root"), log_in("ann"))
    suspend(root, "eve")
    skip_ahead(24h)
    edition = ann.get("/editions/1")
    expect titles(ann, 1) == "A B" and edition.int_at("left_out") == 0
    for i in 0..2 {
      expect edition.int_at("sections.0.items.{i}.discussion") == 0
    }

    // Cyd has two comments here, and Eve and the writer have one each.
    art = "/posts/{listed(ann, "/topics/art/posts", "id")}"
    comments = listed(ann, "{art}/comments", "id").words().list()
    for (comment, discussion) in [(comments[0], 1), (comments[1], 1), (comments[2], 0)] {
      hide(root, "{art}/comments/{comment}")
      expect ann.get(art).int_at("discussion") == discussion
    }
  })
}

test "an edition quotes the comments from before the upgrade" {
  with_old_data(:before_moderation, () => {
    ann = log_in("ann")
    skip_ahead(24h)
    expect titles(ann, 1) == "E B"
    for i, writer in ["cyd", "eve"] {
      expect ann.get("/editions/1").text_at("sections.0.items.{i}.latest_comment.writer") == writer
    }
  })
}
