// The topics that posts go under.
part of state

const topic_characters = ascii_set("abcdefghijklmnopqrstuvwxyz0123456789-")

pub type TopicName = Text
  where 1 <= it.size <= 40 and it.bytes.all(byte => topic_characters.has(byte)),
    "must be 1 to 40 lower-case letters, digits or hyphens"

pub type Description = Text where it.char_count() <= 500, "must be at most 500 characters"

pub data Topic { description: Description }

fn guard_topics(before: State, after: State, edit tx: Tx) {
  State { topics, .. } = after
  is_editor = tx.role >= access.editor_role

  editors_add_topics = topics.all_changes(before.topics, (_, was, _) => is_editor and was is none)
  tx.guard_rule("only an editor adds a topic, and it stays", editors_add_topics)
}
