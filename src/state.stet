// The stored data, and the rules that every change to it has to obey.
import server/saved_state { Tx }
import server/store
import ./access

const topic_characters = ascii_set("abcdefghijklmnopqrstuvwxyz0123456789-")

pub type TopicName = Text
  where 1 <= it.size <= 40 and it.bytes.all(byte => topic_characters.has(byte)),
    "must be 1 to 40 lower-case letters, digits or hyphens"

pub type Description = Text where it.char_count() <= 500, "must be at most 500 characters"

pub data Topic { description: Description }

pub type State { pub topics: store.Table<Text, Topic> = store.Table() }  // by name
pub State is store.Tables

pub const database = saved_state.Database<State>.new()

pub State is saved_state.Stored {
  keeps_members = true

  fn rules(before: State, after: State, edit tx: Tx) {
    // A new table won't compile until it's listed here.
    State { topics } = after
    is_editor = tx.role >= access.editor_role

    editors_add_topics = topics.all_changes(before.topics, (_, was, _) => is_editor and was is none)
    tx.guard_rule("only an editor adds a topic, and it stays", editors_add_topics)
  }
}
