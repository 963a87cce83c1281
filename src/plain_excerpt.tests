// A slow and obvious excerpt, which takes README.md's four steps one by one.

pub fn of(text: Str) -> Text {
  words = text.split_in(ascii_set(" \t\r\n")).filter(word => not word.is_empty())
  if words.join(" ").char_count() <= 140 { return words.join(" ") }
  for count in reverse 1..words.size {
    whole_words = words[..count].join(" ")
    if 70 <= whole_words.char_count() <= 139 { return "{whole_words}…" }
  }

  "{words.join(" ").first_chars(139)}…"
}
