// The opening of a post or a comment, as an edition shows it.

const max_characters = 140

pub fn of(text: Str) -> Text { Text.from_chars(shortened(spaced_opening(text))) }

// Returns the words with one space between each. It stops once it has too many characters for an
// excerpt, since a cutoff does this for every item of every reader.
fn spaced_opening(text: Str) -> List<Char> {
  var opening = List<Char>(), is_after_word = false
  for character in text.chars {
    if opening.size > max_characters { break }
    if character is ' ' | '\t' | '\r' | '\n' {
      is_after_word = not opening.is_empty()
    } else {
      if is_after_word { opening.push(' ') }
      opening.push(character)
      is_after_word = false
    }
  }

  opening
}

// If it's too long, this cuts it after a whole word, or else in the first, and adds an ellipsis.
fn shortened(take opening: List<Char>) -> List<Char> {
  if opening.size <= max_characters { return opening }
  last_space = opening[..max_characters].find_last_where(character => character == ' ')
  opening.truncate(last_space else (max_characters - 1))
  opening.push('…')
  opening
}
