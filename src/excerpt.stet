// The opening of a post or a comment, as an edition shows it.
part excerpt_spec

const max_characters = 140
const min_characters_kept = 70

pub fn of(text: Str) -> Text {
  claim is_excerpt_of(result, text)
  claim result.char_count() <= 140
  claim keeps_enough(result.chars.remaining(), text.chars.remaining())
  claim adds_no_words(result.chars.remaining(), text.chars.remaining())

  opening = spaced_opening(text)
  shown = shortened(opening)
  excerpt = Text.from_chars(shown)
  prove excerpt.chars.remaining() == shown
  proof cut_adds_no_words(shown, text.chars.remaining())
  excerpt
}

// Returns the words with one space between each. It stops once it has too many characters for an
// excerpt, since a cutoff does this for every item of every reader.
fn spaced_opening(text: Str) -> List<Char> {
  claim result.is_prefix_of(spaced(text.chars.remaining()))
  claim result.size > 140 or result == spaced(text.chars.remaining())

  var opening = List<Char>(), is_after_word = false
  spec var done = List<Char>()
  for character in text.chars {
    invariant done + _rest.chars.remaining() == text.chars.remaining()
    invariant opening == spaced(done)
    invariant is_after_word == (opening.size > 0 and is_spacing(done[done.size - 1]))

    if opening.size > max_characters { break }
    spec done = done + [character]
    if character is ' ' | '\t' | '\r' | '\n' {
      is_after_word = not opening.is_empty()
    } else {
      if is_after_word { opening.push(' ') }
      opening.push(character)
      is_after_word = false
    }
  }

  proof spaced_only_grows(done, text.chars.remaining())
  opening
}

// If it's too long, this cuts it and adds an ellipsis. The cut is after a whole word, unless that
// would keep too little.
fn shortened(take opening: List<Char>) -> List<Char> {
  if opening.size <= max_characters { return opening }
  whole_words = opening[..max_characters].find_last_where(character => character == ' ') else 0
  opening.truncate(
    if whole_words >= min_characters_kept { whole_words } else { max_characters - 1 }
  )
  opening.push('…')
  opening
}
