// What an excerpt has to be. Only claims use these, and they're kept apart from the code so that
// one slip can't change both.
part of excerpt

pub spec fn is_excerpt_of(excerpt: Str, text: Str) -> Bool {
  opaque
  is_cut_from(excerpt.chars.remaining(), spaced(text.chars.remaining()))
}

spec fn is_spacing(it: Char) -> Bool { it == ' ' or it == '\t' or it == '\r' or it == '\n' }

// The text's words, with one space between each.
spec fn spaced(text: [Char]) -> [Char] {
  claim result.size <= text.size
  claim unspaced(result) == unspaced(text)

  last = text.last() else return []
  before = spaced(text[..text.size - 1])
  if is_spacing(last) { return before }
  if before.size > 0 and is_spacing(text[text.size - 2]) {
    before + [' ', last]
  } else {
    before + [last]
  }
}

// Whether it's all of the words if they fit. If not, it has to be as many as fit in 139 characters,
// or the first 139 characters if those words come to fewer than 70, and an ellipsis.
spec fn is_cut_from(shown: [Char], words: [Char]) -> Bool {
  if words.size <= 140 { return shown == words }
  kept = shown.size - 1
  70 <= kept <= 139
    and shown == words[..kept] + ['…']
    and every i in kept + 1..140 { words[i] != ' ' }
    and (words[kept] == ' ' or (kept == 139 and every i in 70..139 { words[i] != ' ' }))
}

// Whether it has all the words, or else 70 to 139 characters and an ellipsis.
spec fn keeps_enough(shown: [Char], written: [Char]) -> Bool {
  shown == spaced(written) or (shown.last() == '…' and 70 <= shown.size - 1 <= 139)
}

// Whether, apart from spacing and a closing ellipsis, it's just the opening of what was written.
spec fn adds_no_words(shown: [Char], written: [Char]) -> Bool {
  unspaced(shown) == unspaced(written)
    or (shown.last() == '…' and unspaced(shown[..shown.size - 1]).is_prefix_of(unspaced(written)))
}

spec fn unspaced(text: [Char]) -> [Char] { text.filter(it => not is_spacing(it)) }

proof fn spaced_only_grows(opening: [Char], text: [Char]) {
  require opening.is_prefix_of(text)
  claim spaced(opening).is_prefix_of(spaced(text))

  if opening.size < text.size { spaced_only_grows(opening, text[..text.size - 1]) }
}

proof fn cut_adds_no_words(shown: [Char], written: [Char]) {
  require is_cut_from(shown, spaced(written))
  claim adds_no_words(shown, written)
}
