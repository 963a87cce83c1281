import ./plain_excerpt

test of {
  ""                      => ""
  " \t\r\n"               => ""
  "\n a \t\r\n b  c "     => "a b c"
  "\u{c}a\u{b}b\u{a0} c…" => "\u{c}a\u{b}b\u{a0} c…"
}

test "spacing takes no room, however much there is" {
  gap = " \n".repeat(1_000)
  expect of("{gap}{"x".repeat(69)}{gap}{"y".repeat(70)}{gap}")
    == "{"x".repeat(69)} {"y".repeat(70)}"
}

test "an excerpt agrees with the plain version, wherever words end near the limit" {
  (letter, gap) = (each("x", "😀"), each(" ", "\r\n\t"))
  for first in 130..=143 {
    for second in 0..=12 {
      for third in 0..=3 {
        text = [first, second, third].map(size => letter.repeat(size)).join(gap)
        expect of(text) == plain_excerpt.of(text)
      }
    }
  }
}

test "an excerpt agrees with the plain version, wherever the words before a long run end" {
  (letter, gap) = (each("x", "😀"), each(" ", "\r\n\t"))
  for first in 0..=75 {
    for second in 0..=3 {
      text = [first, second, 200].map(size => letter.repeat(size)).join(gap)
      expect of(text) == plain_excerpt.of(text)
    }
  }
}

table Piece       | characters: Str {
  letter          | "x"
  word            | "words "
  accented        | "e\u{301}"
  smile           | "😀"
  ellipsis        | "…"
  space           | " "
  tab             | "\t"
  line_feed       | "\n"
  carriage_return | "\r"
  form_feed       | "\u{c}"
  no_break_space  | "\u{a0}"
}

type Repeats = Int where 1 <= it <= 150

test "an excerpt of any text agrees with the plain version" (
  runs: List<(Piece, Repeats)>,
  ending: Text,
) {
  text = runs.map(((piece, repeats)) => piece.characters.repeat(repeats)).join("") + ending
  expect of(text) == plain_excerpt.of(text)
}
