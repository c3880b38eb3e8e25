import ./fixtures { car_owned_by, chevy, ford, pump, small_wishlist }
import ./wishlist { Part, Wishlist }

type Word = ana | eva | maria

// What can come between two words and be drawn as one space. Chat apps put the unseen marks into
// text that's copied from them.
table Gap    | text: Str {
  space      | " "
  two_spaces | "  "
  tab        | "\t"
  no_break   | "\u{a0}"
  zero_width | " \u{200b}"
  direction  | "\u{200e} \u{2068}"
}

fn spaced(words: [(Gap, Word)], end: Gap?) -> Text {
  words.map(((gap, word)) => "{gap.text}{word.name}").join("") + (end?.text else "")
}

test "names match just when they have the same words, whatever is unseen around those" (
  words: List<(Gap, Word)>,
  others: List<(Gap, Word)>,
  end: Gap?,
) {
  seen = words.map(it => it.1.name)
  for (other, is_same) in [
    (seen.join(" "), true),
    (spaced(others, none), seen == others.map(it => it.1.name)),
    (seen.join(""), words.size < 2),
  ] {
    expect is_same_name(spaced(words, end), other) == is_same
    expect (slips_for(spaced(words, end), other) == 1) == is_same
  }
}

// What's typed, and the letter that it is in a member's name.
table Glyph       | typed: Str         | letter: Str {
  n               | "n"                | "n"
  capital_n       | "N"                | "n"
  n_acute         | "ń"                | "n"
  enye            | "ñ"                | "ñ"
  capital_enye    | "Ñ"                | "ñ"
  n_tilde         | "n\u{303}"         | "ñ"
  capital_n_tilde | "N\u{303}"         | "ñ"
  n_unseen_tilde  | "n\u{200b}\u{303}" | "ñ"
  enye_acute      | "ñ\u{301}"         | "ñ"
  a               | "a"                | "a"
  a_acute         | "Á"                | "a"
  a_tilde         | "ã"                | "a"
  a_and_tilde     | "a\u{303}"         | "a"
  space           | " "                | " "
}

fn slips_for(first: Str, second: Str) -> Int {
  var list = Wishlist()
  list.put_car(chevy, car_owned_by(first))
  foretold = list.cars_of(second)
  list.put_car(ford, car_owned_by(second))
  expect foretold == if list.members().size == 1 { [chevy] } else { [] }
  list.members().size
}

test "two owners share a slip just when their letters match, and only for parts is ñ an n" (
  name: List<Glyph>,
  other: List<Glyph>,
) {
  typed = name.map(glyph => glyph.typed).join("")
  letters = name.map(glyph => glyph.letter).join("")
  expect slips_for(typed, letters) == 1
  expect (slips_for(typed, letters.replace("ñ", "n")) == 2) == letters.contains("ñ")
  expect (slips_for(typed, other.map(glyph => glyph.typed).join("")) == 1)
    == (letters.words().list() == other.map(glyph => glyph.letter).join("").words().list())

  var list = small_wishlist()
  list.put_part(pump, Part { ..list.parts[pump], name: typed })
  expect list.part_named(letters.replace("ñ", "n")) == pump
}
