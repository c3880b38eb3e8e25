// When two names count as the same, and how one that's in use is told apart.
import text_search
import unicode

// People type the same name with and without its capitals and accents, and with spaces or marks
// that don't show.
pub fn name_key(name: Str) -> Text { unicode.words(text_search.fold(shown(name))).join(" ") }

// The same for a member's name, in which ñ is a letter of its own: Peña isn't Pena.
pub fn member_key(name: Str) -> Text {
  spelled = shown(name).replace("Ñ", "ñ").replace("N\u{303}", "ñ").replace("n\u{303}", "ñ")
  folded = spelled.split_text("ñ").list().map(piece => text_search.fold(piece)).join("ñ")
  unicode.words(folded).join(" ")
}

fn shown(name: Str) -> Text {
  unicode.split_where(name, unicode.is_default_ignorable).join("")
}

pub fn is_same_name(a: Str, b: Str) -> Bool { name_key(a) == name_key(b) }

// The name, with a number if its key is one of those in use.
pub fn numbered(name: Text, in_use: Set<Text>) -> Text {
  claim not in_use.has(name_key(result))
  claim in_use.has(name_key(name)) or result == name

  var free = copy name, number = 1
  while in_use.has(name_key(free)) {
    number += 1
    free = "{name} ({number})"
  }

  free
}
