// The names that pupils type. A character is what a reader sees as one. New continents get their
// names from atlas.stet.
import unicode

pub const most_characters = 20

// Drops the spaces at the ends, and makes one of several in a row. Names that differed only by an
// invisible character, or by how an accent was typed, would look like the same name in the table.
pub fn tidy(typed: Str) -> Text {
  words = unicode.words(typed).map(visible_part).filter(word => not word.is_empty())
  unicode.nfc(words.join(" "))
}

// An invisible character that's part of another stays, as the joiner in an emoji has to.
fn visible_part(word: Str) -> Text {
  var visible = ""
  for character in unicode.graphemes(word) {
    if not character.chars.all(is_invisible) { visible.add(character) }
  }

  visible
}

fn is_invisible(code: Char) -> Bool {
  unicode.is_default_ignorable(code) or unicode.category(code) == :control
}

test tidy {
  "  Group   4 P? "              => "Group 4 P?"
  "   "                          => ""
  "\u{a0}New\u{3000}\t Oz\u{a0}" => "New Oz"
  "<b>Oz</b>"                    => "<b>Oz</b>"
  "I\u{302}le"                   => "Île"
  "\u{200b} \u{200d} \u{3164}"   => ""
  "\u{202e}O\u{200b}z \u{7} 2"   => "Oz 2"
  "\u{1f469}\u{200d}\u{1f52c}"   => "\u{1f469}\u{200d}\u{1f52c}"
}

type Key = space | letter | digit

test "of ordinary typing, just the spare spaces are lost" (keys: List<Key>) {
  var typed = "", expected = ""
  for k, key in keys {
    character = match key {
      :space => " "
      :letter => "é"
      :digit => "4"
    }

    typed.add(character)
    ends_a_word = k > 0 and keys[k - 1] != :space and keys[k..].any(later => later != :space)
    if key != :space or ends_a_word { expected.add(character) }
  }

  expect tidy(typed) == expected
}
