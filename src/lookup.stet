// What a user asks for, and how it's read from what they type.
import unicode
import ./characters
import ./prose

// How much of each word in the collection is compared. With a star it's just the start, so that
// longer forms are found too.
pub type Extent = whole_word | word_start

pub data Lookup { word: Text, extent: Extent = :whole_word }

const star = "*"

pub Lookup is Shown {
  fn text(self) -> Text {
    match @extent {
      :whole_word => @word
      :word_start => @word + star
    }
  }
}

fn split_off_star(text: Str) -> Lookup {
  claim if text.strip_suffix("*") is some(word) {
    result.word == word and result.extent is :word_start
  } else {
    result.word == text and result.extent is :whole_word
  }

  word = text.strip_suffix(star) else return Lookup { word: text }
  Lookup { word, extent: :word_start }
}

// Reads one word, which may end in a star. Not every keyboard has macrons, so an underscore adds
// one.
pub fn Lookup.parse(typed: Str) -> Lookup? {
  visible = characters.without_invisibles(characters.trimmed(typed))
  wanted = split_off_star(unicode.nfc(visible.replace("_", "\u{304}")))
  if prose.is_one_word(wanted.word) { wanted } else { none }
}
