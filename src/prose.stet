// Finds the words and the sentences in a text. It only returns byte positions, so the text itself
// is never rewritten.
import unicode
import ./spans { Span }

fn is_word_start(char: Char) -> Bool { unicode.is_letter(char) or char.is_digit() }

// A macron may be typed as a character of its own, after its vowel.
fn is_word_part(char: Char) -> Bool {
  is_word_start(char) or unicode.category(char) is :nonspacing_mark
}

// These belong to a word only between letters: an apostrophe, as in w'enua, and a soft hyphen.
fn is_joiner(char: Char) -> Bool { char is '\'' | '’' | '\u{ad}' }

pub fn words(text: Str) -> List<Span> {
  var found = List<Span>(), word: Span? = none
  for (at, char) in unicode.char_indices(text) {
    end = at + char.utf8_size()
    match word {
      none => if is_word_start(char) { word = Span { start: at, end } }
      some(open) if is_word_part(char) => word = Span { start: open.start, end }
      some(open) if is_joiner(char) and at == open.end => {}
      some(open) => {
        found.push(open)
        word = none
      }
    }
  }

  if word is some(last) { found.push(last) }
  found
}

pub fn is_one_word(text: Str) -> Bool { words(text) == [Span { start: 0, end: text.size }] }

// Reads the word that a user wants. Not every keyboard has macrons, so an underscore adds one.
pub fn typed_word(typed: Str) -> Text? {
  word = unicode.nfc(unicode.trim(typed).replace("_", "\u{304}"))
  if is_one_word(word) { word } else { none }
}

fn is_initial(word: Str) -> Bool {
  unicode.grapheme_count(word) == 1 and word.chars.any(char => unicode.is_upper(char))
}

const stops = ascii_set(".!?")

// `gap` is what lies between `word` and the next word. If a sentence ends there, this returns where
// in the gap the next one starts. That's after the last space, so an opening quote goes with it.
fn sentence_break(word: Str, gap: Str) -> Size? {
  if gap.size < 2 { return none }
  (through_space, _) = unicode.split_suffix_where(gap, char => not char.is_space())
  follows_initial = gap.trim_end() == "." and is_initial(word)
  has_stop = through_space.find_in(stops) is not none and not follows_initial
  if has_stop or gap.count("\n") >= 2 { through_space.size } else { none }
}

pub data Sentence { bytes: Span, words: List<Span> }

// Each sentence has at least one word. If the text has any words, its sentences cover all of it.
pub fn sentences(text: Str) -> List<Sentence> {
  var found = List<Sentence>(), start: Size = 0, pending = List<Span>()
  for word in words(text) {
    if pending.last() is some(last)
        and sentence_break(text[last.start..last.end], text[last.end..word.start]) is some(offset) {
      end = last.end + offset
      found.push(Sentence { bytes: Span { start, end }, words: replace(edit pending, []) })
      start = end
    }

    pending.push(word)
  }

  if not pending.is_empty() {
    found.push(Sentence { bytes: Span { start, end: text.size }, words: pending })
  }

  found
}
