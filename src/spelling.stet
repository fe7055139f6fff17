// Separates a word's letters from the lengths of its vowels. This is only for comparing words, and
// the texts are never shown in these forms.
import unicode
import ./prose

// `position` counts the word's vowels from 0. A short vowel is one beat, ā and aa are two, and the
// middle of whakaāhua is three.
pub data LongVowel { position: Int, beats: Int }

pub type Spelling {
  // The word without what never tells two words apart, such as capitals and Unicode's encodings.
  pub readonly text: Text,
  // The word with every vowel short.
  pub readonly plain: Text,
  pub readonly long_vowels: List<LongVowel>,
}

pub fn is_vowel(char: Char) -> Bool { char is 'a' | 'e' | 'i' | 'o' | 'u' }

// The macron, and what printers have used for want of one: diaeresis, circumflex, acute and grave.
fn is_length_mark(char: Char) -> Bool {
  char is '\u{304}' | '\u{308}' | '\u{302}' | '\u{301}' | '\u{300}'
}

// Only the white space around a line break is dropped, so a writer's name keeps its spaces.
fn without_breaks(word: Str) -> Text {
  var joined = ""
  for line in word.split('\n') {
    if joined.ends_with("{prose.scanned_hyphen}") { _ = joined.pop() }
    for char in unicode.trim(line).chars {
      if not prose.is_hyphen(char) { joined.push_char(char) }
    }
  }

  joined
}

pub fn Spelling.of(word: Str) -> Spelling {
  lower = unicode.lower(without_breaks(prose.without_invisibles(word)))
  text = unicode.nfc(prose.with_plain_apostrophes(lower))
  var plain = "", vowel_beats = List<Int>(), open_vowel: Char? = none
  for char in unicode.nfd(text).chars {
    if open_vowel is some(vowel) and (char == vowel or is_length_mark(char)) {
      vowel_beats[vowel_beats.size - 1] += 1
    } else {
      plain.push_char(char)
      open_vowel = if is_vowel(char) { char } else { none }
      if is_vowel(char) { vowel_beats.push(1) }
    }
  }

  var long_vowels = List<LongVowel>()
  for position, beats in vowel_beats {
    if beats > 1 { long_vowels.push(LongVowel { position, beats }) }
  }

  Spelling { text, plain, long_vowels }
}

// Returns the plain letters that follow `plain`, if the word starts with it. A ʼ at the end of a
// word is a letter, but in a longer word it has become an apostrophe.
fn Spelling.ending_after(self, plain: Str) -> Str? {
  if @plain.strip_prefix(plain) is some(ending) { return ending }
  (try @plain.strip_prefix(try plain.strip_suffix("ʼ"))).strip_prefix("'")
}

// Returns as much of the text as has this many of the plain form's bytes, unless that would part a
// letter from its accent.
fn Spelling.text_up_to(self, plain_size: Int) -> Text? {
  letters = unicode.nfd(@text)
  var done = 0, end: Size? = none
  for (at, char) in unicode.char_indices(letters) {
    if done > plain_size { break }
    if done == plain_size and unicode.category(char) is not :nonspacing_mark { end = at }
    if @plain.bytes.decode_char(done) is some((next, size)) and next == char { done += size }
  }

  unicode.nfc(letters[..try end])
}

pub spec fn Spelling.starts_with(self, plain: Str) -> Bool {
  @plain.starts_with(plain)
    or (plain.strip_suffix("ʼ") is some(letters)
      and @plain.strip_prefix(letters) is some(rest)
      and rest.starts_with("'"))
}

// The long vowels in the start that has this plain form, each as long as it is in the whole word.
pub spec fn Spelling.long_vowels_in(self, plain: Str) -> [LongVowel] {
  if plain == @plain { return @long_vowels }
  @long_vowels.filter(vowel => vowel.position < plain.char_list().count(is_vowel))
}

// Returns the start of the word that has this plain form, as a word of its own. Its last vowel
// keeps its whole length, so kaainga starts with kaa and not with ka.
pub fn Spelling.start(self, plain: Str) -> Spelling? {
  claim if plain == @plain { result == self }
  claim if result is some(start) {
    @starts_with(plain) and start.plain == plain and start.long_vowels == @long_vowels_in(plain)
  }

  if plain == @plain { return self }
  ending = try @ending_after(plain)
  text = try @text_up_to(@plain.size - ending.size)
  vowels = plain.char_list().count(is_vowel)
  Spelling {
    text: if text.strip_suffix("'") is some(letters) { "{letters}ʼ" } else { text },
    plain,
    long_vowels: @long_vowels.filter(vowel => vowel.position < vowels),
  }
}
