// Separates a word's letters from the lengths of its vowels. This is only for comparing words, and
// the texts are never shown in these forms.
import unicode
import ./characters

pub type Spelling {
  // The word without what never tells two words apart, such as capitals and Unicode's encodings.
  pub readonly text: Text,
  // The word with every vowel short.
  pub readonly plain: Text,
  // The length of each vowel. A short one is one beat, ā and aa are two, and the middle of
  // whakaāhua is three.
  pub readonly beats: List<Int>,
}

pub fn is_vowel(char: Char) -> Bool { char is 'a' | 'e' | 'i' | 'o' | 'u' }

// The macron, and what printers have used for want of one: diaeresis, circumflex, acute and grave.
fn is_length_mark(char: Char) -> Bool {
  char is '\u{304}' | '\u{308}' | '\u{302}' | '\u{301}' | '\u{300}'
}

// Only the white space around a line break is dropped, so a writer's name keeps its spaces.
fn without_breaks(word: Str) -> Text {
  var joined = ""
  for line in word.split('\n') {
    if joined.ends_with("{characters.scanned_hyphen}") { _ = joined.pop() }
    for char in unicode.trim(line).chars {
      if not characters.is_hyphen(char) { joined.push_char(char) }
    }
  }

  joined
}

// Writes every apostrophe as '. Unless they're between letters, ‘ is a quote and ʼ is a letter.
fn with_plain_apostrophes(word: Str) -> Text {
  var plain = ""
  chars = word.char_list()
  for at, char in chars {
    is_apostrophe = char == '’' or (char is '‘' | 'ʼ' and is_between_letters(chars, at))
    plain.push_char(if is_apostrophe { '\'' } else { char })
  }

  plain
}

fn is_between_letters(chars: [Char], at: Int) -> Bool {
  [at - 1, at + 1].all(
    side => chars.get(side) is some(char) and characters.is_word_part(char) and char != 'ʼ'
  )
}

pub fn Spelling.of(word: Str) -> Spelling {
  lower = unicode.lower(without_breaks(characters.without_invisibles(word)))
  text = unicode.nfc(with_plain_apostrophes(lower))
  var plain = "", beats = List<Int>(), open_vowel: Char? = none
  for char in unicode.nfd(text).chars {
    if open_vowel is some(vowel) and (char == vowel or is_length_mark(char)) {
      beats[beats.size - 1] += 1
    } else {
      plain.push_char(char)
      open_vowel = if is_vowel(char) { char } else { none }
      if is_vowel(char) { beats.push(1) }
    }
  }

  Spelling { text, plain, beats }
}

// Says that leaving some short vowels out of `more`, or none, gives `fewer`.
spec fn shortens_to(more: [Int], fewer: [Int]) -> Bool {
  claim if more == fewer { result }

  // No long vowel is ever lost, gained or changed, and words with as many vowels agree in each.
  claim if result {
    more.filter(beats => beats > 1) == fewer.filter(beats => beats > 1)
  }

  claim if result { more.size > fewer.size or more == fewer }

  first = more.first() else return fewer.is_empty()
  (fewer.first() == first and shortens_to(more[1..], fewer[1..]))
    or (first == 1 and shortens_to(more[1..], fewer))
}

pub spec fn lengths_agree(a: [Int], b: [Int]) -> Bool { shortens_to(a, b) or shortens_to(b, a) }

// This is why it's safe to pair each vowel with the first that's as long.
proof fn one_more_can_go(more: [Int], fewer: [Int]) {
  claim if fewer.first() == 1 and shortens_to(more, fewer) { shortens_to(more, fewer[1..]) }
}

// Takes two words' beats. They have the same vowel lengths if those agree in order, once short
// vowels are left out of the word that has more.
pub fn have_same_lengths(a: [Int], b: [Int]) -> Bool {
  claim result == lengths_agree(a, b)

  (more, fewer) = if a.size >= b.size { (a, b) } else { (b, a) }
  var done: Size = 0
  for at, beats in more {
    invariant shortens_to(more[at..], fewer[done..]) == shortens_to(more, fewer)

    proof one_more_can_go(more[at + 1..], fewer[done..])
    if fewer.get(done) == beats { done += 1 } else if beats != 1 { return false }
  }

  done == fewer.size
}

// Returns as much of the text as has this many of the plain form's bytes, unless that would part a
// letter from its accent.
fn Spelling.text_up_to(self, plain_size: Int) -> Text? {
  letters = unicode.nfd(@text)
  var done = 0, end: Size? = none
  for (at, char) in unicode.char_indices(letters) {
    if done > plain_size { break }
    if done == plain_size and unicode.category(char) is not :nonspacing_mark { end = at }
    if @plain.bytes.decode_char(done) is some((next, size)) and next == char { done += size }
  }

  unicode.nfc(letters[..try end])
}

// Returns the text of the start that has this plain form, if the word has such a start.
fn Spelling.start_text(self, plain: Str) -> Text? {
  if @plain.starts_with(plain) { return @text_up_to(plain.size) }

  // A ʼ at the end of a word is a letter, but in a longer word it has become an apostrophe. So
  // w'enua starts with wʼ. That start gets its ʼ back, or it wouldn't be an exact match for wʼ.
  letters = try plain.strip_suffix("ʼ")
  if not (try @plain.strip_prefix(letters)).starts_with("'") { return none }
  text = try @text_up_to(letters.size + "'".size)
  text.trim_suffix("'") + "ʼ"
}

pub spec fn Spelling.starts_with(self, plain: Str) -> Bool {
  @plain.starts_with(plain)
    or (plain.strip_suffix("ʼ") is some(letters)
      and @plain.strip_prefix(letters) is some(rest)
      and rest.starts_with("'"))
}

// The lengths in the start that has this plain form, each as long as it is in the whole word.
pub spec fn Spelling.beats_in(self, plain: Str) -> [Int] {
  if plain == @plain { return @beats }
  @beats.first_items(plain.char_list().count(is_vowel))
}

// Returns the start of the word that has this plain form, as a word of its own. Its last vowel
// keeps its whole length, so kaainga starts with kaa and not with ka.
pub fn Spelling.start(self, plain: Str) -> Spelling? {
  claim if plain == @plain { result == self }
  claim if result is some(start) {
    @starts_with(plain) and start.plain == plain and start.beats == @beats_in(plain)
  }

  if plain == @plain { return self }
  text = try @start_text(plain)
  vowels = plain.char_list().count(is_vowel)
  Spelling { text, plain, beats: @beats[..vowels] }
}
