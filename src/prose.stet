// Finds the words and the sentences in a text. It only returns byte positions, so the text itself
// is never rewritten.
import unicode
import ./spans { Span }

fn is_word_start(char: Char) -> Bool { unicode.is_letter(char) or char.is_digit() }

// Zero-width spaces, direction marks, soft hyphens and the like, which come with text that's
// pasted. They never part two words or tell them apart. A few letters are blank too, but stay
// letters.
fn is_invisible(char: Char) -> Bool {
  unicode.is_default_ignorable(char) and not unicode.is_letter(char)
}

pub fn without_invisibles(text: Str) -> Text { unicode.split_where(text, is_invisible).join("") }

// Drops the spaces and invisible characters at each end.
pub fn trimmed(text: Str) -> Str {
  unicode.trim_where(text, char => char.is_space() or is_invisible(char))
}

// A macron may be typed as a character of its own, after its vowel.
fn is_word_part(char: Char) -> Bool {
  is_word_start(char) or (unicode.category(char) is :nonspacing_mark and not is_invisible(char))
}

// The keyboard's hyphen, and Unicode's plain and no-break ones. A dash isn't a hyphen.
pub fn is_hyphen(char: Char) -> Bool { char is '-' | '\u{2010}' | '\u{2011}' }

// What scans often make of the hyphen at a line's end. It isn't a hyphen anywhere else.
pub const scanned_hyphen: Char = '¬'

// A hyphen and then one line break. Scans often have spaces or tabs on either side of the break.
fn is_line_end_hyphen(gap: Str) -> Bool {
  (ending, rest) = unicode.split_prefix_where(gap, char => not char.is_space())
  if rest.count("\n") != 1 or not trimmed(rest).is_empty() { return false }
  match without_invisibles(ending).char_list() {
    [] => ending.contains("\u{ad}")
    [char] => is_hyphen(char) or char == scanned_hyphen
    else => false
  }
}

// Writes every apostrophe as '. Unless they're between letters, ‘ is a quote and ʼ is a letter.
pub fn with_plain_apostrophes(word: Str) -> Text {
  var plain = ""
  chars = word.char_list()
  for at, char in chars {
    is_apostrophe = char == '’' or (char is '‘' | 'ʼ' and is_between_letters(chars, at))
    plain.push_char(if is_apostrophe { '\'' } else { char })
  }

  plain
}

fn is_between_letters(chars: [Char], at: Int) -> Bool {
  [at - 1, at + 1].all(side => chars.get(side) is some(char) and is_word_part(char) and char != 'ʼ')
}

// These don't end a word if they're all that lies between two letters: invisible characters, an
// apostrophe, as in w'enua, and the hyphen with which a printer broke the word at the end of a
// line.
fn is_joiner(gap: Str) -> Bool {
  unicode.trim_where(gap, is_invisible) is "" | "'" | "’" | "‘" or is_line_end_hyphen(gap)
}

pub fn words(text: Str) -> List<Span> {
  // A stray mark closes the word before it, so a run of them doesn't reread the gap for each one.
  var found = List<Span>(), is_open = false
  for (at, char) in unicode.char_indices(text) {
    if not is_word_part(char) { continue }
    end = at + char.utf8_size()
    if is_open
        and found.last() is some(last)
        and (last.end == at or is_joiner(text[last.end..at])) {
      found[found.size - 1].end = end
    } else {
      is_open = is_word_start(char)
      if is_open { found.push(Span { start: at, end }) }
    }
  }

  found
}

pub fn is_one_word(text: Str) -> Bool { words(text) == [Span { start: 0, end: text.size }] }

fn is_initial(word: Str) -> Bool {
  unicode.grapheme_count(without_invisibles(word)) == 1
    and word.chars.any(char => unicode.is_upper(char))
}

// A stop counts at the next space, unless a comma, semicolon or colon comes first, as in "&c., ".
fn has_final_stop(gap: Str) -> Bool {
  var is_stopped = false
  for char in gap.chars {
    match char {
      '.' | '!' | '?' => is_stopped = true
      ',' | ';' | ':' => is_stopped = false
      else => if is_stopped and char.is_space() { return true }
    }
  }

  false
}

// `gap` is what lies between `word` and the next word. If a sentence ends there, this returns where
// in the gap the next one starts. That's after the last space, so an opening quote goes with it.
fn sentence_break(word: Str, gap: Str) -> Size? {
  if gap.size < 2 { return none }
  (through_space, _) = unicode.split_suffix_where(gap, char => not char.is_space())
  follows_initial =
    trimmed(gap) == "." and is_initial(word) and without_invisibles(gap).starts_with(".")
  has_stop = has_final_stop(gap) and not follows_initial
  if has_stop or gap.count("\n") >= 2 { through_space.size } else { none }
}

pub data Sentence { bytes: Span, words: List<Span> }

spec fn lie_end_to_end(found: [Sentence]) -> Bool {
  every at, sentence in found {
    sentence.bytes.start == if at == 0 { 0 } else { found[at - 1].bytes.end }
  }
}

// Each sentence has at least one word. If the text has any words, its sentences cover all of it.
pub fn sentences(text: Str) -> List<Sentence> {
  // No word is lost, repeated or moved.
  claim result.flat_map(sentence => sentence.words) == words(text)
  claim if result.last() is some(last) { last.bytes.end == text.size }
  claim lie_end_to_end(result)

  var found = List<Sentence>(), start: Size = 0, pending = List<Span>()
  for at, word in words(text) {
    invariant found.flat_map(sentence => sentence.words) + pending == words(text)[..at]
    invariant lie_end_to_end(found) and start == (found.last()?.bytes.end else 0)

    if pending.last() is some(last)
        and sentence_break(text[last.start..last.end], text[last.end..word.start]) is some(offset) {
      end = last.end + offset
      found.push(Sentence { bytes: Span { start, end }, words: replace(edit pending, []) })
      start = end
    }

    pending.push(word)
  }

  if not pending.is_empty() {
    found.push(Sentence { bytes: Span { start, end: text.size }, words: pending })
  }

  found
}
