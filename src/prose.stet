// Finds the words and the sentences in a text. It only returns byte positions, so the text itself
// is never rewritten.
import unicode
import ./characters {
  is_hyphen, is_invisible, is_word_part, is_word_start, scanned_hyphen, trimmed, without_invisibles,
}
import ./spans { Span }

// A hyphen and then one line break. Scans often have spaces or tabs on either side of the break.
fn is_line_end_hyphen(gap: Str) -> Bool {
  (ending, rest) = unicode.split_prefix_where(gap, char => not char.is_space())
  if rest.count("\n") != 1 or not trimmed(rest).is_empty() { return false }
  match without_invisibles(ending).char_list() {
    [] => ending.contains("\u{ad}")
    [char] => is_hyphen(char) or char == scanned_hyphen
    else => false
  }
}

// These don't end a word if they're all that lies between two letters: invisible characters, an
// apostrophe, as in w'enua, and the hyphen with which a printer broke the word at the end of a
// line.
fn is_joiner(gap: Str) -> Bool {
  unicode.trim_where(gap, is_invisible) is "" | "'" | "’" | "‘" or is_line_end_hyphen(gap)
}

pub fn words(text: Str) -> List<Span> {
  // A stray mark closes the word before it, so a run of them doesn't reread the gap for each one.
  var found = List<Span>(), is_open = false
  for (at, char) in unicode.char_indices(text) {
    if not is_word_part(char) { continue }
    end = at + char.utf8_size()
    if is_open
        and found.last() is some(last)
        and (last.end == at or is_joiner(text[last.end..at])) {
      found[found.size - 1].end = end
    } else {
      is_open = is_word_start(char)
      if is_open { found.push(Span { start: at, end }) }
    }
  }

  found
}

pub fn is_one_word(text: Str) -> Bool { words(text) == [Span { start: 0, end: text.size }] }

fn is_initial(word: Str) -> Bool {
  unicode.grapheme_count(without_invisibles(word)) == 1
    and word.chars.any(char => unicode.is_upper(char))
}

// A stop counts at the next space, unless a comma, semicolon or colon comes first, as in "&c., ".
fn has_final_stop(gap: Str) -> Bool {
  var is_stopped = false
  for char in gap.chars {
    match char {
      '.' | '!' | '?' => is_stopped = true
      ',' | ';' | ':' => is_stopped = false
      else => if is_stopped and char.is_space() { return true }
    }
  }

  false
}

// `gap` is what lies between `word` and the next word. If a sentence ends there, this returns where
// in the gap the next one starts. That's after the last space, so an opening quote goes with it.
fn sentence_break(word: Str, gap: Str) -> Size? {
  // This only saves time. Most gaps are one space, and a break needs at least a stop and a space,
  // or two line breaks.
  if gap.size < 2 { return none }

  (through_space, _) = unicode.split_suffix_where(gap, char => not char.is_space())
  follows_initial =
    trimmed(gap) == "." and is_initial(word) and without_invisibles(gap).starts_with(".")
  has_stop = has_final_stop(gap) and not follows_initial
  if has_stop or gap.count("\n") >= 2 { through_space.size } else { none }
}

pub data Sentence { bytes: Span, words: List<Span> }

spec fn lie_end_to_end(found: [Sentence]) -> Bool {
  every at, sentence in found {
    sentence.bytes.start == if at == 0 { 0 } else { found[at - 1].bytes.end }
  }
}

// Each sentence has at least one word. If the text has any words, its sentences cover all of it.
pub fn sentences(text: Str) -> List<Sentence> {
  // No word is lost, repeated or moved.
  claim result.flat_map(sentence => sentence.words) == words(text)
  claim if result.last() is some(last) { last.bytes.end == text.size }
  claim lie_end_to_end(result)

  var found = List<Sentence>(), start: Size = 0, pending = List<Span>()
  for at, word in words(text) {
    invariant found.flat_map(sentence => sentence.words) + pending == words(text)[..at]
    invariant lie_end_to_end(found) and start == (found.last()?.bytes.end else 0)

    if pending.last() is some(last)
        and sentence_break(text[last.start..last.end], text[last.end..word.start]) is some(offset) {
      end = last.end + offset
      found.push(Sentence { bytes: Span { start, end }, words: replace(edit pending, []) })
      start = end
    }

    pending.push(word)
  }

  if not pending.is_empty() {
    found.push(Sentence { bytes: Span { start, end: text.size }, words: pending })
  }

  found
}
