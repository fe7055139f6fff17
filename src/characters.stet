// Which characters make up a word, which are hyphens, and which are ignored.
import unicode

pub fn is_word_start(char: Char) -> Bool { unicode.is_letter(char) or char.is_digit() }

// Zero-width spaces, direction marks, soft hyphens and the like, which come with text that's
// pasted. They never part two words or tell them apart. A few letters are blank too, but stay
// letters.
pub fn is_invisible(char: Char) -> Bool {
  unicode.is_default_ignorable(char) and not unicode.is_letter(char)
}

pub fn without_invisibles(text: Str) -> Text { unicode.split_where(text, is_invisible).join("") }

// Drops the spaces and invisible characters at each end.
pub fn trimmed(text: Str) -> Str {
  unicode.trim_where(text, char => char.is_space() or is_invisible(char))
}

// A macron may be typed as a character of its own, after its vowel.
pub fn is_word_part(char: Char) -> Bool {
  is_word_start(char) or (unicode.category(char) is :nonspacing_mark and not is_invisible(char))
}

// The keyboard's hyphen, and Unicode's plain and no-break ones. A dash isn't a hyphen.
pub fn is_hyphen(char: Char) -> Bool { char is '-' | '\u{2010}' | '\u{2011}' }

// What scans often make of the hyphen at a line's end. It isn't a hyphen anywhere else.
pub const scanned_hyphen: Char = '¬'
