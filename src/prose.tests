fn word_texts(text: Str) -> List<Text> { words(text).map(word => copy text[word.start..word.end]) }

fn sentence_texts(text: Str) -> List<Text> {
  sentences(text).map(sentence => copy text[sentence.bytes.start..sentence.bytes.end])
}

test "a word keeps its marks and inner apostrophes, and ends at a hyphen" {
  expect word_texts("“Ko\u{304}rero ā-iwi,” 'te w'enua' 1863")
    == ["Ko\u{304}rero", "ā", "iwi", "te", "w'enua", "1863"]
  expect is_one_word("nga\u{304}") and not is_one_word(each("", "te reo", "reo.", "ā-iwi"))
}

test "spare soft hyphens don't part a word" {
  expect is_one_word("kore\u{ad}{each("\u{ad}", "-\n", "\u{ad}\n")}ro")
}

test "a dash at a line's end doesn't join two words" {
  expect word_texts("kore{each("--", "–", "—")}\nro") == ["kore", "ro"]
}

test "only LF or CR LF ends a line" {
  other = each("\r", "\u{85}", "\u{2028}", "\u{2029}")
  expect word_texts("kore{each("-", "¬")}{other}ro") == ["kore", "ro"]
  expect sentences("ae{other}{other}kāo").size == 1
}

test "a footnote's digit is part of its word" {
  expect word_texts("te kōrero1 nei") == ["te", "kōrero1", "nei"]
}

test "a sentence ends at a stop or a blank line, and keeps its quotes" {
  expect sentence_texts("“Ae.” “Kāo!” He aha?\nTE RETA\r\n\r\nE hoa,\ntēnā koe")
    == ["“Ae.” ", "“Kāo!” ", "He aha?\n", "TE RETA\r\n\r\n", "E hoa,\ntēnā koe"]
}

test "initials and decimal points don't end a sentence" {
  expect sentence_texts("Nā H. M. Kara te 2.5 eka. Ae") == ["Nā H. M. Kara te 2.5 eka. ", "Ae"]
}

test "an initial doesn't end a sentence before a no-break space" {
  expect sentences("Nā H.\u{a0}M.\u{a0}Kara").size == 1
}

test "an initial ends a sentence if another mark follows its space" {
  expect sentence_texts(`Na H. Kara tenei kōrero. Na T. "Kei hea koe?"`)
    == ["Na H. Kara tenei kōrero. ", "Na T. ", `"Kei hea koe?"`]
}

test "no other punctuation ends a sentence" {
  expect sentences("Ae, kāo; he aha: koia — (nei) “rā” anō").size == 1
}

const gap_chars: [Char] = ['.', '!', '?', ',', ';', ':', ' ', '\u{a0}', '\n', '”', ')', '\u{200b}']

type Gap = List<u8> where it.size <= 8

test "a sentence ends just at a blank line, or a stop with no , ; or : before its space" (
  gap: Gap,
) {
  chars = gap.map(choice => gap_chars[choice % gap_chars.size]) + each([' '], ['“'])
  var ends = chars.count(char => char == '\n') >= 2
  for at, char in chars {
    space = chars[at..].find_where(other => other.is_space()) else break
    if char is '.' | '!' | '?'
        and chars[at..at + space].all(other => other is not ',' | ';' | ':') {
      ends = true
    }
  }

  expect sentences("ae{chars.map(char => "{char}").join("")}kāo").size == if ends { 2 } else { 1 }
}

const pieces = [
  "a",
  "Ā",
  "\u{304}",
  " ",
  "\u{a0}",
  ".",
  "!",
  "\n",
  "’",
  "-",
  "“",
  "7",
  "\u{ad}",
  "\u{200b}",
  "\u{fe0f}",
]

test "the sentences add up to the text, and each has the same words when it's read alone" (
  choices: List<u8>,
  tail: Text,
) {
  text = choices.map(choice => pieces[choice % pieces.size]).join("") + tail
  expect sentence_texts(text).join("") == if words(text).is_empty() { "" } else { text }
  for sentence in sentences(text) {
    expect word_texts(text[sentence.bytes.start..sentence.bytes.end])
      == sentence.words.map(word => copy text[word.start..word.end])
  }
}

test "a long run of marks with no letter under them is read quickly" {
  expect words("ae-" + " ".repeat(100_000) + "\u{304}".repeat(100_000)).size == 1
}

test "a long run of any character is read quickly" {
  text = each("ae", "ae,", "ae-\n") + pieces[each(0..pieces.size)].repeat(100_000)
  expect sentence_texts(text) == [text]
}
