import ./fixtures { corpus_of }

test "texts lie end to end by date, and are divided at each level" {
  texts = corpus_of([
    ("1990", "", "Whā."),
    ("1869-12-31", "", "Toru toru."),
    ("1860", "", "Tahi tahi. Rua!"),
  ])
  expect texts.division(:collection).bounds == [0, 6]
  expect texts.division(:decade).bounds == [0, 5, 6]
  expect texts.division(:document).bounds == [0, 3, 5, 6]
  expect texts.division(:sentence).bounds == [0, 2, 3, 5, 6]
  expect texts.words == [0, 0, 1, 2, 2, 3]
  expect texts.sentence_text(0) == "Tahi tahi. " and texts.sentence_text(3) == "Whā."
  expect texts.division(:sentence).parts_in(Span { start: 0, end: 3 }) == Span { start: 0, end: 2 }
}

test "a bare year comes before its months, and a tie keeps its order" {
  texts = corpus_of([("1860-01", "", "c"), ("1860", "", "b"), ("1860", "", "a")])
  expect texts.documents.map(text => text.body) == ["b", "a", "c"]
}

test "the texts of one month go by their days" {
  texts = corpus_of([("1860-01-20", "", "c"), ("1860-01-03", "", "b"), ("1860-01", "", "a")])
  expect texts.documents.map(text => text.body) == ["a", "b", "c"]
}

test "a writer is one person, however the name's vowels are written" {
  texts = corpus_of([("1860", "Hēmi", "a"), ("1861", "HEMI", "a"), ("1862", "", "a")])
  expect texts.writers == ["unsigned", "Hēmi"]
  expect texts.writer_at(1) == 1 and texts.writer_at(2) == unsigned
}

test "the spaces in a name tell writers apart" {
  texts = corpus_of([("1860", "Hēmi Ika", "a"), ("1861", "Hemika", "a")])
  expect texts.writers == ["unsigned", "Hēmi Ika", "Hemika"]
}

table Margin | blanks: Str {
  flush      | ""
  space      | " "
  tab        | "\t"
  mixed      | "  \t "
  no_break   | "\u{a0}"
  typeset    | "\u{2003}\u{2009}\u{202f}\u{3000}"
  new_page   | "\u{c}"
}

data LineBreak { trailing: Margin, is_windows: Bool, indent: Margin }

fn LineBreak.printed(self) -> Text {
  "{@trailing.blanks}{if @is_windows { "\r\n" } else { "\n" }}{@indent.blanks}"
}

table Hyphen | mark: Str {
  hard       | "-"
  soft       | "\u{ad}"
  typeset    | "\u{2010}"
  no_break   | "\u{2011}"
  scanned    | "¬"
}

// What a printer may put between two syllables. Only `broken_word` leaves them in one word.
type Gap =
  | broken_word(Hyphen, LineBreak)
  | new_line(LineBreak)
  | hyphen_and_blank_line(Hyphen, LineBreak, LineBreak)
  | hyphen_after_space(Hyphen, LineBreak)
  | hyphen_in_mid_line(Margin)
  | not_sign_in_mid_line(Margin)

fn Gap.printed(self) -> Text {
  match self {
    :broken_word(hyphen, end) => "{hyphen.mark}{end.printed()}"
    :new_line(end) => end.printed()
    :hyphen_and_blank_line(hyphen, end, blank) => "{hyphen.mark}{end.printed()}{blank.printed()}"
    :hyphen_after_space(hyphen, end) => " {hyphen.mark}{end.printed()}"
    :hyphen_in_mid_line(after) => "-{after.blanks}"
    :not_sign_in_mid_line(after) => "¬{after.blanks}"
  }
}

const syllables = ["kō", "re", "ro", "a"]

test "the collection has the words that were written, however they were set in lines" (
  rest: List<(Gap, u8)>,
) {
  var written = "te", printed = "te"
  for (gap, choice) in rest {
    syllable = syllables[choice % syllables.size]
    written.add(if gap is :broken_word(_, _) { "{syllable}" } else { " {syllable}" })
    printed.add("{gap.printed()}{syllable}")
  }

  texts = corpus_of([("1860", "", printed)])
  expect texts.words.map(word => texts.spellings[word].text)
    == written.words().map(word => copy word)
}

const line_starts = ["", "ro", "H", "\u{304}", "-", "’", "“Ae", ". te", "\u{a0}"]
const line_ends = ["", "kō-", "kō\u{ad}", "kō -", "kō--", "kō¬", "kō", "-", ".", " H.", "!”", "’"]

// How one line ends, and how the next one starts.
data Seam { end: u8, trailing: Margin, indent: Margin, start: u8 }

// Every count, verdict and neighbor is worked out from the parts that are compared here.
fn expect_counted_alike(texts: Corpus, expected: Corpus) {
  expect texts.spellings == expected.spellings and texts.words == expected.words
  expect texts.divisions.map(parts => parts.bounds) == expected.divisions.map(parts => parts.bounds)
  expect texts.writers == expected.writers
}

test "spaces and tabs around a file's lines change nothing that's counted" (
  seams: List<Seam>,
  margin: Margin,
) {
  // A tool that doesn't know Windows line endings adds its spaces between the CR and the LF.
  (before, after) = each(("", "\n"), ("", "\r\n"), ("\r", "\n"))
  var clean = "date: 1860\nwriter: Te Rangi\n\nTe "
  var padded = " date: 1860\t\n\twriter: Te Rangi \n \t\n Te ".replace(
    "\n",
    "{margin.blanks}\n{margin.blanks}",
  )
  for seam in seams {
    (end, start) =
      (line_ends[seam.end % line_ends.size], line_starts[seam.start % line_starts.size])
    clean.add("{end}{before}{after}{start}")
    padded.add("{end}{before}{seam.trailing.blanks}{after}{seam.indent.blanks}{start}")
  }

  expect_counted_alike(Corpus([Document.parse("a", padded)]), Corpus([Document.parse("a", clean)]))
}

const invisibles = [
  "",
  "\u{200b}",
  "\u{200c}",
  "\u{200d}",
  "\u{200e}",
  "\u{202c}",
  "\u{2060}",
  "\u{feff}",
  "\u{34f}",
  "\u{fe0f}",
]

const visibles = [
  "k",
  "a",
  "a",
  "H",
  "\u{304}",
  " ",
  "\n",
  "-",
  "\u{ad}",
  "’",
  ".",
  "-\n",
  "¬\n",
  ". ",
]

// What's seen at one place in a text, and what's hidden before it.
data Spot { hidden: u8, seen: u8 }

test "invisible characters change nothing that's counted" (spots: List<Spot>, last: u8) {
  var clean = "", littered = ""
  for spot in spots {
    seen = visibles[spot.seen % visibles.size]
    clean.add(seen)
    littered.add(invisibles[spot.hidden % invisibles.size] + seen)
  }

  end = invisibles[last % invisibles.size]
  original = Document.parse("a", "date: 1860\nwriter: {clean.replace("\n", " ")}\n\nTe{clean}")
  again = Document.parse(
    "b",
    "date: 1860{end}\n{end}writer: {littered.replace("\n", " ")}{end}\n{end}\n{end}Te{littered}{end}",
  )
  expect_counted_alike(Corpus([original, again]), Corpus([original, original]))
}

table Apostrophe | mark: Str {
  straight       | "'"
  closing        | "’"
  opening        | "‘"
  letter         | "ʼ"
}

const before_apostrophe = ["w", "Ā", "a\u{304}", "7", " H", "k\u{200b}", ". ‘Te"]
const after_apostrophe = ["enua", "a", "Ō", "7", "\u{200b}i", "o-\nro"]

test "between letters, the kind of apostrophe changes nothing that's counted" (
  joints: List<(u8, Apostrophe, u8)>,
) {
  var typed = "Te", scanned = "Te"
  for (left, apostrophe, right) in joints {
    before = before_apostrophe[left % before_apostrophe.size]
    after = after_apostrophe[right % after_apostrophe.size]
    typed.add("{before}'{after}")
    scanned.add("{before}{apostrophe.mark}{after}")
  }

  both = [typed, scanned].map(
    text => Document.parse("a", "date: 1860\nwriter: {text.replace("\n", "")}\n\n{text}")
  )
  expect_counted_alike(Corpus(both), Corpus([both[0], both[0]]))
}

test "an excerpt is the word's own sentence, as its file has it" {
  texts = corpus_of([("1860", "", "Tahi."), ("1861", "", "Ae. “He ko-\n rero PAI.” Kāti.")])
  expect texts.excerpt(3, 5) == Excerpt { before: "“He ", word: "ko-\n rero", after: " PAI.” " }
}

const excerpt_forms = ["Kā", "ko-\nrero", "w’enua", "a\u{304}", "e\u{200b}i"]

test "an excerpt of a long sentence has the words within reach, and not many more" {
  words = List.filled_by(300, at => "{excerpt_forms[at % excerpt_forms.size]}{at}")
  sentence = "“{words.join(", ")}.” "
  (start, reach) = (each(0, 1, 20, 63, 64), each(0, 30))
  texts = corpus_of([("1860", "", "{"Ae. ".repeat(start)}{sentence}Kāti.")])
  for at, word in words {
    found = texts.excerpt(start + at, reach)
    shown = "{found.before}{found.word}{found.after}"
    expect found.word == word and sentence.contains(shown)
    expect shown.contains(words[max(at - reach, 0)..min(at + reach + 1, words.size)].join(", "))
    expect shown.count(",") <= 2 * (reach + 64)
  }
}
