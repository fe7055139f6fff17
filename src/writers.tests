import ./corpus { Corpus }
import ./fixtures { corpus_of }
import ./lookup { Lookup }
import ./reprint_finder
import ./spans { Span }
import ./variants { Variants }

// Lists the writers from the text with this number to the end.
fn listed(texts: Corpus, first_text: Size = 0, kinds: Kinds = :exact_and_loose) -> List<Text> {
  view = Span { start: texts.division(:document).span(first_text).start, end: texts.words.size }
  copies = reprint_finder.find(texts, Variants.empty(), 3)
  ranked(
    Scope { texts, copies, view },
    Search(texts, Variants.empty(), Lookup { word: "kā" }),
    kinds,
  ).map(row => "{texts.writers[row.writer]} {row.words} {row.uses.exact} {row.uses.loose}")
}

test "a passage counts once for its first writer, and one who only reprints has no row" {
  texts = corpus_of([("1860", "Mere", "kua kā ahi"), ("1870", "Hone", "kua ka ahi")])
  expect listed(texts) == ["Mere 3 1 0"]
  expect listed(texts, first_text: 1) == ["Mere 3 0 1"]
}

test "most uses come first, and then most words" {
  texts = corpus_of([("1860", "Ana", "h k m"), ("1861", "Mere", "kā"), ("1862", "Hone", "ka ka")])
  expect listed(texts) == ["Hone 2 0 2", "Mere 1 1 0", "Ana 3 0 0"]
  expect listed(texts, kinds: :exact_only) == ["Mere 1 1 0", "Ana 3 0 0", "Hone 2 0 2"]
}

test "a tie goes by the first text in the collection, even if it's out of view or unsigned" {
  texts = corpus_of([
    ("1850", "Mere", "h"),
    ("1860", "Ana", "k"),
    ("1861", "", "m"),
    ("1862", "Hone", "n"),
    ("1863", "Mere", "p"),
  ])
  expect listed(texts, first_text: 1) == ["Mere 1 0 0", "Ana 1 0 0", "unsigned 1 0 0", "Hone 1 0 0"]
}

test "a rate is rounded to the nearest whole number, and a half goes up" {
  (words, expected) = each((12, 83_333), (6, 166_667), (400_000, 3), (2_000_000, 1), (2_000_001, 0))
  row = Row { writer: 0, words, uses: Tally { loose: 1 } }
  expect row.rate(:exact_and_loose) == expected and row.rate(:exact_only) == 0
}
