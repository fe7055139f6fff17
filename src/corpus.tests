import ./fixtures { corpus_of }

test "texts lie end to end by date, and are divided at each level" {
  texts = corpus_of([
    ("1990", "", "Whā."),
    ("1869-12-31", "", "Toru toru."),
    ("1860", "", "Tahi tahi. Rua!"),
  ])
  expect texts.division(:collection).bounds == [0, 6]
  expect texts.division(:decade).bounds == [0, 5, 6]
  expect texts.division(:document).bounds == [0, 3, 5, 6]
  expect texts.division(:sentence).bounds == [0, 2, 3, 5, 6]
  expect texts.words == [0, 0, 1, 2, 2, 3]
  expect texts.sentence_text(0) == "Tahi tahi. " and texts.sentence_text(3) == "Whā."
  expect texts.division(:sentence).parts_in(Span { start: 0, end: 3 }) == Span { start: 0, end: 2 }
}

test "a bare year comes before its months, and a tie keeps its order" {
  texts = corpus_of([("1860-01", "", "c"), ("1860", "", "b"), ("1860", "", "a")])
  expect texts.documents.map(text => text.body) == ["b", "a", "c"]
}

test "a writer is one person, however the name's vowels are written" {
  texts = corpus_of([("1860", "Hēmi", "a"), ("1861", "HEMI", "a"), ("1862", "", "a")])
  expect texts.writers == ["(unsigned)", "Hēmi"]
  expect texts.writer_at(1) == 1 and texts.writer_at(2) == unsigned
}
