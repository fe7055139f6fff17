import ./fixtures { corpus_of }

test "whole words are found, with exact and loose matches kept apart" {
  texts = corpus_of([("1900", "", "Keke, kēkē, kekeno. Te keekee, te KĒKĒ.")])
  found = Search(texts, Variants.parse("ē,ee"), Lookup { word: "kēkē" })
  expect found.hits.map(hit => hit.position) == [0, 1, 4, 6]
  expect Tally.of(found.hits) == Tally { exact: 3, loose: 1 }
  expect found.hits_in(Span { start: 1, end: 6 }).map(hit => hit.position) == [1, 4]
  expect found.spellings_in(texts, texts.whole())
      .map(each => "{each.text} {each.kind.name} {each.count}")
    == ["kēkē exact 2", "keekee exact 1", "keke loose 1"]
  expect Search(texts, Variants.empty(), Lookup { word: each("", "kē") }).hits.is_empty()
}

test "a word that's broken at the end of a line is found whole, and its halves aren't" {
  line_break = each("-\n", "-\r\n", "\u{ad}\n")
  body = "He kore{line_break}ro pai."
  texts = corpus_of([("1860", "", body)])
  expect Search(texts, Variants.empty(), Lookup { word: "korero" }).hits
    == [Hit { position: 1, kind: :exact }]
  expect Search(texts, Variants.empty(), Lookup { word: "kore" }).hits.is_empty()
}
