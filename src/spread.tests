import ./document { Document }
import ./fixtures { Drafts, corpus_of, corpus_of_drafts }
import ./lookup { Lookup }
import ./reprint_finder
import ./search { Search }
import ./spans { Span }
import ./variants { Variants }

fn shares_of(pairs: [(Size, Size)]) -> List<Share> {
  pairs.map(pair => Share { uses: pair.0, words: pair.1 })
}

test "evenness compares each writer's uses with how much they wrote" {
  expect evenness_percent(shares_of([(1, 100), (9, 900)])) == 100
  expect evenness_percent(shares_of([(10, 100), (0, 900)])) == 10
  expect evenness_percent(shares_of([(5, 100), (5, 900)])) == 60
  expect evenness_percent(shares_of([(5, 100), (0, 0)])) is none
  expect evenness_percent(shares_of([(0, 100), (0, 100)])) is none
}

fn verdict_on(pairs: [(Size, Size)]) -> Verdict { verdict(shares_of(pairs)) }

test "a verdict takes five uses and two writers" {
  expect verdict_on([]) == :absent
  expect verdict_on([(0, 100), (0, 100)]) == :absent
  expect verdict_on([(1, 100), (0, 100)]) == :too_rare
  expect verdict_on([(4, 100), (0, each(100, 900))]) == :too_rare
  expect verdict_on([(5, 100), (0, 100)]) == :favorite_of(0)
  expect verdict_on([(4, 100), (0, 0)]) == :too_rare
  expect verdict_on([(5, 100), (0, 0)]) == :lone_writer
  expect verdict_on([(5, 100), (0, 1)]) == :patchy
}

test "the test for a favorite allows the other writers one more use between them" {
  expect verdict_on([(4, 100), (1, 100), (1, 100)]) == :widespread
  expect verdict_on([(5, 100), (1, 100), (1, 100)]) == :favorite_of(0)
}

test "a favorite takes 3 times the others' rate, and not a word less" {
  // With their extra use, the others have 2 in 100 words.
  expect verdict_on([(6, 100), (1, 100)]) == :favorite_of(0)
  expect verdict_on([(6, 101), (1, 100)]) == :patchy
  expect verdict_on([(6, 100), (1, 99)]) == :patchy
}

test "a favorite takes over half of the uses" {
  expect verdict_on([(1, 100), (9, 100), (1, 100)]) == :favorite_of(1)
  expect verdict_on([(5, 1000), (6, 10)]) == :favorite_of(1)
  expect verdict_on([(5, 10), (5, 1000)]) == :patchy
}

test "writing most of the collection doesn't make every word your favorite" {
  expect verdict_on([(80, 800), (10, 100), (10, 100)]) == :widespread
  expect verdict_on([(5, 990), (0, 10)]) == :patchy
}

test "widespread takes three writers who use the word" {
  expect verdict_on([(2, 100), (2, 100), (1, 100)]) == :widespread
  expect verdict_on([(3, 100), (3, 100), (1, 1)]) == :widespread
  expect verdict_on([(3, 100), (3, 100), (0, 1)]) == :patchy
}

test "widespread takes an evenness that shows as 50%" {
  (words, percent, expected) =
    each((100, 50, Verdict.widespread), (95, 50, Verdict.widespread), (94, 49, Verdict.patchy))
  shares = shares_of([(2, 200), (2, 200), (1, words), (0, 600 - words)])
  expect evenness_percent(shares) == percent and verdict(shares) == expected
}

test "an uneven word is widespread until one writer has over a third of its uses" {
  expect verdict_on([(2, 10), (2, 10), (2, 10), (0, 9000)]) == :widespread
  expect verdict_on([(33, 100), (33, 100), (33, 100), (0, 9000)]) == :widespread
  expect verdict_on([(33, 100), (34, 100), (33, 100), (0, 9000)]) == :patchy
  expect verdict_on([(5, 100), (5, 100), (each(0, 1), 800)]) == :patchy
}

fn spread_in(texts: Corpus, view: Span) -> Spread {
  copies = reprint_finder.find(texts, Variants.empty(), 3)
  found = Search(texts, Variants.empty(), Lookup { word: "kā" })
  scope = Scope { texts, copies, view }
  Spread.of(scope, Census.of(scope), found.hits_in(view))
}

fn two_passages_reprinted() -> Corpus {
  corpus_of([
    ("1860", "Mere", "kua kā ahi. i kā rama."),
    ("1870", "Hone", "kua ka ahi"),
    ("1880", "Pita", "i kaa rama nei"),
  ])
}

test "reprints add no uses, texts, writers or decades" {
  texts = two_passages_reprinted()
  expect spread_in(texts, texts.whole())
    is Spread { found: 4, counted: 2, texts: 1, writers: 1, decades: 1, .. }
}

test "reprints count when the original is out of view, but for its writer" {
  expect spread_in(two_passages_reprinted(), Span { start: 6, end: 13 })
    is Spread { found: 2, counted: 2, texts: 2, writers: 1, decades: 2, .. }
}

test "reprinting a text changes nothing but the number found" (drafts: Drafts, choice: u8) {
  texts = corpus_of_drafts(drafts)
  body = texts.documents[choice % texts.documents.size].body
  more = Corpus(texts.documents + [Document.parse("again", "date: 2000\nwriter: Ana\n\n{body}")])
  before = spread_in(texts, texts.whole())
  expect Spread { ..spread_in(more, more.whole()), found: before.found } == before
}
