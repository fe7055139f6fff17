import ./document { Document }
import ./fixtures { Drafts, corpus_of, corpus_of_drafts }
import ./search { Search }
import ./variants { Variants }

fn shares_of(pairs: [(Size, Size)]) -> List<Share> {
  pairs.map(pair => Share { uses: pair.0, words: pair.1 })
}

test "evenness compares each writer's uses with how much they wrote" {
  expect evenness_percent(shares_of([(1, 100), (9, 900)])) == 100
  expect evenness_percent(shares_of([(10, 100), (0, 900)])) == 10
  expect evenness_percent(shares_of([(5, 100), (5, 900)])) == 60
  expect evenness_percent(shares_of([(5, 100), (0, 0)])) is none
  expect evenness_percent(shares_of([(0, 100), (0, 100)])) is none
}

test "the verdict tells a widespread word from a favorite" {
  expect verdict([]) == :absent
  expect verdict(shares_of([(4, 100), (0, 900)])) == :too_rare
  expect verdict(shares_of([(5, 100), (0, 0)])) == :lone_writer
  expect verdict(shares_of([(1, 100), (9, 100), (1, 100)])) == :favorite_of(1)
  expect verdict(shares_of([(2, 100), (2, 100), (1, 100)])) == :widespread
  expect verdict(shares_of([(5, 100), (5, 100), (0, 800)])) == :patchy
  expect verdict(shares_of([(5, 100), (5, 100), (1, 800)])) == :patchy
}

test "a rare word can be widespread" {
  expect verdict(shares_of([(2, 10), (2, 10), (2, 10), (0, 9000)])) == :widespread
}

test "writing most of the collection doesn't make every word your favorite" {
  expect verdict(shares_of([(80, 800), (10, 100), (10, 100)])) == :widespread
  expect verdict(shares_of([(5, 990), (0, 10)])) == :patchy
}

fn spread_in(texts: Corpus, view: Span) -> Spread {
  copies = Reprints.find(texts, Variants.empty(), 3)
  found = Search(texts, Variants.empty(), "kā")
  Spread.of(texts, copies, view, Census.of(texts, copies, view), found.hits_in(view))
}

fn two_passages_reprinted() -> Corpus {
  corpus_of([
    ("1860", "Mere", "kua kā ahi. i kā rama."),
    ("1870", "Hone", "kua ka ahi"),
    ("1880", "Pita", "i kaa rama nei"),
  ])
}

test "reprints add no uses, texts, writers or decades" {
  texts = two_passages_reprinted()
  expect spread_in(texts, texts.whole())
    is Spread { found: 4, counted: 2, texts: 1, writers: 1, decades: 1, .. }
}

test "reprints count when the original is out of view, but for its writer" {
  expect spread_in(two_passages_reprinted(), Span { start: 6, end: 13 })
    is Spread { found: 2, counted: 2, texts: 2, writers: 1, decades: 2, .. }
}

test "reprinting a text changes nothing but the number found" (drafts: Drafts, choice: u8) {
  texts = corpus_of_drafts(drafts)
  body = texts.documents[choice % texts.documents.size].body
  more = Corpus(texts.documents + [Document.parse("again", "date: 2000\nwriter: Ana\n\n{body}")])
  before = spread_in(texts, texts.whole())
  expect Spread { ..spread_in(more, more.whole()), found: before.found } == before
}
