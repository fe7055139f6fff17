import ./fixtures { corpus_of_bodies }
import ./lookup { Lookup }
import ./reprint_finder
import ./scope { Scope }
import ./variants { Variants }

fn neighbors_in(bodies: [Text], part: Span? = none) -> Text {
  texts = corpus_of_bodies(bodies)
  view = part else texts.whole()
  found = Search(texts, Variants.empty(), Lookup { word: "kā" })
  copies = reprint_finder.find(texts, Variants.empty(), 10)
  totals = Census.of(Scope { texts, copies, view })
  ranked(texts, view, totals, found, found.hits_in(view))
    .map(each => "{each.word} {each.near.exact}+{each.near.loose}")
    .join(", ")
}

test "neighbors are the three words on each side" {
  expect neighbors_in(["g h k m kā n p. r t"]) == "h 1+0, k 1+0, m 1+0, n 1+0, p 1+0, r 1+0"
}

test "neighbors don't come from the document before or after" {
  expect neighbors_in(["mua", "kā ahi", "muri", "kā", "waho"]) == "ahi 1+0"
}

test "neighbors don't come from outside the view" {
  expect neighbors_in(["mua. kā ahi. muri"], Span { start: 1, end: 3 }) == "ahi 1+0"
}

test "the neighbors of loose matches are counted apart" {
  expect neighbors_in(["kā ahi", "ka ahi", "ka haere"]) == "ahi 1+1, haere 0+1"
}

test "a word isn't its own neighbor, and one between two uses counts once" {
  expect neighbors_in(["kā ahi kā"]) == "ahi 1+0"
}

test "a true companion ranks above a particle that's everywhere" {
  expect neighbors_in(["te ahi kā te", "te ahi kā", "te h te k te m te n te p te r"])
    == "ahi 2+0, te 3+0"
}

test "in a large collection, a particle's chance excess doesn't outrank a true companion" {
  particle = attraction(100_300, 1_000_000, 1_000_000, 10_000_000)
  companion = attraction(20, 1_000_000, 20, 10_000_000)
  avoided = attraction(2, 1_000_000, 10_000, 10_000_000)
  expect avoided < particle < companion
}
