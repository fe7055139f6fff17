import ./fixtures { corpus_of }
import ./variants { Variants }

fn census_from(start: Size) -> Census {
  texts = corpus_of([
    ("1860", "Mere", "kua kā ahi"),
    ("1869", "Hone", "nā kua ka ahi nei"),
    ("1870", "Pita", "kua kaa ahi"),
  ])
  Census.of(texts, Reprints.find(texts, Variants.empty(), 3), Span { start, end: texts.words.size })
}

test "reprinted words go to their first writer's total, even if the original is out of view" {
  expect census_from(0).by_writer == [0, 3, 2, 0]
  expect census_from(3).by_writer == [0, 3, 2, 0]
  expect census_from(8).by_writer == [0, 3, 0, 0]
}

test "a decade counts once however many texts it has, and not at all if it only reprints" {
  expect census_from(0) is Census { words: 5, texts: 2, decades: 1, .. }
  expect census_from(8) is Census { words: 3, texts: 1, decades: 1, .. }
}
