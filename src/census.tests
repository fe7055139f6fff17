import ./aside { Aside }
import ./fixtures { corpus_of }
import ./reprint_finder
import ./spans { Span }
import ./variants { Variants }

fn census_from(start: Size, aside: Aside = Aside.nobody()) -> Census {
  texts = corpus_of([
    ("1860", "Mere", "kua kā ahi"),
    ("1869", "Hone", "nā kua ka ahi nei"),
    ("1870", "Pita", "kua kaa ahi"),
  ])
  copies = reprint_finder.find(texts, Variants.empty(), 3)
  Census.of(Scope { texts, copies, view: Span { start, end: texts.words.size }, aside })
}

test "reprinted words go to their first writer's total, even if the original is out of view" {
  expect census_from(0).by_writer == [0, 3, 2, 0]
  expect census_from(3).by_writer == [0, 3, 2, 0]
  expect census_from(8).by_writer == [0, 3, 0, 0]
}

test "a decade counts once however many texts it has, and not at all if it only reprints" {
  expect census_from(0) is Census { words: 5, texts: 2, decades: 1, .. }
  expect census_from(8) is Census { words: 3, texts: 1, decades: 1, .. }
}

test "a writer who's set aside takes their passages out of others' texts, in any view" {
  without_mere = census_from(each(0, 3), Aside.nobody().toggled(1))
  expect without_mere.by_writer == [0, 0, 2, 0] and without_mere.by_spelling.sum() == 2
  expect without_mere is Census { words: 2, texts: 1, decades: 1, .. }
  expect census_from(8, Aside.nobody().toggled(1)) is Census { words: 0, texts: 0, decades: 0, .. }
}

test "what a writer who's set aside reprinted still counts for its first writer" {
  expect census_from(3, Aside.nobody().toggled(2)).by_writer == [0, 3, 0, 0]
}
