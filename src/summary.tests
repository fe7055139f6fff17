import ./corpus { Corpus }
import ./fixtures { Drafts, corpus_of, corpus_of_drafts }
import ./lookup { Lookup }
import ./reprint_finder
import ./search { Tally }
import ./variants { Variants }

fn summary_in(texts: Corpus, view: Span) -> Summary {
  copies = reprint_finder.find(texts, Variants.empty(), 3)
  Summary.of(
    Scope { texts, copies, view },
    Search(texts, Variants.empty(), Lookup { word: "kā" }),
    :exact_and_loose,
  )
}

test "a reprint that adds macrons doesn't make a loose use count as an exact one too" {
  texts = corpus_of([("1860", "", "kua ka ahi"), ("1990", "", "kua kā ahi")])
  shown = summary_in(texts, texts.whole())
  expect shown.exact is Spread { found: 1, counted: 0, .. }
  expect shown.loose is Spread { found: 1, counted: 1, .. }
  expect shown.neighbors.map(each => each.near) == [Tally { loose: 1 }, Tally { loose: 1 }]
}

test "the counts in any view are what reading it word by word gives" (
  drafts: Drafts,
  a: u8,
  b: u8,
) {
  texts = corpus_of_drafts(drafts)
  ends = [a % texts.words.size, b % texts.words.size].sorted()
  view = Span { start: ends[0], end: ends[1] + 1 }
  origins = reprint_finder.find(texts, Variants.empty(), 3).origins

  var words = List<Text>(), homes = List<Int>()
  for number, text in texts.documents {
    for word in text.body.words() {
      words.push(word.trim_suffix("."))
      homes.push(number)
    }
  }

  var counted = List<Int>()
  for at in view.start..view.end {
    if not origins[view.start..at].has(origins[at]) { counted.push(at) }
  }

  wanted = each("kā", "ka")
  uses = counted.filter(at => words[at] == wanted)
  shown = summary_in(texts, view)
  measured = if wanted == "kā" { shown.exact } else { shown.loose }
  expect shown.totals.words == counted.size
  expect shown.totals.texts == Set.of(counted.map(at => homes[at])).size
  expect measured.found == words[view.start..view.end].count(word => word == wanted)
  expect measured.counted == uses.size
  expect measured.texts == Set.of(uses.map(at => homes[at])).size
  expect measured.decades == Set.of(uses.map(at => texts.documents[homes[at]].date.year / 10)).size
  expect measured.writers == Set.of(uses.map(at => texts.documents[homes[origins[at]]].writer)).size

  for other in ["te", "reo"] {
    var expected = 0
    for at in view.start..view.end {
      is_near = uses.any(use => (use - at).abs() <= 3 and homes[use] == homes[at])
      if is_near and words[at] == other { expected += 1 }
    }

    near = shown.neighbors.first_where(each => each.word == other)?.near else Tally {}
    expect expected == if wanted == "kā" { near.exact } else { near.loose }
  }
}
