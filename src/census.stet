// How much text is in view, with each reprinted passage counted once, and without the writers who
// are set aside. A word's spread and its neighbors are measured against this.
import ./corpus { Corpus }
import ./scope { Scope }

pub data Census {
  words: Size = 0,
  texts: Size = 0,
  decades: Size = 0,
  by_writer: List<Size>,
  by_spelling: List<Size>,
}

pub fn Census.writers(self) -> Size { @by_writer.count(words => words > 0) }

pub fn Census.of(scope: Scope) -> Census {
  claim result.texts == texts_up_to(scope, scope.texts.documents.size)
  claim result.decades == decades_up_to(scope, scope.texts.documents.size)
  claim result.words == words_up_to(scope, scope.view.end)
  claim result.by_writer.size == scope.texts.writers.size
  claim every writer, words in result.by_writer { words == words_by(scope, scope.view.end, writer) }
  claim every spelling, words in result.by_spelling {
    words == words_spelled(scope, scope.view.end, spelling)
  }

  texts = scope.texts
  view = scope.view
  var census = Census {
    by_writer: List.filled(texts.writers.size, 0),
    by_spelling: List.filled(texts.spellings.size, 0),
  }

  var decades = Set<Int>()
  documents = texts.division(:document).parts_in(view)
  prove every outside in 0..texts.documents.size {
    documents.has(outside) or not text_counts(scope, outside)
  }

  for document in documents.start..documents.end {
    invariant census.texts == texts_up_to(scope, document)
    invariant decades.size == decades_up_to(scope, document)
    invariant every decade: Int { decades.has(decade) == has_decade(scope, document, decade) }

    spec done = min(texts.division(:document).bounds[document], view.end)

    invariant census.words == words_up_to(scope, done)
    invariant every each, words in census.by_writer { words == words_by(scope, done, each) }
    invariant every each, words in census.by_spelling { words == words_spelled(scope, done, each) }

    span = texts.division(:document).span(document)
    own_writer = texts.writer_at(span.start)
    words_before = census.words
    for at in max(span.start, view.start)..min(span.end, view.end) {
      invariant census.words == words_up_to(scope, at) and census.words >= words_before
      invariant (census.words > words_before)
        == any seen in max(span.start, view.start)..at { scope.is_counted(seen) }

      invariant every each, words in census.by_writer { words == words_by(scope, at, each) }
      invariant every each, words in census.by_spelling { words == words_spelled(scope, at, each) }

      if not scope.copies.is_first_printing_in(at, view) { continue }
      writer = if scope.copies.is_reprint(at) { scope.first_writer(at) } else { own_writer }
      prove every each: Int { scope.is_first_by(at, each) == (each == writer) }
      if scope.aside.has(writer) { continue }
      census.words += 1
      census.by_writer[writer] += 1
      census.by_spelling[texts.words[at]] += 1
    }

    prove (census.words > words_before) == text_counts(scope, document)
    if census.words > words_before {
      census.texts += 1
      decades.add(corpus.decade_of(texts.documents[document]))
    }
  }

  proof range_list_join(0, documents.end, texts.documents.size)
  census.decades = decades.size
  census
}

// How many of the view's words before `end` count.
spec fn words_up_to(scope: Scope, end: Int) -> Int {
  range_list(scope.view.start, end).count(at => scope.is_counted(at))
}

// Counts those of them that this writer published first.
pub spec fn words_by(scope: Scope, end: Int, writer: Int) -> Int {
  range_list(scope.view.start, end)
    .count(at => scope.is_counted(at) and scope.is_first_by(at, writer))
}

spec fn words_spelled(scope: Scope, end: Int, spelling: Int) -> Int {
  range_list(scope.view.start, end)
    .count(at => scope.is_counted(at) and scope.texts.has_word(at, spelling))
}

// A text counts if any of its words does.
spec fn text_counts(scope: Scope, document: Int) -> Bool {
  any at in scope.view.start..scope.view.end {
    scope.texts.is_in(at, document) and scope.is_counted(at)
  }
}

spec fn texts_up_to(scope: Scope, end: Int) -> Int {
  range_list(0, end).count(document => text_counts(scope, document))
}

spec fn decade_at(texts: Corpus, document: Int) -> Int {
  (texts.documents.get(document)?.date.year else 0) / 10 * 10
}

// Says that one of the texts before number `end` counts, and is from this decade.
spec fn has_decade(scope: Scope, end: Int, decade: Int) -> Bool {
  any document in 0..end {
    text_counts(scope, document) and decade_at(scope.texts, document) == decade
  }
}

// Counts each of those decades once, at the first of its texts that counts.
spec fn decades_up_to(scope: Scope, end: Int) -> Int {
  range_list(0, end).count(
    document => text_counts(scope, document)
      and not has_decade(scope, document, decade_at(scope.texts, document))
  )
}
