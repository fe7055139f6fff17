// How much text is in view, with each reprinted passage counted once, and without the writers who
// are set aside. A word's spread and its neighbors are measured against this.
import ./aside { Aside }
import ./corpus { Corpus }
import ./reprints { Reprints }
import ./spans { Span }

pub data Census {
  words: Size = 0,
  texts: Size = 0,
  decades: Size = 0,
  by_writer: List<Size>,
  by_spelling: List<Size>,
}

pub fn Census.writers(self) -> Size { @by_writer.count(words => words > 0) }

pub spec fn is_first_by(texts: Corpus, copies: Reprints, position: Int, writer: Int) -> Bool {
  copies.origins.get(position) is some(origin) and texts.is_by(origin, writer)
}

// A passage belongs to whoever wrote it first, and not to whoever reprinted it.
pub fn first_writer(texts: Corpus, copies: Reprints, position: Size) -> Size {
  claim every writer: Int {
    is_first_by(texts, copies, position, writer) == (writer == result)
  }

  texts.writer_at(copies.origins[position])
}

// A word counts at its first printing in view, unless its first writer is set aside.
pub spec fn is_counted(texts: Corpus, copies: Reprints, aside: Aside, view: Span, at: Int) -> Bool {
  copies.is_first_in(at, view)
    and not any writer: Int { aside.has(writer) and is_first_by(texts, copies, at, writer) }
}

pub fn counts(texts: Corpus, copies: Reprints, aside: Aside, view: Span, at: Size) -> Bool {
  claim result == is_counted(texts, copies, aside, view, at)

  copies.counts(at, view) and not aside.has(first_writer(texts, copies, at))
}

pub fn Census.of(texts: Corpus, copies: Reprints, aside: Aside, view: Span) -> Census {
  claim result.texts == texts_up_to(texts, copies, aside, view, texts.documents.size)
  claim result.decades == decades_up_to(texts, copies, aside, view, texts.documents.size)
  claim result.words == words_up_to(texts, copies, aside, view, view.end)
  claim result.by_writer.size == texts.writers.size
  claim every writer, words in result.by_writer {
    words == words_by(texts, copies, aside, view, view.end, writer)
  }

  claim every spelling, words in result.by_spelling {
    words == words_spelled(texts, copies, aside, view, view.end, spelling)
  }

  var census = Census {
    by_writer: List.filled(texts.writers.size, 0),
    by_spelling: List.filled(texts.spellings.size, 0),
  }

  var decades = Set<Int>()
  documents = texts.division(:document).parts_in(view)
  prove every outside in 0..texts.documents.size {
    documents.has(outside) or not text_counts(texts, copies, aside, view, outside)
  }

  for document in documents.start..documents.end {
    invariant census.texts == texts_up_to(texts, copies, aside, view, document)
    invariant decades.size == decades_up_to(texts, copies, aside, view, document)
    invariant every decade: Int {
      decades.has(decade) == has_decade(texts, copies, aside, view, document, decade)
    }

    spec done = min(texts.division(:document).bounds[document], view.end)

    invariant census.words == words_up_to(texts, copies, aside, view, done)
    invariant every each, words in census.by_writer {
      words == words_by(texts, copies, aside, view, done, each)
    }

    invariant every each, words in census.by_spelling {
      words == words_spelled(texts, copies, aside, view, done, each)
    }

    span = texts.division(:document).span(document)
    own_writer = texts.writer_at(span.start)
    words_before = census.words
    for at in max(span.start, view.start)..min(span.end, view.end) {
      invariant census.words == words_up_to(texts, copies, aside, view, at)
        and census.words >= words_before
      invariant (census.words > words_before) == any seen in max(span.start, view.start)..at {
        is_counted(texts, copies, aside, view, seen)
      }

      invariant every each, words in census.by_writer {
        words == words_by(texts, copies, aside, view, at, each)
      }

      invariant every each, words in census.by_spelling {
        words == words_spelled(texts, copies, aside, view, at, each)
      }

      if not copies.counts(at, view) { continue }
      writer = if copies.is_reprint(at) { first_writer(texts, copies, at) } else { own_writer }
      prove every each: Int { is_first_by(texts, copies, at, each) == (each == writer) }
      if aside.has(writer) { continue }
      census.words += 1
      census.by_writer[writer] += 1
      census.by_spelling[texts.words[at]] += 1
    }

    prove (census.words > words_before) == text_counts(texts, copies, aside, view, document)
    if census.words > words_before {
      census.texts += 1
      decades.add(corpus.decade_of(texts.documents[document]))
    }
  }

  proof range_list_join(0, documents.end, texts.documents.size)
  census.decades = decades.size
  census
}

// How many of the view's words before `end` count.
spec fn words_up_to(texts: Corpus, copies: Reprints, aside: Aside, view: Span, end: Int) -> Int {
  range_list(view.start, end).count(at => is_counted(texts, copies, aside, view, at))
}

// Counts those of them that this writer published first.
pub spec fn words_by(
  texts: Corpus,
  copies: Reprints,
  aside: Aside,
  view: Span,
  end: Int,
  writer: Int,
) -> Int {
  range_list(view.start, end).count(
    at => is_counted(texts, copies, aside, view, at) and is_first_by(texts, copies, at, writer)
  )
}

spec fn words_spelled(
  texts: Corpus,
  copies: Reprints,
  aside: Aside,
  view: Span,
  end: Int,
  spelling: Int,
) -> Int {
  range_list(view.start, end)
    .count(at => is_counted(texts, copies, aside, view, at) and texts.has_word(at, spelling))
}

// A text counts if any of its words does.
spec fn text_counts(
  texts: Corpus,
  copies: Reprints,
  aside: Aside,
  view: Span,
  document: Int,
) -> Bool {
  any at in view.start..view.end {
    texts.is_in(at, document) and is_counted(texts, copies, aside, view, at)
  }
}

spec fn texts_up_to(texts: Corpus, copies: Reprints, aside: Aside, view: Span, end: Int) -> Int {
  range_list(0, end).count(document => text_counts(texts, copies, aside, view, document))
}

spec fn decade_at(texts: Corpus, document: Int) -> Int {
  (texts.documents.get(document)?.date.year else 0) / 10 * 10
}

// Says that one of the texts before number `end` counts, and is from this decade.
spec fn has_decade(
  texts: Corpus,
  copies: Reprints,
  aside: Aside,
  view: Span,
  end: Int,
  decade: Int,
) -> Bool {
  any document in 0..end {
    text_counts(texts, copies, aside, view, document) and decade_at(texts, document) == decade
  }
}

// Counts each of those decades once, at the first of its texts that counts.
spec fn decades_up_to(texts: Corpus, copies: Reprints, aside: Aside, view: Span, end: Int) -> Int {
  range_list(0, end).count(
    document => text_counts(texts, copies, aside, view, document)
      and not has_decade(texts, copies, aside, view, document, decade_at(texts, document))
  )
}
