// How much text is in view, with each reprinted passage counted once. A word's spread and its
// neighbors are measured against this.
import ./corpus { Corpus }
import ./reprints { Reprints }
import ./spans { Span }

pub data Census {
  words: Size = 0,
  texts: Size = 0,
  decades: Size = 0,
  by_writer: List<Size>,
  by_spelling: List<Size>,
}

pub fn Census.writers(self) -> Size { @by_writer.count(words => words > 0) }

// A passage belongs to whoever wrote it first, and not to whoever reprinted it.
pub fn first_writer(texts: Corpus, copies: Reprints, position: Size) -> Size {
  texts.writer_at(copies.origins[position])
}

pub fn Census.of(texts: Corpus, copies: Reprints, view: Span) -> Census {
  var census = Census {
    by_writer: List.filled(texts.writers.size, 0),
    by_spelling: List.filled(texts.spellings.size, 0),
  }

  var decades = Set<Int>()
  documents = texts.division(:document).parts_in(view)
  for document in documents.start..documents.end {
    span = texts.division(:document).span(document)
    own_writer = texts.writer_at(span.start)
    words_before = census.words
    for at in max(span.start, view.start)..min(span.end, view.end) {
      if not copies.counts(at, view) { continue }
      writer = if copies.is_reprint(at) { first_writer(texts, copies, at) } else { own_writer }
      census.words += 1
      census.by_writer[writer] += 1
      census.by_spelling[texts.words[at]] += 1
    }

    if census.words > words_before {
      census.texts += 1
      decades.add(corpus.decade_of(texts.documents[document]))
    }
  }

  census.decades = decades.size
  census
}
