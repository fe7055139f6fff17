// Who uses the word in the view, and how often. It counts as the panel does, but a writer's own
// figures and lines are the same whoever is set aside.
import ./aside { Aside }
import ./census { Census }
import ./corpus { Corpus }
import ./reprints { Reprints }
import ./search { Hit, Search, Tally }
import ./spans { Span }
import ./summary { Summary }
import ./variants { Match }

pub data Row { writer: Size, words: Size, uses: Tally }

pub fn Row.followed(self, with_loose: Bool) -> Int {
  if with_loose { @uses.total() } else { @uses.exact }
}

// Returns the uses per million words.
pub fn Row.rate(self, with_loose: Bool) -> Int {
  // It's the nearest whole number, and a half goes up.
  spec uses = @uses.exact + if with_loose { @uses.loose } else { 0 }
  claim (2 * result - 1) * @words <= 2 * uses * 1_000_000 < (2 * result + 1) * @words

  @followed(with_loose).mul_div(1_000_000, @words, :half_up) else panic("a row has words")
}

spec fn words_by(texts: Corpus, copies: Reprints, view: Span, writer: Int) -> Int {
  census.words_by(texts, copies, Aside.nobody(), view, view.end, writer)
}

// Says that this is a word's first printing in view, and that this writer published it first.
spec fn is_credited(texts: Corpus, copies: Reprints, view: Span, at: Int, writer: Int) -> Bool {
  copies.is_first_in(at, view) and census.is_first_by(texts, copies, at, writer)
}

spec fn uses_by(
  texts: Corpus,
  copies: Reprints,
  view: Span,
  hits: [Hit],
  kind: Match,
  writer: Int,
) -> Int {
  hits.count(hit => hit.kind == kind and is_credited(texts, copies, view, hit.position, writer))
}

spec fn Row.uses_of(self, kind: Match) -> Int {
  if kind is :exact { @uses.exact } else { @uses.loose }
}

// Adds up the uses of the writers who aren't set aside.
spec fn total_uses(rows: [Row], aside: Aside, kind: Match) -> Int {
  rows.sum(row => if aside.has(row.writer) { 0 } else { row.uses_of(kind) })
}

proof fn a_use_is_a_word(texts: Corpus, copies: Reprints, view: Span, at: Int, writer: Int) {
  require is_credited(texts, copies, view, at, writer)
  claim words_by(texts, copies, view, writer) > 0

  prove range_list(view.start, view.end)[at - view.start] == at
}

// Has a row for every writer in the collection, by number.
fn all_rows(texts: Corpus, copies: Reprints, found: Search, view: Span) -> List<Row> {
  claim result.size == texts.writers.size
  claim every writer, row in result {
    row.writer == writer
      and row.words == words_by(texts, copies, view, writer)
      and row.uses.exact == uses_by(texts, copies, view, found.hits_in(view), :exact, writer)
      and row.uses.loose == uses_by(texts, copies, view, found.hits_in(view), :loose, writer)
  }

  claim every row in result { row.words > 0 or row.uses == Tally {} }
  claim every aside: Aside {
    every kind: Match {
      total_uses(result, aside, kind)
        == summary.counted_uses(texts, copies, aside, view, found.hits_in(view), kind)
    }
  }

  words = Census.of(texts, copies, Aside.nobody(), view).by_writer
  var rows =
    List.filled_by(words.size, writer => Row { writer, words: words[writer], uses: Tally {} })
  hits = found.hits_in(view)
  for at, hit in hits {
    invariant every aside: Aside {
      every kind: Match {
        total_uses(rows, aside, kind)
          == summary.counted_uses(texts, copies, aside, view, hits[..at], kind)
      }
    }

    if copies.counts(hit.position, view) {
      writer = census.first_writer(texts, copies, hit.position)
      proof a_use_is_a_word(texts, copies, view, hit.position, writer)
      rows[writer].uses.add(hit.kind, 1)
    }
  }

  rows
}

// Lists the writers who have words in the view. `with_loose` only affects their order.
pub fn ranked(
  texts: Corpus,
  copies: Reprints,
  found: Search,
  view: Span,
  with_loose: Bool,
) -> List<Row> {
  // Each writer with words in view has a row, with their own figures.
  spec hits = found.hits_in(view)
  claim every writer in 0..texts.writers.size {
    (words_by(texts, copies, view, writer) > 0) == any row in result { row.writer == writer }
  }

  claim every row in result {
    row.words == words_by(texts, copies, view, row.writer)
      and row.uses.exact == uses_by(texts, copies, view, hits, :exact, row.writer)
      and row.uses.loose == uses_by(texts, copies, view, hits, :loose, row.writer)
  }

  // Whoever is set aside, no use that counts is left out of the others' rows, or is in two.
  claim every aside: Aside {
    every kind: Match {
      total_uses(result, aside, kind)
        == summary.counted_uses(texts, copies, aside, view, hits, kind)
    }
  }

  first_texts = texts.first_texts()
  all_rows(texts, copies, found, view)
    .filter(row => row.words > 0)
    .sorted_by(row => (-row.followed(with_loose), -row.words, first_texts[row.writer]))
}

pub proof fn rows_add_up_to_the_panel(
  texts: Corpus,
  copies: Reprints,
  aside: Aside,
  found: Search,
  view: Span,
  with_loose: Bool,
) {
  claim if ranked(texts, copies, found, view, with_loose) returns rows {
    if Summary.of(texts, copies, aside, found, view, with_loose) returns panel {
      total_uses(rows, aside, :exact) == panel.exact.counted
        and total_uses(rows, aside, :loose) == panel.loose.counted
    }
  }
}

fn counts_for(texts: Corpus, copies: Reprints, view: Span, at: Size, writer: Size) -> Bool {
  claim result == is_credited(texts, copies, view, at, writer)

  copies.counts(at, view) and census.first_writer(texts, copies, at) == writer
}

// Returns the uses that this writer's row counts, or with none, those of all who aren't set aside.
pub fn uses(
  texts: Corpus,
  copies: Reprints,
  aside: Aside,
  found: Search,
  view: Span,
  with_loose: Bool,
  writer: Size?,
) -> List<Hit> {
  spec followed = found.hits_in(view).filter(hit => with_loose or hit.kind is :exact)
  claim if writer is some(wanted) {
    result == followed.filter(hit => is_credited(texts, copies, view, hit.position, wanted))
  } else {
    result == followed.filter(hit => census.is_counted(texts, copies, aside, view, hit.position))
  }

  hits = found.hits_in(view).filter(hit => with_loose or hit.kind is :exact)
  if writer is some(wanted) {
    hits.filter(hit => counts_for(texts, copies, view, hit.position, wanted))
  } else {
    hits.filter(hit => census.counts(texts, copies, aside, view, hit.position))
  }
}
