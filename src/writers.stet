// Who uses the word in the view, and how often. It counts as the panel does, but a writer's own
// figures and lines are the same whoever is set aside.
import ./aside { Aside }
import ./census { Census }
import ./kinds { Kinds }
import ./scope { Scope }
import ./search { Hit, Search, Tally }
import ./summary { Summary }
import ./variants { Match }

pub data Row { writer: Size, words: Size, uses: Tally }

pub fn Row.uses_taken_in(self, kinds: Kinds) -> Int {
  if kinds.takes_in(:loose) { @uses.total() } else { @uses.exact }
}

// Returns the uses per million words.
pub fn Row.rate(self, kinds: Kinds) -> Int {
  // It's the nearest whole number, and a half goes up.
  spec uses = @uses.exact + if kinds.leaves_out(:loose) { 0 } else { @uses.loose }
  claim (2 * result - 1) * @words <= 2 * uses * 1_000_000 < (2 * result + 1) * @words

  @uses_taken_in(kinds).mul_div(1_000_000, @words, :half_up) else panic("a row has words")
}

spec fn words_by(scope: Scope, writer: Int) -> Int {
  census.words_by(Scope { ..scope, aside: Aside.nobody() }, scope.view.end, writer)
}

spec fn uses_by(scope: Scope, hits: [Hit], kind: Match, writer: Int) -> Int {
  hits.count(hit => hit.kind == kind and scope.is_credited(hit.position, writer))
}

spec fn Row.uses_of(self, kind: Match) -> Int {
  if kind is :exact { @uses.exact } else { @uses.loose }
}

// Adds up the uses of the writers who aren't set aside.
spec fn total_uses(rows: [Row], aside: Aside, kind: Match) -> Int {
  rows.sum(row => if aside.has(row.writer) { 0 } else { row.uses_of(kind) })
}

proof fn a_use_is_a_word(scope: Scope, at: Int, writer: Int) {
  require scope.is_credited(at, writer)
  claim words_by(scope, writer) > 0

  prove range_list(scope.view.start, scope.view.end)[at - scope.view.start] == at
}

// Has a row for every writer in the collection, by number.
fn all_rows(scope: Scope, found: Search) -> List<Row> {
  claim result.size == scope.texts.writers.size
  claim every writer, row in result {
    row.writer == writer
      and row.words == words_by(scope, writer)
      and row.uses.exact == uses_by(scope, found.hits_in(scope.view), :exact, writer)
      and row.uses.loose == uses_by(scope, found.hits_in(scope.view), :loose, writer)
  }

  claim every row in result { row.words > 0 or row.uses == Tally {} }
  claim every aside: Aside {
    every kind: Match {
      total_uses(result, aside, kind)
        == summary.counted_uses(Scope { ..scope, aside }, found.hits_in(scope.view), kind)
    }
  }

  words = Census.of(scope.with_everyone()).by_writer
  var rows =
    List.filled_by(words.size, writer => Row { writer, words: words[writer], uses: Tally {} })
  hits = found.hits_in(scope.view)
  for at, hit in hits {
    invariant every aside: Aside {
      every kind: Match {
        total_uses(rows, aside, kind)
          == summary.counted_uses(Scope { ..scope, aside }, hits[..at], kind)
      }
    }

    if scope.copies.is_first_printing_in(hit.position, scope.view) {
      writer = scope.first_writer(hit.position)
      proof a_use_is_a_word(scope, hit.position, writer)
      rows[writer].uses.add(hit.kind, 1)
    }
  }

  rows
}

// Lists the writers who have words in the view. `kinds` only affects their order.
pub fn ranked(scope: Scope, found: Search, kinds: Kinds) -> List<Row> {
  // Each writer with words in view has a row, with their own figures.
  spec hits = found.hits_in(scope.view)
  claim every writer in 0..scope.texts.writers.size {
    (words_by(scope, writer) > 0) == any row in result { row.writer == writer }
  }

  claim every row in result {
    row.words == words_by(scope, row.writer)
      and row.uses.exact == uses_by(scope, hits, :exact, row.writer)
      and row.uses.loose == uses_by(scope, hits, :loose, row.writer)
  }

  // Whoever is set aside, no use that counts is left out of the others' rows, or is in two.
  claim every aside: Aside {
    every kind: Match {
      total_uses(result, aside, kind) == summary.counted_uses(Scope { ..scope, aside }, hits, kind)
    }
  }

  first_texts = scope.texts.first_texts()
  all_rows(scope, found)
    .filter(row => row.words > 0)
    .sorted_by(row => (-row.uses_taken_in(kinds), -row.words, first_texts[row.writer]))
}

pub proof fn rows_add_up_to_the_panel(scope: Scope, found: Search, kinds: Kinds) {
  claim if ranked(scope, found, kinds) returns rows {
    if Summary.of(scope, found, kinds) returns panel {
      total_uses(rows, scope.aside, :exact) == panel.exact.counted
        and total_uses(rows, scope.aside, :loose) == panel.loose.counted
    }
  }
}

// Returns the uses that this writer's row counts, or with none, those of all who aren't set aside.
pub fn uses(scope: Scope, found: Search, kinds: Kinds, writer: Size?) -> List<Hit> {
  spec taken_in = found.hits_in(scope.view).filter(hit => not kinds.leaves_out(hit.kind))
  claim if writer is some(wanted) {
    result == taken_in.filter(hit => scope.is_credited(hit.position, wanted))
  } else {
    result == taken_in.filter(hit => scope.is_counted(hit.position))
  }

  hits = found.hits_in(scope.view).filter(hit => kinds.takes_in(hit.kind))
  if writer is some(wanted) {
    everyone = scope.with_everyone()
    hits.filter(hit => everyone.credits_to(hit.position, wanted))
  } else {
    hits.filter(hit => scope.counts_toward_spread(hit.position))
  }
}
