// Who uses the word in the view, and how often. It counts as the panel does, but a writer's own
// figures and lines are the same whoever is set aside.
import ./aside { Aside }
import ./census { Census }
import ./corpus { Corpus }
import ./reprints { Reprints }
import ./search { Hit, Search, Tally }
import ./spans { Span }
import ./variants { Match }

pub data Row { writer: Size, words: Size, uses: Tally }

pub fn Row.followed(self, with_loose: Bool) -> Int {
  if with_loose { @uses.total() } else { @uses.exact }
}

// Returns the uses per million words.
pub fn Row.rate(self, with_loose: Bool) -> Int {
  // It's the nearest whole number, and a half goes up.
  spec uses = @uses.exact + if with_loose { @uses.loose } else { 0 }
  claim (2 * result - 1) * @words <= 2 * uses * 1_000_000 < (2 * result + 1) * @words

  @followed(with_loose).mul_div(1_000_000, @words, :half_up) else panic("a row has words")
}

// Has a row for every writer in the collection, by number.
fn all_rows(texts: Corpus, copies: Reprints, found: Search, view: Span) -> List<Row> {
  words = Census.of(texts, copies, Aside.nobody(), view).by_writer
  var rows =
    List.filled_by(words.size, writer => Row { writer, words: words[writer], uses: Tally {} })
  for hit in found.hits_in(view) {
    if copies.counts(hit.position, view) {
      rows[census.first_writer(texts, copies, hit.position)].uses.add(hit.kind, 1)
    }
  }

  rows
}

// Lists the writers who have words in the view. `with_loose` only affects their order.
pub fn ranked(
  texts: Corpus,
  copies: Reprints,
  found: Search,
  view: Span,
  with_loose: Bool,
) -> List<Row> {
  first_texts = texts.first_texts()
  all_rows(texts, copies, found, view)
    .filter(row => row.words > 0)
    .sorted_by(row => (-row.followed(with_loose), -row.words, first_texts[row.writer]))
}

// Returns the uses that this writer's row counts, or with none, those of all who aren't set aside.
pub fn uses(
  texts: Corpus,
  copies: Reprints,
  aside: Aside,
  found: Search,
  view: Span,
  with_loose: Bool,
  writer: Size?,
) -> List<Hit> {
  found.hits_in(view).filter(
    hit => (with_loose or hit.kind is :exact)
      and if writer is some(wanted) {
        copies.counts(hit.position, view)
          and census.first_writer(texts, copies, hit.position) == wanted
      } else {
        census.counts(texts, copies, aside, view, hit.position)
      }
  )
}
