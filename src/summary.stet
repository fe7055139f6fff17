// All that the panel says about one word in one view.
import ./census { Census }
import ./corpus { Corpus }
import ./neighbors { Neighbor }
import ./reprints { Reprints }
import ./search { Search, SpellingCount }
import ./spans { Span }
import ./spread { Spread }

pub data Summary {
  totals: Census,
  spellings: List<SpellingCount>,
  exact: Spread,
  loose: Spread,
  both: Spread,
  neighbors: List<Neighbor>,
}

// `with_loose` says whether the neighbors of loose matches are wanted too.
pub fn Summary.of(
  texts: Corpus,
  copies: Reprints,
  found: Search,
  view: Span,
  with_loose: Bool,
) -> Summary {
  totals = Census.of(texts, copies, view)
  hits = found.hits_in(view)
  counted =
    hits.filter(hit => (with_loose or hit.kind is :exact) and copies.counts(hit.position, view))
  Summary {
    spellings: found.spellings_in(texts, view),
    exact: Spread.of(texts, copies, view, totals, hits.filter(hit => hit.kind is :exact)),
    loose: Spread.of(texts, copies, view, totals, hits.filter(hit => hit.kind is :loose)),
    both: Spread.of(texts, copies, view, totals, hits),
    neighbors: neighbors.ranked(texts, view, totals, found, counted),
    totals,
  }
}
