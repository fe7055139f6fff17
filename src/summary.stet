// All that the panel says about one word in one view.
import ./aside { Aside }
import ./census { Census }
import ./corpus { Corpus }
import ./neighbors { Neighbor }
import ./reprints { Reprints }
import ./search { Hit, Search, SpellingCount }
import ./spans { Span }
import ./spread { Spread }
import ./variants { Match }

pub data Summary {
  totals: Census,
  spellings: List<SpellingCount>,
  exact: Spread,
  loose: Spread,
  both: Spread,
  neighbors: List<Neighbor>,
}

spec fn of_kind(found: Search, view: Span, kind: Match) -> [Hit] {
  found.hits.filter(hit => view.has(hit.position)).filter(hit => hit.kind == kind)
}

pub spec fn counted_uses(
  texts: Corpus,
  copies: Reprints,
  aside: Aside,
  view: Span,
  hits: [Hit],
  kind: Match,
) -> Int {
  hits.count(
    hit => hit.kind == kind and census.is_counted(texts, copies, aside, view, hit.position)
  )
}

proof fn kinds_add_up(hits: [Hit], counts: fn(Hit) -> Bool) {
  claim hits.filter(hit => hit.kind is :exact).filter(counts).size
      + hits.filter(hit => hit.kind is :loose).filter(counts).size
    == hits.filter(counts).size
}

// `with_loose` says whether the neighbors of loose matches are wanted too.
pub fn Summary.of(
  texts: Corpus,
  copies: Reprints,
  aside: Aside,
  found: Search,
  view: Span,
  with_loose: Bool,
) -> Summary {
  spec exact = of_kind(found, view, :exact)
  spec loose = of_kind(found, view, :loose)
  claim result.totals == Census.of(texts, copies, aside, view)
  claim result.spellings == found.spellings_in(texts, view)

  // Each column is worked out from the view's matches of its own kind alone.
  claim result.exact == Spread.of(texts, copies, aside, view, result.totals, exact)
  claim result.loose == Spread.of(texts, copies, aside, view, result.totals, loose)
  claim result.both == Spread.of(texts, copies, aside, view, result.totals, found.hits_in(view))

  // A match that doesn't count adds no neighbors, and nor does a loose one unless they're wanted.
  spec followed = found.hits_in(view).filter(
    hit => (with_loose or hit.kind is :exact)
      and census.is_counted(texts, copies, aside, view, hit.position)
  )
  claim result.neighbors == neighbors.ranked(texts, view, result.totals, found, followed)

  claim result.exact.counted
    == counted_uses(texts, copies, aside, view, found.hits_in(view), :exact)
  claim result.loose.counted
    == counted_uses(texts, copies, aside, view, found.hits_in(view), :loose)

  // No match is counted in two columns, or left out of them.
  claim result.exact.found + result.loose.found == result.both.found
  claim result.exact.counted + result.loose.counted == result.both.counted

  totals = Census.of(texts, copies, aside, view)
  hits = found.hits_in(view)
  proof kinds_add_up(hits, hit => census.is_counted(texts, copies, aside, view, hit.position))
  counted = hits.filter(
    hit => (with_loose or hit.kind is :exact)
      and census.counts(texts, copies, aside, view, hit.position)
  )
  prove counted == followed
  Summary {
    spellings: found.spellings_in(texts, view),
    exact: Spread.of(texts, copies, aside, view, totals, hits.filter(hit => hit.kind is :exact)),
    loose: Spread.of(texts, copies, aside, view, totals, hits.filter(hit => hit.kind is :loose)),
    both: Spread.of(texts, copies, aside, view, totals, hits),
    neighbors: neighbors.ranked(texts, view, totals, found, counted),
    totals,
  }
}
