// All that the panel says about one word in one view.
import ./census { Census }
import ./kinds { Kinds }
import ./neighbors { Neighbor }
import ./scope { Scope }
import ./search { Hit, Search, SpellingCount }
import ./spans { Span }
import ./spread { Spread }
import ./variants { Match }

pub data Summary {
  totals: Census,
  spellings: List<SpellingCount>,
  exact: Spread,
  loose: Spread,
  both: Spread,
  neighbors: List<Neighbor>,
}

spec fn of_kind(found: Search, view: Span, kind: Match) -> [Hit] {
  found.hits.filter(hit => view.has(hit.position)).filter(hit => hit.kind == kind)
}

pub spec fn counted_uses(scope: Scope, hits: [Hit], kind: Match) -> Int {
  hits.count(hit => hit.kind == kind and scope.is_counted(hit.position))
}

proof fn kinds_add_up(hits: [Hit], counts: fn(Hit) -> Bool) {
  claim hits.filter(hit => hit.kind is :exact).filter(counts).size
      + hits.filter(hit => hit.kind is :loose).filter(counts).size
    == hits.filter(counts).size
}

// `kinds` only affects the neighbors.
pub fn Summary.of(scope: Scope, found: Search, kinds: Kinds) -> Summary {
  spec exact = of_kind(found, scope.view, :exact)
  spec loose = of_kind(found, scope.view, :loose)
  claim result.totals == Census.of(scope)
  claim result.spellings == found.spellings_in(scope.texts, scope.view)

  // Each column is worked out from the view's matches of its own kind alone.
  claim result.exact == Spread.of(scope, result.totals, exact)
  claim result.loose == Spread.of(scope, result.totals, loose)
  claim result.both == Spread.of(scope, result.totals, found.hits_in(scope.view))

  // A match that doesn't count adds no neighbors, and nor does one of a kind that's left out.
  spec taken_in = found.hits_in(scope.view)
    .filter(hit => not kinds.leaves_out(hit.kind) and scope.is_counted(hit.position))
  claim result.neighbors
    == neighbors.ranked(scope.texts, scope.view, result.totals, found, taken_in)

  claim result.exact.counted == counted_uses(scope, found.hits_in(scope.view), :exact)
  claim result.loose.counted == counted_uses(scope, found.hits_in(scope.view), :loose)

  // No match is counted in two columns, or left out of them.
  claim result.exact.found + result.loose.found == result.both.found
  claim result.exact.counted + result.loose.counted == result.both.counted

  totals = Census.of(scope)
  hits = found.hits_in(scope.view)
  proof kinds_add_up(hits, hit => scope.is_counted(hit.position))
  counted =
    hits.filter(hit => kinds.takes_in(hit.kind) and scope.counts_toward_spread(hit.position))
  prove counted == taken_in
  Summary {
    spellings: found.spellings_in(scope.texts, scope.view),
    exact: Spread.of(scope, totals, hits.filter(hit => hit.kind is :exact)),
    loose: Spread.of(scope, totals, hits.filter(hit => hit.kind is :loose)),
    both: Spread.of(scope, totals, hits),
    neighbors: neighbors.ranked(scope.texts, scope.view, totals, found, counted),
    totals,
  }
}
