// The words that usually stand near a word, within the view.
import ./census { Census }
import ./corpus { Corpus }
import ./search { Hit, Search, Tally }
import ./spans { Division, Span }
import ./variants { Match }

// How many words on each side count as near.
const reach = 3

fn surroundings(documents: Division, view: Span, position: Size) -> Span {
  require view.has(position), position < documents.end()

  claim every near: Size {
    result.has(near)
      == ((near - position).abs() <= 3 and view.has(near) and documents.span_at(position).has(near))
  }

  // No document begins or ends among a word's neighbors.
  claim every bound in documents.bounds { not result.start < bound < result.end }

  document = documents.span_at(position)
  Span {
    start: max(position - reach, max(document.start, view.start)),
    end: min(position + reach + 1, min(document.end, view.end)),
  }
}

// Counts each spelling near these hits. A word between two hits is counted once.
fn count_near(texts: Corpus, view: Span, hits: [Hit]) -> Map<Size, Int> {
  var counts = Map<Size, Int>(), counted_to: Size = 0
  for hit in hits {
    near = surroundings(texts.division(:document), view, hit.position)
    for at in max(near.start, counted_to)..near.end { counts.increment(texts.words[at]) }
    counted_to = near.end
  }

  counts
}

// `near` says how often it stands by an exact match, and by a loose one.
pub data Neighbor { word: Text, near: Tally }

// This is the log-likelihood ratio, made negative for words that avoid each other. It's near 0 for
// a particle such as "te", which is no commoner beside the word than anywhere else.
fn attraction(together: Int, all_near: Int, in_view: Size, all_in_view: Size) -> F64 {
  // A spelling that only a reprint has isn't in the census, but it's there at least once.
  expected = F64(all_near) * F64(max(in_view, 1)) / F64(all_in_view)
  observed = F64(together)
  surprise = observed * (observed / expected).ln() - (observed - expected)
  if observed < expected { -surprise } else { surprise }
}

// Ranks the neighbors of `counted`, which are hits in the view, in order. Words that were seen just
// once come last, since that may be chance.
pub fn ranked(
  texts: Corpus,
  view: Span,
  totals: Census,
  found: Search,
  counted: [Hit],
) -> List<Neighbor> {
  var tallies = Map<Size, Tally>()
  for kind in Match.all {
    for word, count in count_near(texts, view, counted.filter(hit => hit.kind == kind)) {
      if found.matches[word] is none { tallies.get_or_insert(word, Tally {}).add(kind, count) }
    }
  }

  var entries = tallies.entry_list()
  all_near = entries.sum(entry => entry.value.total())
  entries.sort_by(entry => {
    together = entry.value.total()
    (together == 1, -attraction(together, all_near, totals.by_spelling[entry.key], totals.words))
  })

  entries.map(entry => Neighbor { word: texts.spellings[entry.key].text, near: entry.value })
}
