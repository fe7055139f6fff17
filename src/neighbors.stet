// The words that usually stand near a word, within the view.
import ./census { Census }
import ./corpus { Corpus }
import ./search { Hit, Search, Tally }
import ./spans { Division, Span }
import ./variants { Match }

// How many words on each side count as near.
const reach = 3

fn surroundings(documents: Division, view: Span, position: Size) -> Span {
  require view.has(position), position < documents.end()

  claim every near: Size {
    result.has(near)
      == ((near - position).abs() <= 3 and view.has(near) and documents.span_at(position).has(near))
  }

  // No document begins or ends among a word's neighbors.
  claim every bound in documents.bounds { not result.start < bound < result.end }

  document = documents.span_at(position)
  Span {
    start: max(position - reach, max(document.start, view.start)),
    end: min(position + reach + 1, min(document.end, view.end)),
  }
}

// Counts each spelling near these hits. A word between two hits is counted once.
fn count_near(texts: Corpus, view: Span, hits: [Hit]) -> Map<Size, Int> {
  var counts = Map<Size, Int>(), counted_to: Size = 0
  for hit in hits {
    near = surroundings(texts.division(:document), view, hit.position)
    for at in max(near.start, counted_to)..near.end { counts.increment(texts.words[at]) }
    counted_to = near.end
  }

  counts
}

// `near` says how often it stands by an exact match, and by a loose one.
pub data Neighbor { word: Text, near: Tally }

// Ranks the neighbors of `counted`, which are hits in the view, in order. It uses the Dice
// coefficient, so that particles such as "te", which are near everything, don't top every list.
// Words that were seen just once come last, since that may be chance.
pub fn ranked(
  texts: Corpus,
  view: Span,
  totals: Census,
  found: Search,
  counted: [Hit],
) -> List<Neighbor> {
  var tallies = Map<Size, Tally>()
  for kind in Match.all {
    for word, count in count_near(texts, view, counted.filter(hit => hit.kind == kind)) {
      if found.matches[word] is none { tallies.get_or_insert(word, Tally {}).add(kind, count) }
    }
  }

  var entries = tallies.entry_list()
  entries.sort_by(entry => {
    together = entry.value.total()
    dice = F64(2 * together) / F64(counted.size + totals.by_spelling[entry.key])
    (together == 1, -dice)
  })

  entries.map(entry => Neighbor { word: texts.spellings[entry.key].text, near: entry.value })
}
