// The words that usually stand near a word, within the view.
import ./census { Census }
import ./corpus { Corpus }
import ./search { Hit, Search, Tally }
import ./spans { Division, Span }
import ./variants { Match }

// How many words on each side count as near.
const reach = 3

fn surroundings(documents: Division, view: Span, position: Size) -> Span {
  require view.has(position), position < documents.end()

  claim every near: Size {
    result.has(near)
      == ((near - position).abs() <= 3 and view.has(near) and documents.span_at(position).has(near))
  }

  // No document begins or ends among a word's neighbors.
  claim every bound in documents.bounds { not result.start < bound < result.end }

  document = documents.span_at(position)
  Span {
    start: max(position - reach, max(document.start, view.start)),
    end: min(position + reach + 1, min(document.end, view.end)),
  }
}

spec fn is_near(texts: Corpus, hits: [Hit], position: Int) -> Bool {
  any hit in hits {
    (position - hit.position).abs() <= 3 and texts.are_in_one_text(position, hit.position)
  }
}

// Counts the places from `start` to `end` where this spelling stands near one of the hits.
spec fn times_near(texts: Corpus, hits: [Hit], word: Int, start: Int, end: Int) -> Int {
  range_list(start, end).count(at => texts.has_word(at, word) and is_near(texts, hits, at))
}

// Counts each spelling near these hits. A word between two hits is counted once.
fn count_near(texts: Corpus, view: Span, hits: [Hit]) -> Map<Size, Int> {
  proved require search.are_in_order(hits)
  claim every _, count in result { count > 0 }
  claim every word: Size {
    (result.get(word) else 0) == times_near(texts, hits, word, view.start, view.end)
  }

  // For a word as common as te, counting in a list is much quicker than in the Map. Neighbors that
  // tie keep the order of `seen`.
  var counts = List<Size>.filled(texts.spellings.size, 0), seen = List<Size>()
  var counted_to = view.start
  for done, hit in hits {
    invariant every word: Size { seen.has(word) == ((counts.get(word) else 0) > 0) }
    invariant view.start <= counted_to <= view.end
    invariant done == 0
      or (hits[done - 1].position < counted_to <= hits[done - 1].position + 4
        and texts.are_in_one_text(counted_to - 1, hits[done - 1].position))
    invariant done > 0 or counted_to == view.start
    invariant every later in counted_to..view.end { not is_near(texts, hits[..done], later) }
    invariant every word: Size {
      (counts.get(word) else 0) == times_near(texts, hits, word, view.start, counted_to)
    }

    near = surroundings(texts.division(:document), view, hit.position)
    prove every at in view.start..view.end {
      near.has(at) == ((at - hit.position).abs() <= 3 and texts.are_in_one_text(at, hit.position))
    }

    prove near.has(hit.position) and counted_to <= near.end <= view.end
    proof none_near(texts, hits, view.start, counted_to, max(near.start, counted_to))
    for at in max(near.start, counted_to)..near.end {
      invariant every word: Size {
        (counts.get(word) else 0) == times_near(texts, hits, word, view.start, at)
      }

      word = texts.words[at]
      if counts[word] == 0 { seen.push(word) }
      counts[word] += 1
    }

    counted_to = near.end
  }

  Map.of(seen, word => (word, Int(counts[word])))
}

// A stretch that's near no hit adds nothing to the counts.
proof fn none_near(texts: Corpus, hits: [Hit], start: Int, from: Int, to: Int) {
  require start <= from <= to, every at in from..to { not is_near(texts, hits, at) }
  claim every word: Size {
    times_near(texts, hits, word, start, to) == times_near(texts, hits, word, start, from)
  }
}

// Adds the neighbors of one kind of match to that kind's side of the tallies.
fn add_near(edit tallies: Map<Size, Tally>, kind: Match, counts: Map<Size, Int>, found: Search) {
  proved require every _, count in counts { count > 0 }
  proved require every _, tally in tallies { tally.exact > 0 or tally.loose > 0 }
  claim every _, tally in tallies { tally.exact > 0 or tally.loose > 0 }
  claim every word, _ in tallies { is_other_word(found, word) or (old tallies).has(word) }
  claim every word: Size {
    every side: Match {
      tallied(tallies, word, side)
        == tallied(old tallies, word, side)
          + if side == kind and is_other_word(found, word) { counts.get(word) else 0 } else { 0 }
    }
  }

  for word, count in counts {
    invariant every each: Size {
      every side: Match {
        tallied(tallies, each, side)
          == tallied(old tallies, each, side)
            + if side == kind and is_other_word(found, each) and not _rest.has(each) {
              counts.get(each) else 0
            } else {
              0
            }
      }
    }

    if found.matches[word] is none { tallies.get_or_insert(word, Tally {}).add(kind, count) }
  }
}

spec fn is_other_word(found: Search, word: Int) -> Bool {
  0 <= word < found.matches.size and found.matches[word] is none
}

spec fn tallied(tallies: Map<Size, Tally>, word: Size, kind: Match) -> Int {
  tally = tallies.get(word) else return 0
  if kind is :exact { tally.exact } else { tally.loose }
}

// `near` says how often it stands by an exact match, and by a loose one. A place that's by both
// counts once in `places`.
pub data Neighbor { word: Text, near: Tally, places: Int }

// This is the log-likelihood ratio, made negative for words that avoid each other. It's near 0 for
// a particle such as "te", which is no commoner beside the word than anywhere else.
fn attraction(together: Int, all_near: Int, in_view: Size, all_in_view: Size) -> F64 {
  // A spelling that only a reprint has isn't in the census, but it's there at least once.
  expected = F64(all_near) * F64(max(in_view, 1)) / F64(all_in_view)
  observed = F64(together)
  surprise = observed * (observed / expected).ln() - (observed - expected)
  if observed < expected { -surprise } else { surprise }
}

// Ranks the neighbors of `counted`, which are hits in the view, in order. Words that were seen at
// just one place come last, since that may be chance.
pub fn ranked(
  texts: Corpus,
  view: Span,
  totals: Census,
  found: Search,
  counted: [Hit],
) -> List<Neighbor> {
  proved require search.are_in_order(counted)

  // A neighbor's exact count comes from exact matches alone, and its loose count from loose ones.
  spec exact = counted.filter(hit => hit.kind is :exact)
  spec loose = counted.filter(hit => hit.kind is :loose)
  claim every neighbor in result {
    any word, spelling in texts.spellings {
      neighbor.word == spelling.text
        and is_other_word(found, word)
        and neighbor.near.exact == times_near(texts, exact, word, view.start, view.end)
        and neighbor.near.loose == times_near(texts, loose, word, view.start, view.end)
        and neighbor.places == times_near(texts, counted, word, view.start, view.end)
    }
  }

  // A word that's seen at one place never comes before one that's seen at more.
  claim every later in 0..result.size {
    every earlier in 0..later { result[earlier].places != 1 or result[later].places == 1 }
  }

  // So no word is listed that stands only in another text, or out of view.
  claim every neighbor in result { neighbor.near.exact > 0 or neighbor.near.loose > 0 }

  // No neighbor is left out.
  claim every word, spelling in texts.spellings {
    times = times_near(texts, exact, word, view.start, view.end)
      + times_near(texts, loose, word, view.start, view.end)
    if times > 0 and is_other_word(found, word) {
      any neighbor in result { neighbor.word == spelling.text }
    }
  }

  var tallies = Map<Size, Tally>()
  add_near(
    edit tallies,
    :exact,
    count_near(texts, view, counted.filter(hit => hit.kind is :exact)),
    found,
  )
  add_near(
    edit tallies,
    :loose,
    count_near(texts, view, counted.filter(hit => hit.kind is :loose)),
    found,
  )
  prove every word, tally in tallies {
    tally.exact == tallied(tallies, word, :exact) and tally.loose == tallied(tallies, word, :loose)
  }

  prove every word, tally in tallies {
    is_other_word(found, word)
      and tally.exact == times_near(texts, exact, word, view.start, view.end)
      and tally.loose == times_near(texts, loose, word, view.start, view.end)
  }

  prove every word: Size {
    tallies.has(word) or tallied(tallies, word, :exact) + tallied(tallies, word, :loose) == 0
  }

  places = count_near(texts, view, counted)
  var entries = tallies.entry_list()
  all_near = entries.sum(entry => places[entry.key])
  entries.sort_by(
    entry => -attraction(places[entry.key], all_near, totals.by_spelling[entry.key], totals.words)
  )

  // This keeps that order within each group. It's a sort of its own so that the proof needs no
  // floats.
  entries.sort_by(entry => Int(places.get(entry.key) == 1))

  prove every word, _ in tallies {
    any entry in entries { entry.key == word }
  }

  entries.map(entry => Neighbor {
    word: texts.spellings[entry.key].text,
    near: entry.value,
    places: places[entry.key],
  })
}
