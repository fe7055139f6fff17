// The words that usually stand near a word, within the view.
import ./census { Census }
import ./corpus { Corpus }
import ./search { Hit, Search, Tally }
import ./spans { Division, Span }
import ./variants { Match }

// How many words on each side count as near.
const reach = 3

fn surroundings(documents: Division, view: Span, position: Size) -> Span {
  require view.has(position), position < documents.end()

  claim every near: Size {
    result.has(near)
      == ((near - position).abs() <= 3 and view.has(near) and documents.span_at(position).has(near))
  }

  // No document begins or ends among a word's neighbors.
  claim every bound in documents.bounds { not result.start < bound < result.end }

  document = documents.span_at(position)
  Span {
    start: max(position - reach, max(document.start, view.start)),
    end: min(position + reach + 1, min(document.end, view.end)),
  }
}

spec fn is_near(texts: Corpus, hits: [Hit], position: Int) -> Bool {
  any hit in hits {
    (position - hit.position).abs() <= 3 and texts.are_in_one_text(position, hit.position)
  }
}

// Counts the places from `start` to `end` where this spelling stands near one of the hits.
spec fn times_near(texts: Corpus, hits: [Hit], word: Int, start: Int, end: Int) -> Int {
  range_list(start, end).count(at => texts.has_word(at, word) and is_near(texts, hits, at))
}

// Counts each spelling near these hits. A word between two hits is counted once.
fn count_near(texts: Corpus, view: Span, hits: [Hit]) -> Map<Size, Int> {
  proved require search.are_in_order(hits)
  claim every _, count in result { count > 0 }
  claim every word: Size {
    (result.get(word) else 0) == times_near(texts, hits, word, view.start, view.end)
  }

  // For a word as common as te, counting in a list is much quicker than in the Map. Neighbors that
  // tie keep the order of `seen`.
  var counts = List<Size>.filled(texts.spellings.size, 0), seen = List<Size>()
  var counted_to = view.start
  for done, hit in hits {
    invariant every word: Size { seen.has(word) == ((counts.get(word) else 0) > 0) }
    invariant view.start <= counted_to <= view.end
    invariant done == 0
      or (hits[done - 1].position < counted_to <= hits[done - 1].position + 4
        and texts.are_in_one_text(counted_to - 1, hits[done - 1].position))
    invariant done > 0 or counted_to == view.start
    invariant every later in counted_to..view.end { not is_near(texts, hits[..done], later) }
    invariant every word: Size {
      (counts.get(word) else 0) == times_near(texts, hits, word, view.start, counted_to)
    }

    near = surroundings(texts.division(:document), view, hit.position)
    prove every at in view.start..view.end {
      near.has(at) == ((at - hit.position).abs() <= 3 and texts.are_in_one_text(at, hit.position))
    }

    prove near.has(hit.position) and counted_to <= near.end <= view.end
    proof none_near(texts, hits, view.start, counted_to, max(near.start, counted_to))
    for at in max(near.start, counted_to)..near.end {
      invariant every word: Size {
        (counts.get(word) else 0) == times_near(texts, hits, word, view.start, at)
      }

      word = texts.words[at]
      if counts[word] == 0 { seen.push(word) }
      counts[word] += 1
    }

    counted_to = near.end
  }

  Map.of(seen, word => (word, Int(counts[word])))
}

// A stretch that's near no hit adds nothing to the counts.
proof fn none_near(texts: Corpus, hits: [Hit], start: Int, from: Int, to: Int) {
  require start <= from <= to, every at in from..to { not is_near(texts, hits, at) }
  claim every word: Size {
    times_near(texts, hits, word, start, to) == times_near(texts, hits, word, start, from)
  }
}

spec fn is_other_word(found: Search, word: Int) -> Bool {
  0 <= word < found.matches.size and found.matches[word] is none
}

pub data Neighbor {
  // The word, and its number among the collection's spellings.
  word: Text,
  spelling: Size,
  // How often it stands by an exact match, and by a loose one.
  near: Tally,
  // A place that's by both counts once here.
  places: Int,
}

// A neighbor's exact count comes from exact matches alone, and its loose count from loose ones.
spec fn times_near_kind(texts: Corpus, view: Span, hits: [Hit], kind: Match, word: Int) -> Int {
  times_near(texts, hits.filter(hit => hit.kind == kind), word, view.start, view.end)
}

// Says that this isn't a match itself, and that its figures are right. No word is a neighbor if it
// stands only in another text, or out of view.
spec fn Neighbor.is_right(self, texts: Corpus, view: Span, found: Search, hits: [Hit]) -> Bool {
  texts.spellings.get(@spelling)?.text == @word
    and is_other_word(found, @spelling)
    and @near.exact == times_near_kind(texts, view, hits, :exact, @spelling)
    and @near.loose == times_near_kind(texts, view, hits, :loose, @spelling)
    and @places == times_near(texts, hits, @spelling, view.start, view.end)
    and (@near.exact > 0 or @near.loose > 0)
}

spec fn is_neighbor(texts: Corpus, view: Span, found: Search, hits: [Hit], word: Int) -> Bool {
  times = times_near_kind(texts, view, hits, :exact, word)
    + times_near_kind(texts, view, hits, :loose, word)
  times > 0 and is_other_word(found, word)
}

// Lists the neighbors of exact matches in the order they're seen, and then the rest in the same
// way.
fn gathered(texts: Corpus, view: Span, found: Search, hits: [Hit]) -> List<Neighbor> {
  proved require search.are_in_order(hits)
  claim every neighbor in result { neighbor.is_right(texts, view, found, hits) }
  claim every word: Size {
    if is_neighbor(texts, view, found, hits, word) {
      any neighbor in result { neighbor.spelling == word }
    }
  }

  exact = count_near(texts, view, hits.filter(hit => hit.kind is :exact))
  loose = count_near(texts, view, hits.filter(hit => hit.kind is :loose))
  places = count_near(texts, view, hits)
  seen = exact.keys() + loose.keys().filter(word => not exact.has(word))
  others = seen.filter(word => found.matches[word] is none)
  prove every word: Size {
    if is_neighbor(texts, view, found, hits, word) { exact.has(word) or loose.has(word) }
  }

  prove every word: Size {
    if exact.has(word) or loose.has(word) { seen.has(word) }
  }

  prove every word: Size {
    if is_neighbor(texts, view, found, hits, word) { others.has(word) }
  }

  others.map(word => Neighbor {
    word: texts.spellings[word].text,
    spelling: word,
    near: Tally { exact: exact.get(word) else 0, loose: loose.get(word) else 0 },
    places: places[word],
  })
}

// This is the log-likelihood ratio, made negative for words that avoid each other. It's near 0 for
// a particle such as "te", which is no commoner beside the word than anywhere else.
fn attraction(together: Int, all_near: Int, in_view: Size, all_in_view: Size) -> F64 {
  // A spelling that only a reprint has isn't in the census, but it's there at least once.
  expected = F64(all_near) * F64(max(in_view, 1)) / F64(all_in_view)
  observed = F64(together)
  surprise = observed * (observed / expected).ln() - (observed - expected)
  if observed < expected { -surprise } else { surprise }
}

// Says that a word that's seen at one place never comes before one that's seen at more.
spec fn lone_ones_are_last(listed: [Neighbor]) -> Bool {
  every later in 0..listed.size {
    every earlier in 0..later { listed[earlier].places != 1 or listed[later].places == 1 }
  }
}

// Words that were seen at just one place come last, since that may be chance.
fn sort_best_first(edit listed: List<Neighbor>, totals: Census) {
  claim is_permutation(listed, old listed) and lone_ones_are_last(listed)

  all_near = listed.sum(each => each.places)
  listed.sort_by(
    each => -attraction(each.places, all_near, totals.by_spelling[each.spelling], totals.words)
  )

  // This keeps that order within each group. It's a sort of its own so that the proof needs no
  // floats.
  listed.sort_by(each => Int(each.places == 1))
}

// Ranks the neighbors of `counted`, which are hits in the view, in order.
pub fn ranked(
  texts: Corpus,
  view: Span,
  totals: Census,
  found: Search,
  counted: [Hit],
) -> List<Neighbor> {
  proved require search.are_in_order(counted)
  claim every neighbor in result { neighbor.is_right(texts, view, found, counted) }
  claim lone_ones_are_last(result)

  // No neighbor is left out.
  claim every word: Size {
    if is_neighbor(texts, view, found, counted, word) {
      any neighbor in result { neighbor.spelling == word }
    }
  }

  var listed = gathered(texts, view, found, counted)
  sort_best_first(edit listed, totals)
  listed
}
