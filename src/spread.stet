// Measures how widely a word is used within the view.
import ./census { Census }
import ./corpus { Corpus, Level }
import ./scope { Scope }
import ./search { Hit }

pub type Verdict = absent | too_rare | lone_writer | favorite_of(Size) | patchy | widespread

pub data Spread {
  found: Size,
  // This and the rest count each reprinted passage once, unless its writer is set aside.
  counted: Size,
  texts: Size,
  writers: Size,
  decades: Size,
  evenness_percent: Int?,
  verdict: Verdict,
}

// How often one writer uses the word, and how many words they have in all.
data Share { uses: Size, words: Size }

spec fn total_uses(shares: [Share]) -> Int { shares.sum(share => share.uses) }

spec fn total_words(shares: [Share]) -> Int { shares.sum(share => share.words) }

spec fn writers_in_view(shares: [Share]) -> Int { shares.count(share => share.words > 0) }

// Adds up how far each writer's part of the uses is from their part of the words. It's multiplied
// by `uses * words`, to be a whole number.
spec fn scaled_gap(shares: [Share], uses: Int, words: Int) -> Int {
  shares.sum(share => (share.uses * words - share.words * uses).abs())
}

proof fn gap_is_what_overlap_leaves(shares: [Share], uses: Int, words: Int) {
  spec overlap = shares.sum(share => min(share.uses * words, share.words * uses))
  claim scaled_gap(shares, uses, words) + 2 * overlap
    == total_uses(shares) * words + total_words(shares) * uses

  if shares.size > 0 {
    gap_is_what_overlap_leaves(shares[..shares.size - 1], uses, words)
  }
}

// This is 1 minus Gries's DP: the part of the word's uses that fall where they would if all writers
// used it at one rate. It's none if there's nothing to compare.
fn evenness_percent(shares: [Share]) -> Int? {
  claim (result is none) == (total_uses(shares) == 0 or writers_in_view(shares) < 2)

  // DP is gap / (2 * scale), and the result is within half a percent of 1 minus that.
  spec scale = total_uses(shares) * total_words(shares)
  spec gap = scaled_gap(shares, total_uses(shares), total_words(shares))
  claim if result is some(percent) { (2 * scale * (100 - percent) - 100 * gap).abs() <= scale }

  all_uses = shares.sum(share => share.uses)
  all_words = shares.sum(share => share.words)
  if all_uses == 0 or shares.count(share => share.words > 0) < 2 { return none }

  overlap = shares.sum(share => min(share.uses * all_words, share.words * all_uses))
  proof gap_is_what_overlap_leaves(shares, all_uses, all_words)
  overlap.mul_div(100, all_uses * all_words, :half_even) else panic("it's at most 100")
}

const min_uses_to_judge = 5
const min_writers_if_widespread = 3
const min_percent_if_even = 50

// A favorite is used at this many times the other writers' rate, or more.
const favorite_rate_factor = 3

// This writer has over half of the uses, and at least 3 times the rate that the others would have
// with one more use between them.
spec fn is_favorite(shares: [Share], own: Share) -> Bool {
  other_uses = total_uses(shares) - own.uses
  other_words = total_words(shares) - own.words
  own.uses > other_uses and own.uses * other_words >= 3 * (other_uses + 1) * own.words
}

fn verdict(shares: [Share]) -> Verdict {
  spec uses = total_uses(shares)
  spec is_judged = uses >= 5 and writers_in_view(shares) >= 2
  claim (result is :absent) == (uses == 0)
  claim (result is :too_rare) == (0 < uses < 5)
  claim (result is :lone_writer) == (uses >= 5 and not is_judged)
  claim every writer: Size {
    (result == :favorite_of(writer))
      == (is_judged and writer < shares.size and is_favorite(shares, shares[writer]))
  }

  claim (result is :widespread)
    == (is_judged
      and result is not :favorite_of(_)
      and shares.count(share => share.uses > 0) >= 3
      and ((evenness_percent(shares) is some(percent) and percent >= 50)
        or every share in shares { 3 * share.uses <= uses }))

  all_uses = shares.sum(share => share.uses)
  if all_uses == 0 { return :absent }
  if all_uses < min_uses_to_judge { return :too_rare }
  evenness = evenness_percent(shares) else return :lone_writer

  top_writer = shares.find_max_by(share => share.uses) else panic("someone uses the word")
  top = shares[top_writer]
  other_uses = all_uses - top.uses
  other_words = shares.sum(share => share.words) - top.words

  // The others are allowed one more use, since they may have written too little to need the word.
  is_far_ahead = top.uses * other_words >= favorite_rate_factor * (other_uses + 1) * top.words
  if top.uses > other_uses and is_far_ahead { return :favorite_of(top_writer) }

  // A rare word can't reach most writers, so it's also enough that none has over a third of it.
  is_shared = evenness >= min_percent_if_even or top.uses * 3 <= all_uses
  has_enough_writers = shares.count(share => share.uses > 0) >= min_writers_if_widespread
  if is_shared and has_enough_writers { :widespread } else { :patchy }
}

// The hits are in order, so only the first in each part is looked up.
fn count_parts(texts: Corpus, level: Level, hits: [Hit]) -> Size {
  var count: Size = 0, end: Size = 0
  for hit in hits {
    if hit.position >= end {
      end = texts.division(level).span_at(hit.position).end
      count += 1
    }
  }

  count
}

fn writer_shares(scope: Scope, totals: Census, counted: [Hit]) -> List<Share> {
  claim result.size == totals.by_writer.size
  claim every writer, share in result {
    share.words == totals.by_writer[writer]
      and share.uses == counted.count(hit => scope.is_first_by(hit.position, writer))
  }

  var shares = totals.by_writer.map(words => Share { uses: 0, words })
  for hit in counted { shares[scope.first_writer(hit.position)].uses += 1 }

  shares
}

// `hits` are in order, and they and `totals` are those of the scope's view.
pub fn Spread.of(scope: Scope, totals: Census, hits: [Hit]) -> Spread {
  spec firsts = hits.filter(hit => scope.is_counted(hit.position))
  claim result.found == hits.size and result.counted == firsts.size
  claim result.writers == writer_shares(scope, totals, firsts).count(share => share.uses > 0)
  claim result.evenness_percent == evenness_percent(writer_shares(scope, totals, firsts))
  claim result.verdict == verdict(writer_shares(scope, totals, firsts))

  counted = hits.filter(hit => scope.counts_toward_spread(hit.position))
  shares = writer_shares(scope, totals, counted)
  Spread {
    found: hits.size,
    counted: counted.size,
    texts: count_parts(scope.texts, :document, counted),
    writers: shares.count(share => share.uses > 0),
    decades: count_parts(scope.texts, :decade, counted),
    evenness_percent: evenness_percent(shares),
    verdict: verdict(shares),
  }
}
