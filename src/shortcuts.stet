// Saves reading the same words over and over as reprints are followed in one direction. Without it,
// a book would be read again for each of its slips, and a chant for each of its lines.
//
// The *passage* at a position is just enough words to make a reprint, read from there in that
// direction. `length` is always the number of words in one.
import ./slips { Pair, ReadingOrder, UnbrokenRun }
import ./spans { Division }

// Each table has an entry for every position.
pub type Shortcuts { passages: List<Size>, routine_words: List<Size>, first_ends: List<Size> }

pub fn Shortcuts.new(
  runs: [UnbrokenRun],
  length: Int,
  documents: Division,
  order: ReadingOrder,
) -> Shortcuts {
  passages = number_passages(runs, length, documents.end(), order)
  routine_words = count_routine_words(passages, runs, length, documents, order)
  Shortcuts { passages, routine_words, first_ends: pair_run_ends(runs, documents.end(), order) }
}

// For each position, returns where its passage was first printed.
fn number_passages(
  runs: [UnbrokenRun],
  length: Int,
  words: Size,
  order: ReadingOrder,
) -> List<Size> {
  var passages: List<Size> = List.filled_by(words, at => at)
  for run in runs {
    end = run.end(order)

    // A passage that starts any nearer to the run's end would reach beyond it.
    for distance in length - 1..=run.last.later - run.start.later {
      at = end.moved(-order.step * distance)
      passages[at.later] = at.first
    }
  }

  passages
}

// For each position where a run ends, returns where it ends in its first printing. Any other
// position has itself.
fn pair_run_ends(runs: [UnbrokenRun], words: Size, order: ReadingOrder) -> List<Size> {
  var first_ends: List<Size> = List.filled_by(words, at => at)
  for run in runs {
    end = run.end(order)
    first_ends[end.later] = end.first
  }

  first_ends
}

// For each passage, the one that's a step on from most of its printings, by Boyer and Moore's vote.
// Any choice would find the same reprints, but going by the first printing can leave a long chant
// with no routine steps.
fn usual_next(passages: [Size], step: Int) -> List<Size> {
  var usual = List<Size>.filled(passages.size, 0), lead = List.filled(passages.size, 0)
  for at, passage in passages {
    next = passages.get(at + step) else continue
    if lead[passage] == 0 { usual[passage] = next }
    lead[passage] += if usual[passage] == next { 1 } else { -1 }
  }

  usual
}

// The step from a word to the next is *routine* if it leads to the passage that usually comes next.
// So two printings of a passage still share a passage for as long as both take routine steps. For
// each position, this counts the next words that are known in that way. The count stops at the
// text's edge, and where a run ends in its first printing, so that no such end is passed over.
fn count_routine_words(
  passages: [Size],
  runs: [UnbrokenRun],
  length: Int,
  documents: Division,
  order: ReadingOrder,
) -> List<Size> {
  var is_first_end = List.filled(passages.size, false)
  for run in runs { is_first_end[run.end(order).first] = true }

  // At a step that isn't routine, two printings may go on to different passages. They still share
  // the one that they're at, so its other words agree, but nothing is known beyond those.
  rest_of_passage = length - 1

  step = order.step
  usual = usual_next(passages, step)
  var routine_words = List<Size>.filled(passages.size, 0)
  for document in 0..documents.count() {
    text = documents.span(document)
    edge = if order is :forward { text.end - 1 } else { text.start }
    for distance in 1..text.size() {
      at = edge - step * distance
      if is_first_end[at] { continue }
      onward = routine_words[at + step] + 1
      is_routine = usual[passages[at]] == passages[at + step]
      routine_words[at] = if is_routine { onward } else { min(onward, rest_of_passage) }
    }
  }

  routine_words
}

// The first test only saves a slow read of memory.
pub fn Shortcuts.is_end(self, at: Pair) -> Bool {
  @routine_words[at.first] == 0 and @first_ends[at.later] == at.first
}

pub fn Shortcuts.is_same_passage(self, at: Pair) -> Bool {
  @passages[at.first] == @passages[at.later]
}

// For two printings of a passage, returns how many of the next words can be passed over. They
// agree, and the later ones are in runs already.
pub fn Shortcuts.settled_after(self, at: Pair) -> Size {
  min(@routine_words[at.first], @routine_words[at.later])
}
