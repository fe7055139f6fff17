// Saves reading the same words over and over as reprints are followed in one direction. Without it,
// a book would be read again for each of its slips, and a chant for each of its lines.
import ./slips { Pair, ReadingOrder, UnbrokenRun }
import ./spans { Division }

pub type Shortcuts {
  // The *passage* at a position is just enough words to make a reprint, read from there in this
  // order. For each position, this has where that was first printed, or else itself.
  passages: List<Size>,
  // The step from a word to the next is *routine* if it leads to the passage that usually comes
  // next. So two printings of a passage agree for as long as both take routine steps, and then to
  // that passage's end. This counts those words from each position, up to the text's edge or a
  // run's end.
  routine_words: List<Size>,
  // For each position, where the run that ends there ends in its first printing, or else itself.
  first_ends: List<Size>,
}

// For each passage, the one that's a step on from most of its printings, by Boyer and Moore's vote.
// Any choice would find the same reprints, but going by the first printing can leave a long chant
// with no routine steps.
fn usual_next(passages: [Size], step: Int) -> List<Size> {
  var usual = List<Size>.filled(passages.size, 0), lead = List.filled(passages.size, 0)
  for at, passage in passages {
    next = passages.get(at + step) else continue
    if lead[passage] == 0 { usual[passage] = next }
    lead[passage] += if usual[passage] == next { 1 } else { -1 }
  }

  usual
}

// `length` is the number of words in a passage.
pub fn Shortcuts.new(
  runs: [UnbrokenRun],
  length: Int,
  documents: Division,
  order: ReadingOrder,
) -> Shortcuts {
  step = order.step
  var passages: List<Size> = List.filled_by(documents.end(), at => at)
  var first_ends: List<Size> = List.filled_by(passages.size, at => at)
  var is_first_end = List.filled(passages.size, false)
  for run in runs {
    end = run.end(order)
    first_ends[end.later] = end.first
    is_first_end[end.first] = true
    for distance in length - 1..=run.last.later - run.start.later {
      at = end.moved(-step * distance)
      passages[at.later] = at.first
    }
  }

  usual = usual_next(passages, step)
  var routine_words = List<Size>.filled(passages.size, 0)
  for document in 0..documents.count() {
    text = documents.span(document)
    edge = if order is :forward { text.end - 1 } else { text.start }
    for distance in 1..text.size() {
      at = edge - step * distance
      if is_first_end[at] { continue }
      onward = routine_words[at + step] + 1
      is_routine = usual[passages[at]] == passages[at + step]
      routine_words[at] = if is_routine { onward } else { min(onward, length - 1) }
    }
  }

  Shortcuts { passages, routine_words, first_ends }
}

// The first test only saves a slow read of memory.
pub fn Shortcuts.is_end(self, at: Pair) -> Bool {
  @routine_words[at.first] == 0 and @first_ends[at.later] == at.first
}

pub fn Shortcuts.is_same_passage(self, at: Pair) -> Bool {
  @passages[at.first] == @passages[at.later]
}

// For two printings of a passage, returns how many of the next words can be passed over. They
// agree, and the later ones are in runs already.
pub fn Shortcuts.settled_after(self, at: Pair) -> Size {
  min(@routine_words[at.first], @routine_words[at.later])
}
