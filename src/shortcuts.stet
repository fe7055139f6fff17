// Saves reading the same words over and over as reprints are followed in one direction. Without it,
// a book would be read again for each of its slips, and a chant for each of its lines.
import ./slips { Direction, Pair }
import ./spans { Division }

pub type Shortcuts {
  // For each position, the first printing that's known so far.
  origins: List<Size>,
  // The step from a word to the next is *routine* if the same step from its first printing leads to
  // a printing of the same word. So two printings of a word stay joined for as long as both take
  // routine steps. This counts them from each position, up to the text's edge or a run's end.
  routine_steps: List<Size>,
  // For each position, where the run that ends there ends in its first printing, or else itself.
  first_ends: List<Size>,
}

// `ends` has the end of each unbroken run, in this direction.
pub fn Shortcuts.new(
  take origins: List<Size>,
  documents: Division,
  ends: [Pair],
  direction: Direction,
) -> Shortcuts {
  var first_ends: List<Size> = List.filled_by(origins.size, at => at)
  var is_first_end = List.filled(origins.size, false)
  for end in ends {
    first_ends[end.later] = end.first
    is_first_end[end.first] = true
  }

  var routine_steps = List<Size>.filled(origins.size, 0)
  step = direction.step
  for document in 0..documents.count() {
    text = documents.span(document)
    edge = if direction is :forward { text.end - 1 } else { text.start }
    for distance in 1..text.size() {
      at = edge - step * distance
      if not is_first_end[at] and origins.get(origins[at] + step) == origins[at + step] {
        routine_steps[at] = routine_steps[at + step] + 1
      }
    }
  }

  Shortcuts { origins, routine_steps, first_ends }
}

pub fn Shortcuts.is_end(self, at: Pair) -> Bool { @first_ends[at.later] == at.first }

pub fn Shortcuts.are_joined(self, at: Pair) -> Bool { @origins[at.first] == @origins[at.later] }

// For two words that are joined, returns how many of the next ones can be passed over.
pub fn Shortcuts.joined_after(self, at: Pair) -> Size {
  min(@routine_steps[at.first], @routine_steps[at.later])
}
