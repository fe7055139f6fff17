// Follows a reprint against its first printing, across the slips of a printer or a scan.
import ./spans { Span }

// A position in each of two printings, or a number of words in each.
pub data Pair { first: Int, later: Int }

pub fn Pair.moved(self, words: Int) -> Pair {
  Pair { first: @first + words, later: @later + words }
}

pub table Direction | step: Int {
  forward           | 1
  backward          | -1
}

// The words from `start` through `last` are a reprint with no slips, beside its first printing.
pub data Run { start: Pair, last: Pair }

pub fn Run.end(self, direction: Direction) -> Pair {
  if direction is :forward { @last } else { @start }
}

// The words that a slip may skip, best first: the fewest in all, and then in the later printing.
const skips = [
  Pair { first: 1, later: 0 },
  Pair { first: 0, later: 1 },
  Pair { first: 2, later: 0 },
  Pair { first: 1, later: 1 },
  Pair { first: 0, later: 2 },
  Pair { first: 2, later: 1 },
  Pair { first: 1, later: 2 },
  Pair { first: 2, later: 2 },
]

// Reads two texts side by side. They may be the same text. Words agree if their keys are equal.
pub data Reading { keys: [Size], first_text: Span, later_text: Span, direction: Direction }

fn Reading.agrees(self, at: Pair) -> Bool {
  @first_text.has(at.first) and @later_text.has(at.later) and @keys[at.first] == @keys[at.later]
}

fn Reading.past(self, at: Pair, words: Pair) -> Pair {
  step = @direction.step
  Pair { first: at.first + step * words.first, later: at.later + step * words.later }
}

pub fn Reading.ahead(self, at: Pair, words: Int) -> Pair { at.moved(@direction.step * words) }

fn Reading.three_agree(self, at: Pair) -> Bool {
  @agrees(at) and @agrees(@ahead(at, 1)) and @agrees(@ahead(at, 2))
}

// Returns the next words that agree after those at `done`, or none if the reprint ends there.
pub fn Reading.after(self, done: Pair) -> Pair? {
  claim if result is some(at) {
    @first_text.has(at.first) and @later_text.has(at.later) and @keys[at.first] == @keys[at.later]
  }

  next = @ahead(done, 1)
  if @agrees(next) { return next }
  @past(next, try skips.first_where(skip => @three_agree(@past(next, skip))))
}
