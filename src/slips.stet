// Follows a reprint against its first printing, across the slips of a printer or a scan.
import ./spans { Span }

// A position in each of two printings.
pub data Pair { first: Int, later: Int }

pub fn Pair.moved(self, words: Int) -> Pair {
  Pair { first: @first + words, later: @later + words }
}

pub table ReadingOrder | step: Int {
  forward              | 1
  backward             | -1
}

// The words from `start` through `last` are a reprint with no slips, beside its first printing.
pub data UnbrokenRun { start: Pair, last: Pair }

pub fn UnbrokenRun.end(self, order: ReadingOrder) -> Pair {
  if order is :forward { @last } else { @start }
}

// How many words are passed over in each printing.
data Skip { in_first: Int, in_later: Int }

// What a slip may skip, best first: the fewest in all, and then in the later printing.
const skips = [
  Skip { in_first: 1, in_later: 0 },
  Skip { in_first: 0, in_later: 1 },
  Skip { in_first: 2, in_later: 0 },
  Skip { in_first: 1, in_later: 1 },
  Skip { in_first: 0, in_later: 2 },
  Skip { in_first: 2, in_later: 1 },
  Skip { in_first: 1, in_later: 2 },
  Skip { in_first: 2, in_later: 2 },
]

// Reads two texts side by side. They may be the same text. Words agree if their keys are equal.
pub data Reading { keys: [Size], first_text: Span, later_text: Span, order: ReadingOrder }

fn Reading.agrees(self, at: Pair) -> Bool {
  @first_text.has(at.first) and @later_text.has(at.later) and @keys[at.first] == @keys[at.later]
}

fn Reading.past(self, at: Pair, skip: Skip) -> Pair {
  step = @order.step
  Pair { first: at.first + step * skip.in_first, later: at.later + step * skip.in_later }
}

pub fn Reading.ahead(self, at: Pair, words: Int) -> Pair { at.moved(@order.step * words) }

fn Reading.three_agree(self, at: Pair) -> Bool {
  @agrees(at) and @agrees(@ahead(at, 1)) and @agrees(@ahead(at, 2))
}

// Returns the next words that agree after those at `done`, or none if the reprint ends there.
pub fn Reading.after(self, done: Pair) -> Pair? {
  claim if result is some(at) {
    @first_text.has(at.first) and @later_text.has(at.later) and @keys[at.first] == @keys[at.later]
  }

  next = @ahead(done, 1)
  if @agrees(next) { return next }
  @past(next, try skips.first_where(skip => @three_agree(@past(next, skip))))
}
