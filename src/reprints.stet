// Says which words are reprints, and of which. reprint_finder.stet works that out.
import ./spans { Span }

pub type Reprints {
  // For each position, where that word of that passage was first printed.
  pub readonly origins: List<Size>,
  // For each position, one past the closest earlier printing, or 0 if there's none.
  after_previous: List<Size>,
  // The positions that aren't a first printing, in order.
  reprinted: List<Size>,
}
  claim @after_previous.size == @origins.size
  claim every at in 0..@origins.size {
    is_after_latest(@origins, @origins[at], at, @after_previous[at])
  }

// Says that `after` is one past the last printing of `origin` before `at`, or 0 if there's none.
spec fn is_after_latest(origins: [Size], origin: Int, at: Int, after: Int) -> Bool {
  0 <= after <= at
    and (after == 0 or origins[after - 1] == origin)
    and every between in after..at { origins[between] != origin }
}

pub fn Reprints.from_origins(take origins: List<Size>) -> Reprints {
  claim result.origins == old origins

  var after_previous = List<Size>(), after_latest = List<Size>.filled(origins.size, 0)
  for at, origin in origins {
    invariant every each_origin in 0..after_latest.size {
      is_after_latest(origins, each_origin, at, after_latest[each_origin])
    }

    after_previous.push(after_latest[origin])
    after_latest[origin] = at + 1
  }

  var reprinted = List<Size>()
  for at, origin in origins {
    if origin != at { reprinted.push(at) }
  }

  Reprints { origins, after_previous, reprinted }
}

// Says that no other printing of this word comes before it in the view.
pub spec fn Reprints.is_first_in(self, position: Int, view: Span) -> Bool {
  view.start <= position < min(view.end, @origins.size)
    and every earlier in view.start..position { @origins[earlier] != @origins[position] }
}

// A reprint is the first printing in a view that has none of the earlier ones.
pub fn Reprints.is_first_printing_in(self, position: Size, view: Span) -> Bool {
  require view.has(position), position < @origins.size
  claim result == @is_first_in(position, view)

  @after_previous[position] <= view.start
}

pub fn Reprints.is_reprint(self, position: Size) -> Bool { @origins[position] != position }

pub fn Reprints.reprinted_in(self, span: Span) -> Size {
  @reprinted.partition_point(at => at < span.end)
    - @reprinted.partition_point(at => at < span.start)
}
