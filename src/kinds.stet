// Which kinds of match are taken in by jumps, neighbors, lines, and the writers' rate and order.
// The v key changes that.
import ./variants { Match }

pub table Kinds   | label: Str {
  exact_only      | "exact only"
  exact_and_loose | "exact and loose"
}

pub fn Kinds.toggled(self) -> Kinds {
  if self is :exact_only { :exact_and_loose } else { :exact_only }
}

pub spec fn Kinds.leaves_out(self, kind: Match) -> Bool { self is :exact_only and kind is :loose }

pub fn Kinds.takes_in(self, kind: Match) -> Bool {
  claim result != @leaves_out(kind)

  self is :exact_and_loose or kind is :exact
}
