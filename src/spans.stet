// Ranges of positions, which count either bytes in a text or words along the whole collection.

// `end` isn't included.
pub data Span { start: Size, end: Size } where start <= end

pub fn Span.size(self) -> Size { @end - @start }

pub fn Span.has(self, position: Int) -> Bool { @start <= position < @end }

pub fn Span.overlaps(self, other: Span) -> Bool { @start < other.end and other.start < @end }

// Cuts the positions from 0 into parts that lie end to end, such as documents.
pub type Division { pub readonly bounds: List<Size> }
  claim @bounds.size > 0 and @bounds[0] == 0
  // No part is empty, and no two overlap.
  claim every later in 0..@bounds.size {
    every earlier in 0..later { @bounds[earlier] < @bounds[later] }
  }

pub fn Division.new() -> Division { Division { bounds: [0] } }

pub fn Division.count(self) -> Size { @bounds.size - 1 }

pub fn Division.end(self) -> Size { @bounds[@count()] }

// Adds a part that runs from the last one to `end`.
pub fn Division.cut_at(edit self, end: Size) {
  require end > @end()

  @bounds.push(end)
}

pub fn Division.span(self, part: Size) -> Span {
  Span { start: @bounds[part], end: @bounds[part + 1] }
}

pub spec fn Division.holds(self, part: Int, position: Int) -> Bool {
  0 <= part < @bounds.size - 1 and @bounds[part] <= position < @bounds[part + 1]
}

pub fn Division.part_at(self, position: Size) -> Size {
  require position < @end()
  claim result < @count() and @span(result).has(position)

  @bounds.partition_point(bound => bound <= position) - 1
}

pub fn Division.span_at(self, position: Size) -> Span { @span(@part_at(position)) }

// Returns the numbers of the parts that these positions are in.
pub fn Division.parts_in(self, positions: Span) -> Span {
  Span { start: @part_at(positions.start), end: @part_at(positions.end - 1) + 1 }
}
