// Ranges of positions, which count either bytes in a text or words along the whole collection.

// `end` isn't included.
pub data Span { start: Size, end: Size } where start <= end
