test "the first reprint in view counts when the original is out of view" {
  reprints = Reprints.from_origins([0, 0, 0])
  expect not reprints.is_first_printing_in(1, Span { start: 0, end: 3 })
  expect reprints.is_first_printing_in(1, Span { start: 1, end: 3 })
  expect not reprints.is_first_printing_in(2, Span { start: 1, end: 3 })
}
