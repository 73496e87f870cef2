fn span(start: Offset, end: Offset) -> Span { Span { start, end } }

test "a piece supplies only what earlier pieces lack" {
  expect cover([span(0, 5), span(1, 3), span(3, 8), span(10, 12)]) == [
    Segment { span: span(0, 5), piece: 0 },
    Segment { span: span(5, 8), piece: 2 },
    Segment { span: span(10, 12), piece: 3 },
  ]
}

test "gaps are found at the start, in the middle and at the end" {
  segments = cover([span(2, 4), span(4, 6), span(7, 9)])
  expect gaps(segments, 10).map(gap => gap.text()) == ["0-1", "6-6", "9-9"]
  expect gaps([], 0).is_empty()
}

test "each piece is compared with the earlier one that reaches furthest" {
  expect overlaps([span(0, 5), span(1, 3), span(2, 8), span(4, 6), span(8, 9)]) == [
    Overlap { earlier: 0, later: 1, span: span(1, 3) },
    Overlap { earlier: 0, later: 2, span: span(2, 5) },
    Overlap { earlier: 2, later: 3, span: span(4, 6) },
  ]
}

type Small = Int where 0 <= it <= 12

test "the gaps are the bytes that are left after marking each piece" (
  ranges: List<(Small, Small)>,
  length: Small,
) {
  pieces = ranges.map(((start, extra)) => span(start, start + extra + 1))
  missing = gaps(cover(pieces.sorted_by(piece => piece.start)), length)
  for at in 0..30 {
    is_held = pieces.any(piece => piece.start <= at < piece.end)
    expect missing.any(gap => gap.start <= at < gap.end) == (at < length and not is_held)
  }
}
