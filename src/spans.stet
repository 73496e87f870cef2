// Arithmetic on byte ranges: which piece supplies each byte, and which bytes nobody has.

pub type Offset = Int where it >= 0

// The bytes from `start` up to, but not including, `end`.
pub data Span { start: Offset, end: Offset } where start < end

pub fn Span.size(self) -> Int { @end - @start }

// As HTTP writes a range, with its last byte included.
pub fn Span.text(self) -> Text { "{@start}-{@end - 1}" }

pub fn Span.overlap(self, other: Span) -> Span? {
  claim every at: Int {
    (result is some(both) and both.has(at)) == (@has(at) and other.has(at))
  }

  start = max(@start, other.start)
  end = min(@end, other.end)
  if start < end { Span { start, end } } else { none }
}

pub spec fn Span.has(self, at: Int) -> Bool { @start <= at < @end }

pub spec fn holds(spans: [Span], at: Int) -> Bool {
  any span in spans { span.has(at) }
}

// A stretch of the file, and the index of the piece that supplies it.
pub data Segment { span: Span, piece: Size }

pub spec fn supplies(segments: [Segment], at: Int) -> Bool {
  any segment in segments { segment.span.has(at) }
}

pub spec fn is_in_order(segments: [Segment]) -> Bool {
  every j in 0..segments.size {
    every i in 0..j { segments[i].span.end <= segments[j].span.start }
  }
}

// Chooses one piece to supply each byte that any of them has.
pub fn cover(pieces: [Span]) -> List<Segment> {
  proved require every j in 0..pieces.size {
    every i in 0..j { pieces[i].start <= pieces[j].start }
  }

  claim is_in_order(result)
  claim every segment in result {
    segment.piece < pieces.size
      and pieces[segment.piece].start <= segment.span.start
      and segment.span.end == pieces[segment.piece].end
  }

  claim every at: Int { supplies(result, at) == holds(pieces, at) }

  var segments = List<Segment>(), reached = 0
  for index, piece in pieces {
    invariant every at: Int { supplies(segments, at) == holds(pieces[..index], at) }
    invariant reached == 0 or any i in 0..index { pieces[i].end == reached }
    invariant every i in 0..index { pieces[i].end <= reached }

    if piece.end > reached {
      span = Span { start: max(piece.start, reached), end: piece.end }
      segments.push(Segment { span, piece: index })
      reached = piece.end
    }
  }

  segments
}

// Returns the bytes below `length` that no segment supplies, in as few spans as possible.
pub fn gaps(segments: [Segment], length: Offset) -> List<Span> {
  proved require is_in_order(segments)
  claim every at: Int {
    holds(result, at) == (0 <= at < length and not supplies(segments, at))
  }

  claim every i in 1..result.size { result[i - 1].end < result[i].start }

  var missing = List<Span>(), reached = 0
  for segment in segments {
    end = min(segment.span.start, length)
    if reached < end { missing.push(Span { start: reached, end }) }
    reached = segment.span.end
  }

  if reached < length { missing.push(Span { start: reached, end: length }) }
  missing
}
