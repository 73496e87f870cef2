// Arithmetic on byte ranges: which piece supplies each byte, and which bytes nobody has.

pub type Offset = Int where it >= 0

// The bytes from `start` up to, but not including, `end`.
pub data Span { start: Offset, end: Offset } where start < end

pub fn Span.size(self) -> Int { @end - @start }

// As HTTP writes a range, with its last byte included.
pub fn Span.text(self) -> Text { "{@start}-{@end - 1}" }

pub fn Span.overlap(self, other: Span) -> Span? {
  claim every at: Int {
    (result is some(both) and both.has(at)) == (@has(at) and other.has(at))
  }

  start = max(@start, other.start)
  end = min(@end, other.end)
  if start < end { Span { start, end } } else { none }
}

pub spec fn Span.has(self, at: Int) -> Bool { @start <= at < @end }

pub spec fn Span.is_within(self, outer: Span) -> Bool {
  outer.start <= @start and @end <= outer.end
}

pub spec fn holds(spans: [Span], at: Int) -> Bool {
  any span in spans { span.has(at) }
}

// A stretch of the file, and the index of the piece that supplies it.
pub data Segment { span: Span, piece: Size }

pub spec fn supplies(segments: [Segment], at: Int) -> Bool {
  any segment in segments { segment.span.has(at) }
}

pub spec fn is_in_order(segments: [Segment]) -> Bool {
  every j in 0..segments.size {
    every i in 0..j { segments[i].span.end <= segments[j].span.start }
  }
}

pub spec fn starts_in_order(pieces: [Span]) -> Bool {
  every j in 0..pieces.size {
    every i in 0..j { pieces[i].start <= pieces[j].start }
  }
}

pub spec fn are_apart(spans: [Span]) -> Bool {
  every j in 0..spans.size {
    every i in 0..j { spans[i].end <= spans[j].start }
  }
}

// Chooses one piece to supply each byte that any of them has.
pub fn cover(pieces: [Span]) -> List<Segment> {
  proved require starts_in_order(pieces)
  claim is_in_order(result)
  claim every segment in result {
    segment.piece < pieces.size
      and pieces[segment.piece].start <= segment.span.start
      and segment.span.end == pieces[segment.piece].end
  }

  claim every at: Int { supplies(result, at) == holds(pieces, at) }

  var segments = List<Segment>(), reached = 0
  for index, piece in pieces {
    // The segments so far supply just what the pieces so far hold.
    invariant every at: Int { supplies(segments, at) == holds(pieces[..index], at) }
    invariant reached == 0 or any i in 0..index { pieces[i].end == reached }

    if piece.end > reached {
      span = Span { start: max(piece.start, reached), end: piece.end }
      segments.push(Segment { span, piece: index })
      reached = piece.end
    }
  }

  segments
}

// Returns the bytes below `length` that no segment supplies, in as few spans as possible.
pub fn gaps(segments: [Segment], length: Offset) -> List<Span> {
  proved require is_in_order(segments)
  claim every at: Int {
    holds(result, at) == (0 <= at < length and not supplies(segments, at))
  }

  claim every i in 1..result.size { result[i - 1].end < result[i].start }
  claim are_apart(result)

  var missing = List<Span>(), reached = 0
  for segment in segments {
    end = min(segment.span.start, length)
    if reached < end { missing.push(Span { start: reached, end }) }
    reached = segment.span.end
  }

  if reached < length { missing.push(Span { start: reached, end: length }) }
  missing
}

// Returns the parts of this span that lie in `kept`.
pub fn Span.parts_in(self, kept: [Span]) -> List<Span> {
  proved require are_apart(kept)
  claim every part in result { part.is_within(self) }
  claim every at: Int { holds(result, at) == (@has(at) and holds(kept, at)) }

  first = kept.partition_point(span => span.end <= @start)
  end = kept.partition_point(span => span.start < @end)
  kept[first..end].filter_map(span => @overlap(span))
}

// Bytes to compare between two pieces, given by their indexes.
pub data Overlap { earlier: Size, later: Size, span: Span }

// Piece `later` is compared at this offset with an earlier piece that has it.
spec fn is_compared(pieces: [Span], checks: [Overlap], later: Int, at: Int) -> Bool {
  any check in checks {
    check.later == later
      and check.span.has(at)
      and check.earlier < later
      and check.earlier < pieces.size
      and pieces[check.earlier].has(at)
  }
}

pub spec fn compares_all(pieces: [Span], checks: [Overlap]) -> Bool {
  every later in 0..pieces.size {
    every at: Int {
      if pieces[later].has(at) and holds(pieces[..later], at) {
        is_compared(pieces, checks, later, at)
      }
    }
  }
}

// Pairs each piece with the earlier one that reaches furthest, which has all that it shares with
// any earlier piece. That finds every disagreement without comparing every pair.
pub fn overlaps(pieces: [Span]) -> List<Overlap> {
  proved require starts_in_order(pieces)
  claim compares_all(pieces, result)
  claim every check in result {
    check.earlier < check.later < pieces.size
      and check.span.is_within(pieces[check.earlier])
      and check.span.is_within(pieces[check.later])
  }

  var checks = List<Overlap>(), furthest = 0
  for later, piece in pieces {
    invariant furthest < later or furthest == 0

    // No earlier piece reaches further, so it has all that this one shares with any of them.
    invariant every i in 0..later { pieces[i].end <= pieces[furthest].end }

    if later > 0 and piece.overlap(pieces[furthest]) is some(span) {
      checks.push(Overlap { earlier: furthest, later, span })
    }

    if piece.end > pieces[furthest].end { furthest = later }
  }

  checks
}

// `bytes` is what each piece has at the offset `at`. If the comparisons there find no difference,
// then any two pieces that have that offset agree.
pub proof fn no_disagreement_is_missed(
  pieces: [Span],
  checks: [Overlap],
  bytes: [u8?],
  at: Int,
  i: Int,
  j: Int,
) {
  require compares_all(pieces, checks), bytes.size == pieces.size
  require every check in checks {
    if check.span.has(at) { bytes.get(check.earlier) == bytes.get(check.later) }
  }

  require 0 <= i <= j < pieces.size, pieces[i].has(at), pieces[j].has(at)
  claim bytes[i] == bytes[j]
  decreases j

  if i < j {
    prove every k in 0..j {
      if pieces[k].has(at) { bytes[k] == bytes[i] }
    } by {
      if pieces[k].has(at) {
        no_disagreement_is_missed(pieces, checks, bytes, at, min(i, k), max(i, k))
      }
    }
  }
}

// Splits the span, in order, into parts of at most `max_size` bytes.
pub fn Span.blocks(self, max_size: Int) -> List<Span> {
  require max_size > 0
  claim result.size > 0 and result[0].start == @start and result[result.size - 1].end == @end
  claim every i in 1..result.size { result[i].start == result[i - 1].end }
  claim every block in result { block.is_within(self) and block.size() <= max_size }

  var blocks = List<Span>(), start = @start
  while start < @end {
    end = start + min(max_size, @end - start)
    blocks.push(Span { start, end })
    start = end
  }

  blocks
}
