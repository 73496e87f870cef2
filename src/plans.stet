// Lays a version's pieces out along the file, to find each byte's source and what's missing.
import ./responses { Piece, Response }
import ./spans { Overlap, Segment, Span }
import ./versions { Length, Version }

// A piece, with the index of its response in the version.
pub data Source { response: Size, piece: Piece }

pub spec fn received(responses: [Response], at: Int) -> Bool {
  any response in responses { response.contents.has(at) }
}

pub spec fn is_last_received(responses: [Response], at: Int) -> Bool {
  received(responses, at) and every later: Int {
    if later > at { not received(responses, later) }
  }
}

// Each source is a piece of the response that it names, and no piece is left out.
spec fn lists_pieces(sources: [Source], responses: [Response]) -> Bool {
  (every source in sources {
    source.response < responses.size
      and responses[source.response].contents.pieces.has(source.piece)
  })
    and every index, response in responses {
      every piece in response.contents.pieces {
        any source in sources { source.response == index and source.piece == piece }
      }
    }
}

// `sources` are in the order of their starts, and segments and overlaps have indexes into them.
pub type Plan {
  pub readonly version: Version,
  pub readonly sources: List<Source>,
  pub readonly segments: List<Segment>,
  pub readonly overlaps: List<Overlap>,
}
  claim lists_pieces(@sources, @version.responses)
  claim every segment in @segments {
    segment.piece < @sources.size and segment.span.is_within(@sources[segment.piece].piece.span)
  }

  claim every overlap in @overlaps {
    overlap.earlier < overlap.later < @sources.size
      and overlap.span.is_within(@sources[overlap.earlier].piece.span)
      and overlap.span.is_within(@sources[overlap.later].piece.span)
  }

  claim spans.starts_in_order(@sources.map(source => source.piece.span))
  claim spans.compares_all(@sources.map(source => source.piece.span), @overlaps)
  claim spans.is_in_order(@segments)
  claim every at: Int {
    spans.supplies(@segments, at) == received(@version.responses, at)
  }

pub fn Plan.new(take version: Version) -> Plan {
  claim identical(result.version, old version)

  sources = sources_of(version.responses)
    .sorted_by(source => (source.piece.span.start, -source.piece.span.end))
  pieces = sources.map(source => source.piece.span)
  Plan { version, sources, segments: spans.cover(pieces), overlaps: spans.overlaps(pieces) }
}

fn sources_of(responses: [Response]) -> List<Source> {
  claim lists_pieces(result, responses)
  claim every at: Int {
    (any source in result { source.piece.span.has(at) }) == received(responses, at)
  }

  var sources = List<Source>()
  for index, response in responses {
    sources.append(response.contents.pieces.map(piece => Source { response: index, piece }))
  }

  sources
}

// Returns the plan in which this response supplies only the offsets that no other one holds.
pub fn Plan.overruling(self, response: Size) -> Plan {
  claim result.version.overrules(@version, response)

  others = @sources.filter(source => source.response != response).map(source => source.piece.span)
  var version = copy @version
  version.limit(response, spans.gaps(spans.cover(others), @held_end()))
  Plan(version)
}

pub fn Plan.response_of(self, source: Size) -> read Response {
  @version.responses[@sources[source].response]
}

// The byte that the source with this index has for the download's offset `at`.
pub spec fn Plan.byte_at(self, saved: [List<u8>], index: Int, at: Int) -> u8? {
  source = try @sources.get(index)
  @version.responses[source.response].byte_at(try saved.get(source.response), source.piece, at)
}

// Returns the bytes `span` of the download, as the source with this index has them.
pub fn Plan.read(self, folder: Path, source: Size, span: Span) -> List<u8> {
  claim if succeeds { result.size == span.size() }
  claim every saved: List<List<u8>> {
    if succeeds and @version.is_saved_as(folder, saved) {
      every i, byte in result {
        @byte_at(saved, source, span.start + i) == byte
          and @version.offers(saved, span.start + i, byte)
      }
    }
  }

  @response_of(source).read(folder, @sources[source].piece, span)
}

pub fn Plan.held_size(self) -> Int { @segments.sum(segment => segment.span.size()) }

// The position after the last byte that's held.
pub fn Plan.held_end(self) -> spans.Offset {
  claim result == 0 or received(@version.responses, result - 1)
  claim every at: Int {
    if received(@version.responses, at) { at < result }
  }

  @segments.last()?.span.end else 0
}

// Returns the bytes that are known to be missing. Without a length, more may follow the last piece.
pub fn Plan.gaps(self) -> List<Span> {
  claim every length: spans.Offset {
    if @version.has_length(length) {
      every at: Int {
        spans.holds(result, at) == (0 <= at < length and not received(@version.responses, at))
      }
    }
  }

  claim if @version.states_no_length() {
    every at: Int {
      spans.holds(result, at) == (0 <= at < @held_end() and not received(@version.responses, at))
    }
  }

  spans.gaps(@segments, if @version.length() is :stated(length) { length } else { @held_end() })
}

pub spec fn Plan.is_full(self, length: Int) -> Bool {
  @version.has_length(length) and every at in 0..length { received(@version.responses, at) }
}

// True just if the version has one stated length, and every byte below it was received.
pub fn Plan.has_every_byte(self) -> Bool {
  claim result == any length: spans.Offset { @is_full(length) }

  :stated(stated) = @version.length() else return false
  missing = @gaps()
  prove if missing.first() is some(gap) { spans.holds(missing, gap.start) and not @is_full(stated) }
  missing.is_empty()
}

// A full plan's segments follow one another from 0 to the stated length.
pub proof fn leaves_no_gap(plan: Plan) {
  require any length: spans.Offset { plan.is_full(length) }
  claim every i, segment in plan.segments {
    segment.span.start == if i == 0 { 0 } else { plan.segments[i - 1].span.end }
  }

  claim plan.version.has_length(plan.segments.last()?.span.end else 0)

  prove every i, segment in plan.segments {
    reached = if i == 0 { 0 } else { plan.segments[i - 1].span.end }
    spans.supplies(plan.segments, segment.span.start)
      and (reached == segment.span.start or not spans.supplies(plan.segments, reached))
  }

  end = plan.segments.last()?.span.end else 0
  prove not spans.supplies(plan.segments, end)
  prove end == 0 or spans.supplies(plan.segments, end - 1)
}
