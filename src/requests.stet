// Decides which follow-up requests would fetch the rest of a version.
import ./plans { Plan }
import ./spans { Offset, Span }

pub type Range = bytes(Span) | onward(Offset)
pub type RangeLimit = Int where it >= 1

// `rest` is conditional on the tag, so a server whose file has changed sends all of the new one.
pub type Request = whole | rest(tag: Text, encoding: Text, ranges: List<Range>)

pub spec fn asks_for(ranges: [Range], at: Int) -> Bool {
  any range in ranges {
    match range {
      :bytes(span) => span.has(at)
      :onward(start) => at >= start
    }
  }
}

pub fn for_plan(plan: Plan, max_ranges: RangeLimit) -> List<Request> {
  first = plan.version.first()
  :strong(tag) = first.tag else return [:whole]
  batch(wanted(plan), max_ranges).map(ranges => Request.rest(tag, first.encoding, ranges))
}

fn wanted(plan: Plan) -> List<Range> {
  // If the length is known, they ask for just the missing bytes.
  claim every length: Offset {
    if plan.version.has_length(length) {
      every at: Int {
        asks_for(result, at)
          == (0 <= at < length and not plans.received(plan.version.responses, at))
      }
    }
  }

  var ranges = plan.gaps().map(gap => Range.bytes(gap))

  // The last byte that's held is asked for again. If it's the last of the file, a range after it
  // would get an error, where this one gets a response that states the length.
  if plan.version.length() is :unknown { ranges.push(:onward(max(plan.held_end() - 1, 0))) }
  ranges
}

fn batch(ranges: [Range], max_ranges: RangeLimit) -> List<List<Range>> {
  claim result.flat_map(some_ranges => some_ranges) == ranges
  claim every some_ranges in result { 1 <= some_ranges.size <= max_ranges }

  // Only the last has room to spare, so no fewer would do.
  claim every i in 0..result.size - 1 { result[i].size == max_ranges }

  var batches = List<List<Range>>(), done = 0
  while done < ranges.size {
    end = done + min(max_ranges, ranges.size - done)
    batches.push(copy ranges[done..end])
    done = end
  }

  batches
}

pub fn Range.text(self) -> Text {
  match self {
    :bytes(span) => span.text()
    :onward(start) => "{start}-"
  }
}

// Ranges count bytes of the encoded form, so the rest has to come in the same encoding.
pub fn Request.headers(self) -> List<Text> {
  match self {
    :whole => ["Accept-Encoding: identity"]
    :rest(tag, encoding, ranges) => [
      "Range: bytes={ranges.map(range => range.text()).join(",")}",
      "If-Range: {tag}",
      "Accept-Encoding: {encoding}",
    ]
  }
}
