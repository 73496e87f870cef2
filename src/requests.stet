// Decides which follow-up requests would fetch the rest of a version.
import ./plans { Plan }
import ./spans { Offset, Span }
import ./versions { Version }

pub type Range = bytes(Span) | onward(Offset)
pub type RangeLimit = Int where it >= 1

// `rest` is conditional on the tag, so a server whose file has changed sends all of the new one.
pub type Request = whole | rest(tag: Text, encoding: Text, ranges: List<Range>)

pub spec fn asks_for(ranges: [Range], at: Int) -> Bool {
  any range in ranges {
    match range {
      :bytes(span) => span.has(at)
      :onward(start) => at >= start
    }
  }
}

// One of the requests has a range with this offset.
spec fn is_requested(follow_ups: [Request], at: Int) -> Bool {
  any request in follow_ups { request is :rest(_, _, ranges) and asks_for(ranges, at) }
}

// The bytes to ask for are those that are missing. While no length is stated, that's every offset
// that wasn't received, and the last one that was.
spec fn is_wanted(version: Version, at: Int) -> Bool {
  is_missing = at >= 0 and not plans.received(version.responses, at)
  if version.states_no_length() {
    is_missing or plans.is_last_received(version.responses, at)
  } else {
    is_missing and any length: Offset { version.has_length(length) and at < length }
  }
}

// A version without a strong tag has to be fetched whole. For any other, each request is tied to
// its tag and encoding, and together they ask for just the bytes that are wanted.
pub spec fn would_finish(follow_ups: [Request], version: Version) -> Bool {
  match version.first().tag {
    :strong(tag) => (every request in follow_ups {
      request is :rest(sent, encoding, _) and sent == tag and encoding == version.encoding()
    }) and every at: Int { is_requested(follow_ups, at) == is_wanted(version, at) }
    else => follow_ups.size == 1 and follow_ups[0] is :whole
  }
}

pub fn for_plan(plan: Plan, max_ranges: RangeLimit) -> List<Request> {
  proved require plan.version.length() is not :disputed(_, _)
  claim would_finish(result, plan.version)

  // Only the last has room to spare, so no fewer requests would do.
  claim every i, request in result {
    if request is :rest(_, _, ranges) {
      1 <= ranges.size <= max_ranges and (ranges.size == max_ranges or i == result.size - 1)
    }
  }

  :strong(tag) = plan.version.first().tag else return [:whole]
  batch(wanted(plan), max_ranges).map(ranges => Request.rest(tag, plan.version.encoding(), ranges))
}

fn wanted(plan: Plan) -> List<Range> {
  claim if plan.version.states_no_length() {
    every at: Int { asks_for(result, at) == is_wanted(plan.version, at) }
  }

  // If the length is known, they ask for just the missing bytes.
  claim every length: Offset {
    if plan.version.has_length(length) {
      every at: Int {
        asks_for(result, at)
          == (0 <= at < length and not plans.received(plan.version.responses, at))
      }
    }
  }

  var ranges = plan.gaps().map(gap => Range.bytes(gap))

  // The last byte that's held is asked for again. If it's the last of the file, a range after it
  // would get an error, where this one gets a response that states the length.
  if plan.version.length() is :unknown { ranges.push(:onward(max(plan.held_end() - 1, 0))) }
  ranges
}

fn batch(ranges: [Range], max_ranges: RangeLimit) -> List<List<Range>> {
  claim result.flat_map(some_ranges => some_ranges) == ranges
  claim every some_ranges in result { 1 <= some_ranges.size <= max_ranges }

  // Only the last has room to spare, so no fewer would do.
  claim every i in 0..result.size - 1 { result[i].size == max_ranges }

  var batches = List<List<Range>>(), done = 0
  while done < ranges.size {
    end = done + min(max_ranges, ranges.size - done)
    batches.push(copy ranges[done..end])
    done = end
  }

  batches
}
