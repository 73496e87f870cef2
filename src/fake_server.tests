// Plays the server, for the tests that answer the printed requests.
import ./samples { partial, v1, whole }

// A response, and a name to save it under.
pub data Answer { name: Text, saved: Text }

// A range that's open-ended has no `last`.
pub data AskedRange { first: Int, last: Int? }

pub fn ranges_in(printed: Str) -> List<AskedRange> {
  var ranges = List<AskedRange>()
  for line in printed.lines() {
    listed = line.strip_prefix("Range: bytes=") else continue
    for range in listed.split(',') {
      (start, end) = range.cut('-')
      first = start.to_int() else panic("a range has a start")
      ranges.push(AskedRange { first, last: end?.to_int() })
    }
  }

  ranges
}

// The line of a request that ties it to the version with this ETag header.
pub fn if_range(etag: Str) -> Text { etag.replace("ETag", "If-Range").trim() }

// What a server that has `file` under the header `etag` sends. That's a response for each range
// that begins in the file, or the whole file if no range of that version is asked for.
pub fn answers_to(printed: Str, file: Str, etag: Str = v1) -> List<Answer> {
  ranges = ranges_in(printed)
  if ranges.is_empty() or not printed.contains(if_range(etag)) {
    return [Answer { name: "whole", saved: whole(etag, file) }]
  }

  ranges.filter(range => range.first < file.size).map(range => {
    end = if range.last is some(last) and last < file.size { last + 1 } else { file.size }
    saved = partial(etag, range.first, file[range.first..end], "{file.size}")
    Answer { name: "reply-{range.first}", saved }
  })
}
