// Notices a response that was appended to a cut-off one, as by `curl -i URL >> part`, and would
// pass for more of its body. A status line doesn't show that, since a file may contain one. But a
// file is older than the response that it came in, and hardly contains its own tag.
import time
import ./bodies { Body }
import ./response_fields
import ./response_heads { Head }

// How far into an appended head its tag or its date is sure to be found.
const head_reach = 1 << 16

// Allows for a server whose clock is ahead of the one that timed the saved file.
const clock_margin = 24h

// `saved` is the whole file, which was last written at `saved_at`. A body that `is_intact` is only
// judged by dates, since a file that was refused for its tags could then never be finished.
pub fn is_in_body(saved: Body, head: Head, saved_at: Moment, is_intact: Bool) -> Bool {
  saved.any_block(head.body_start, saved.size(), head_reach, block => {
    any_header(block, (name, value) => {
      if name.equals_no_case_ascii("date") {
        is_dated_since(head, response_fields.decode(value), saved_at)
      } else {
        name.equals_no_case_ascii("etag")
          and not is_intact
          and is_retry_tag(head, response_fields.decode(value))
      }
    })
  })
}

// A date from after the file was saved is just a wrong one, such as an archive may hold.
fn is_dated_since(head: Head, value: Str, saved_at: Moment) -> Bool {
  sent_at = head.date else return false
  date = time.parse_http(value, sent_at) else return false
  sent_at <= date <= max(sent_at, saved_at) + clock_margin
}

// With no date to go by, any tag may be that of a new version.
fn is_retry_tag(head: Head, value: Str) -> Bool {
  head.date is none or (head.tag is :strong(tag) and tag == value)
}

// Tests the name and value of each line that comes after "HTTP/" and before the next blank line.
fn any_header(bytes: [u8], matches: fn([u8], [u8]) -> Bool) -> Bool {
  var at = 0
  while bytes[at..].find_bytes("HTTP/") is some(found) {
    at += found
    var name = bytes[..0]
    for line in bytes[at..].split('\n') {
      at = min(at + line.size + 1, bytes.size)
      if line.trim().is_empty() { break }

      // A folded line goes on with the header above.
      (label, value) = if line[0].is_space() { (name, some(line)) } else { line.cut(':') }
      name = label
      if value is some(text) and matches(name, text.trim()) { return true }
    }
  }

  false
}
