// Reads a multipart/byteranges body, which holds several ranges between boundaries.
import system
import ./bodies { Body }
import ./response_fields
import ./flaws { Flaw }
import ./response_heads
import ./responses { Condition, Contents, Piece }
import ./spans { Offset, Span }

// Keeps the parts up to the place where the body is cut off or damaged. `is_whole` says that the
// body is known to have arrived in full, so that a part that ends early can't have been cut off.
pub fn read(body: Body, boundary: Str, is_whole: Bool) -> Contents {
  var contents = Contents { pieces: [], length: none, condition: :cut_off }
  contents.condition = read_parts(body, boundary, is_whole, edit contents) catch Flaw(flaw) {
    if flaw is :contradictory_parts { fail flaw }
    :damaged(flaw)
  }

  contents
}

fn read_parts(body: Body, boundary: Str, is_whole: Bool, edit contents: Contents) -> Condition {
  marker = system.raw_name_bytes("--{boundary}")
  early_end: Condition = if is_whole { :damaged(:bad_boundary) } else { :cut_off }
  first = find_first(body, marker) else return early_end
  opening = body.line(first) else return early_end

  // Accepting either line ending here would let a part that's one byte short take a CR as data.
  delimiter = concat([if opening.ends_in_crlf { "\r\n" } else { "\n" }, marker])
  var at = first + marker.size
  while not body.peek(at, 2).starts_with("--") {
    padding = body.line(at) else return early_end
    has_text = body.any_block(at, padding.end, 0, block => not block.trim().is_empty())
    if has_text { fail Flaw.bad_boundary }
    (headers, body_at) = response_heads.read_fields(body, padding.next) else return early_end
    value = headers.single("content-range") else fail Flaw.bad_range
    range = response_fields.parse_content_range(value) else fail Flaw.bad_range
    if range.length is some(length) {
      if contents.length is some(earlier) and earlier != length { fail Flaw.contradictory_parts }
      contents.length = length
    }

    // A part is measured by its range, and not by a search, so its data may contain the boundary.
    saved = min(range.span.size(), body.size() - body_at)
    following = body.peek(body_at + saved, delimiter.size)
    is_delimited = following == delimiter
    is_sound = if is_delimited {
      not has_part_inside(body, delimiter, body_at, body_at + saved)
    } else {
      not is_whole and delimiter.starts_with(following) and body.find(delimiter, body_at) is none
    }

    // Bytes may have been lost or added anywhere in it, so none is known to be at its offset.
    if not is_sound { fail Flaw.wrong_part_size }

    if saved > 0 {
      span = Span { start: range.span.start, end: range.span.start + saved }
      contents.pieces.push(Piece { span, body_at })
    }

    if not is_delimited { return early_end }
    at = body_at + saved + delimiter.size
  }

  :intact
}

// A part that's short by just the size of the next one would end at a boundary, and look right.
fn has_part_inside(body: Body, delimiter: [u8], start: Offset, end: Offset) -> Bool {
  boundary_at = body.find(delimiter, start, before: end) else return false
  header = "\ncontent-range:"
  body.any_block(boundary_at, end, header.size, block => block.lower_ascii().contains(header))
}

// The first boundary starts the body, or else a line after some preamble.
fn find_first(body: Body, marker: [u8]) -> Offset? {
  if body.peek(0, marker.size) == marker { return 0 }
  (try body.find(concat(["\n", marker]), 0)) + 1
}
