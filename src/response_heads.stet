// Reads a saved response's status line and headers, and decides what they say about its body.
import time
import ./bodies { Body, block_size }
import ./response_fields { ContentRange, Fields, Tag }
import ./flaws { Flaw, WrongStatus }
import ./spans { Offset }

// What marks the end of the body.
pub type Framing = length(Offset) | chunked | connection_close

// Which bytes of the file the body holds. With `empty_file`, it's just the error page of a 416.
pub type Content = whole | range(ContentRange) | parts(boundary: Text) | empty_file

pub data Head {
  tag: Tag,
  encoding: Text?,  // The file's Content-Encoding, or "identity". A 416 doesn't say.
  date: Moment?,
  framing: Framing,
  content: Content,
  body_start: Offset,
}

// The length of the whole file, if the head states it. The body may do so where the head doesn't.
pub fn Head.stated_length(self) -> Offset? {
  match (@content, @framing) {
    (:range(range), _) => range.length
    (:whole, :length(size)) => size
    (:empty_file, _) => 0
    else => none
  }
}

// Reads header lines, and returns them with the position after the blank line that ends them.
// Returns none if they're cut off.
pub fn read_fields(body: Body, start: Offset) -> (Fields, Offset)? {
  end = try find_fields_end(body, start)
  var lines = List<Text>()
  for line in body.read(start, end - start).split('\n') {
    bytes = line.strip_suffix("\r") else line
    if not bytes.is_empty() { lines.push(response_fields.decode(bytes)) }
  }

  (Fields.parse(lines), end)
}

// Where a byte comes among header lines.
type Place = first_line | next_line | name | value | blank_line | end | malformed

fn Place.after(self, byte: u8) -> Place {
  match (self, byte) {
    (:first_line | :next_line | :blank_line, '\n') => :end
    (:first_line | :next_line, '\r') => :blank_line
    (:next_line, ' ' | '\t') | (:name, ':') => :value
    (:first_line | :next_line | :name, _) if response_fields.token_chars.has(byte) => :name
    (:value, '\n') => :next_line
    (:value, _) => :value
    else => :malformed
  }
}

// Like `read_fields`, but keeps no line, since what's taken for headers may be a whole download.
// Lines that no blank one ends are cut off, even if they're malformed too.
pub fn find_fields_end(body: Body, start: Offset) -> Offset? {
  var place = Place.first_line, at = start, step = 256
  while at < body.size() {
    for byte in body.peek(at, step) {
      place = place.after(byte)
      if place is :end { return at + 1 }
      if place is :malformed {
        if body.find("\n\n", at) is none and body.find("\n\r\n", at) is none { return none }
        fail Flaw.bad_header
      }

      at += 1
    }

    step = min(step * 2, block_size)
  }

  none
}

// `now` only settles the century of a date with a two-digit year.
pub fn read(saved: Body, now: Moment) -> Head {
  if not is_head_at(saved, 0) { fail Flaw.not_http }

  var at = 0
  loop {
    line = saved.line(at) else fail Flaw.cut_in_head
    status = parse_status(saved.read(at, line.end - at)) else fail Flaw.not_http
    (headers, end) = read_fields(saved, line.next) else fail Flaw.cut_in_head
    if not (may_precede_another(status, headers) and is_head_at(saved, end)) {
      if status.announces_tunnel() { fail Flaw.only_tunnel }
      return interpret(status.code, headers, end, now)
    }

    at = end
  }
}

fn is_head_at(saved: Body, at: Offset) -> Bool { saved.peek(at, 5).starts_with("HTTP/") }

data Status { code: Int, reason: Text }

fn parse_status(line: [u8]) -> Status? {
  (_, some(rest)) = line.cut(' ') else return none
  (digits, reason) = rest.cut(' ')
  if digits.size != 3 { return none }
  Status { code: try digits.parse_digits(10), reason: (reason else []).trim().utf8_lossy() }
}

// curl also saves the heads of interim responses, redirects, challenges and a proxy's reply to
// CONNECT, with no bodies. After any other head, "HTTP/" may be how the file itself begins.
fn may_precede_another(status: Status, headers: Fields) -> Bool {
  status.code is 100..=199 | 300..=399 | 401 | 407
    or status.announces_tunnel()
    or (status.code == 200 and not describes_file(headers))
}

// This is the usual reply to CONNECT, though a proxy may just say "OK".
fn Status.announces_tunnel(self) -> Bool {
  @code == 200 and @reason.equals_no_case_ascii("connection established")
}

fn describes_file(headers: Fields) -> Bool {
  ["etag", "last-modified", "content-type", "content-range"].any(
    name => not headers.values(name).is_empty()
  ) or headers.values("content-length").any(length => length != "0")
}

fn interpret(status: Int, headers: Fields, body_start: Offset, now: Moment) -> Head {
  date = headers.values("date").filter_map(value => time.parse_http(value, now)).first()
  if status == 416 and tag_of_empty_file(headers) is some(tag) {
    // Its other headers describe the error page, which is never read.
    return Head {
      tag,
      encoding: none,
      date,
      framing: :connection_close,
      content: :empty_file,
      body_start,
    }
  }

  if status is not 200 | 206 { fail WrongStatus { status } }

  framing = framing_of(headers)
  content = content_of(status, headers)
  if content is :range(range) and framing is :length(size) and size != range.span.size() {
    fail Flaw.length_mismatch
  }

  Head {
    tag: headers.single("etag").map(value => response_fields.parse_tag(value)) else :absent,
    encoding: encoding_of(headers),
    date,
    framing,
    content,
    body_start,
  }
}

// Returns none unless the headers have a strong tag, and say that its file has no bytes.
fn tag_of_empty_file(headers: Fields) -> Tag? {
  (range, value) = (headers.single("content-range"), headers.single("etag")) catch Flaw(_) {
    return none
  }

  tag = response_fields.parse_tag(try value)
  if range == "bytes */0" and tag is :strong(_) { tag } else { none }
}

fn framing_of(headers: Fields) -> Framing {
  codings = headers.codings("transfer-encoding")
  if codings == ["chunked"] { return :chunked }
  if not codings.is_empty() { fail Flaw.unknown_transfer }
  length = headers.single("content-length") else return :connection_close
  :length(response_fields.parse_offset(length) else fail Flaw.bad_length)
}

fn content_of(status: Int, headers: Fields) -> Content {
  // If such a body were taken for anything but parts, its boundaries would pass for data.
  has_parts =
    headers.values("content-type").any(value => response_fields.parse_boundary(value) is not none)
  if status == 200 and has_parts { fail Flaw.parts_in_whole }

  if headers.single("content-range") is some(value) {
    if has_parts { fail Flaw.parts_in_range }
    range = response_fields.parse_content_range(value) else fail Flaw.bad_range
    if status == 200 and range.length != range.span.size() { fail Flaw.range_in_whole }
    return :range(range)
  }

  if status == 200 { return :whole }

  content_type = headers.single("content-type") else fail Flaw.bad_range
  :parts(response_fields.parse_boundary(content_type) else fail Flaw.bad_range)
}

fn encoding_of(headers: Fields) -> Text {
  codings = headers.codings("content-encoding")
  if not codings.all(coding => response_fields.is_token(coding)) { fail Flaw.bad_encoding }
  if codings.is_empty() { "identity" } else { codings.join(", ") }
}
