// The headers of a follow-up request: its own, and those of the user's that it may carry.
import ./requests { Range, Request }

// A value may be a secret, so it belongs in a request and in no message.
pub data Header { name: Text, value: Text }

pub fn Header.line(self) -> Text { "{@name}: {@value}" }

pub fn Header.is_named(self, name: Str) -> Bool {
  claim result
    == (@name.size == name.size
      and every at in 0..name.size { @name[at].lower_ascii() == name[at].lower_ascii() })

  @name.equals_no_case_ascii(name)
}

// These hold nothing of the header, so they're safe to show.
pub table Problem | message: Str {
  no_colon        | "has no colon after its name"
  bad_name        | "needs a name of only ASCII letters, digits, hyphens and underscores"
  no_value        | "has no value"
  control_char    | "has a control character in its value"
}

const blanks = ascii_set(" \t")

// The header is what the text says, and nothing in it can end its line.
pub spec fn Header.is_read_from(self, text: Str) -> Bool {
  text.cut(':') is (name, some(rest))
    and @name == name
    and @value == rest.trim_chars(blanks)
    and not @name.is_empty()
    and not @value.is_empty()
    and (every byte in @name.bytes { byte > ' ' })
    and every byte in @value.bytes { byte >= ' ' }
}

// Reads "Name: value", as the user gives it.
pub fn parse(text: Str) -> Header {
  claim if succeeds { result.is_read_from(text) }

  (name, some(rest)) = text.cut(':') else fail Problem.no_colon
  if name.is_empty() or not name.bytes.all(byte => is_name_byte(byte)) { fail Problem.bad_name }
  value = rest.trim_chars(blanks)
  if value.is_empty() { fail Problem.no_value }
  if has_control_char(value) { fail Problem.control_char }
  Header { name, value }
}

fn is_name_byte(byte: u8) -> Bool { byte is 'a'..='z' | 'A'..='Z' | '0'..='9' | '-' | '_' }

// U+0080 to U+009F are control characters too. In UTF-8, they're 0xc2 and then their own number.
fn has_control_char(text: Str) -> Bool {
  any at, byte in text.bytes {
    byte < ' ' or byte == 0x7f or (at > 0 and text[at - 1] == 0xc2 and byte <= 0x9f)
  }
}

fn range_text(range: Range) -> Text {
  match range {
    :bytes(span) => span.text()
    :onward(start) => "{start}-"
  }
}

fn range_value(ranges: [Range]) -> Text {
  "bytes={ranges.map(range => range_text(range)).join(",")}"
}

// Ranges count bytes of the encoded form, so the rest has to come in the same encoding.
fn encoding_of(request: Request) -> Str {
  match request {
    :whole => "identity"
    :rest(_, encoding, _) => encoding
  }
}

pub fn own_headers(request: Request) -> List<Header> {
  match request {
    :whole => [Header { name: "Accept-Encoding", value: encoding_of(request) }]
    :rest(tag, _, ranges) => [
      Header { name: "Range", value: range_value(ranges) },
      Header { name: "If-Range", value: tag },
      Header { name: "Accept-Encoding", value: encoding_of(request) },
    ]
  }
}

// The headers that can change which bytes a server sends, or in which encoding.
table Selector      | spelling: Str {
  range             | "Range"
  if_range          | "If-Range"
  accept_encoding   | "Accept-Encoding"
  if_none_match     | "If-None-Match"
  if_modified_since | "If-Modified-Since"
}

// Whether the request still asks for the same bytes if it has this header. Without a range, a
// server ignores an If-Range.
table is_harmless(selector: Selector, request: Request, value: Str) -> Bool {
  :range             | :whole              | _ => false
  :range             | :rest(_, _, ranges) | _ => value == range_value(ranges)
  :if_range          | :whole              | _ => true
  :if_range          | :rest(tag, _, _)    | _ => value == tag
  :accept_encoding   | _                   | _ => value == encoding_of(request)
  :if_none_match     | _                   | _ => false
  :if_modified_since | _                   | _ => false
}

// Whether a header of the user's is sent with the request.
pub fn can_carry(request: Request, header: Header) -> Bool {
  selector = Selector.all.first_where(known => header.is_named(known.spelling)) else return true
  is_harmless(selector, request, header.value)
}

// All that's sent, in order. As with curl's -H, a header in `extra` replaces one of the same name.
pub fn sent_with(request: Request, host: Str?, extra: [Header]) -> List<Header> {
  // Whatever the user gives, a request still has each of its own headers' values, and no other
  // under that name.
  claim every needed in own_headers(request) {
    (any sent in result { sent.is_named(needed.name) }) and every sent in result {
      if sent.is_named(needed.name) { sent.value == needed.value }
    }
  }

  // A request for the whole file has no range.
  claim if request is :whole {
    every sent in result { not sent.is_named("Range") }
  }

  // No header lets the server answer that the user has the file already.
  claim every sent in result {
    not sent.is_named("If-None-Match") and not sent.is_named("If-Modified-Since")
  }

  // Any other header of the user's is sent.
  claim every header in extra {
    result.has(header)
      or header.is_named("Range")
      or header.is_named("If-None-Match")
      or header.is_named("If-Modified-Since")
      or header.is_named("Accept-Encoding") and header.value != encoding_of(request)
      or request is not :whole and header.is_named("If-Range")
  }

  var own = own_headers(request)
  if host is some(value) { own.insert(0, Header { name: "Host", value }) }
  carried = extra.filter(header => can_carry(request, header))
  own.filter(header => not carried.any(other => other.is_named(header.name))) + carried
}
