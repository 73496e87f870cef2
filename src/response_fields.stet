// Header fields, and the values of those that say which bytes of which version a body holds.
import system
import ./flaws { Flaw }
import ./spans { Offset, Span }

pub const token_chars =
  ascii_set("!#$%&'*+-.^_`|~0123456789ABCDEFGHIJKLMNOPQRSTUVWXYZabcdefghijklmnopqrstuvwxyz")

pub fn is_token(text: Str) -> Bool {
  not text.is_empty() and text.bytes.all(byte => token_chars.has(byte))
}

// A header may hold bytes that aren't UTF-8. This conversion is one to one, so tags that differ
// stay different, and `system.raw_name_bytes` gives back the bytes to send.
pub fn decode(line: [u8]) -> Text { system.decode_file_name(line) }

type Field { lower_name: Text, value: Text }
pub type Fields { all: List<Field> }

pub fn Fields.parse(lines: [Text]) -> Fields {
  var all = List<Field>()
  for line in lines {
    if line.starts_with(" ") or line.starts_with("\t") {
      edit folded = all.last() else fail Flaw.bad_header
      folded.value.add(" {line.trim()}")
    } else {
      (name, some(value)) = line.cut(':') else fail Flaw.bad_header
      if not is_token(name) { fail Flaw.bad_header }
      all.push(Field { lower_name: name.lower_ascii(), value: value.trim() })
    }
  }

  Fields { all }
}

pub fn Fields.values(self, lower_name: Str) -> List<Text> {
  @all.filter(field => field.lower_name == lower_name).map(field => Text(field.value.trim()))
}

// For a header that can only have one value. Guessing between two could misplace the body.
pub fn Fields.single(self, lower_name: Str) -> Text? {
  values = @values(lower_name)
  first = try values.first()
  if values.any(value => value != first) { fail Flaw.contradictory_headers }
  first
}

// For a header that lists codings. Returns them in lower case, without the "identity" coding.
pub fn Fields.codings(self, lower_name: Str) -> List<Text> {
  listed = @values(lower_name).join(",").lower_ascii()
  listed.split(',')
    .map(coding => Text(coding.trim()))
    .filter(coding => coding is not "" | "identity")
}

// An ETag, as the server spelled it. Only a strong one promises the same bytes every time.
pub type Tag = strong(Text) | weak(Text) | malformed(Text) | absent

pub fn parse_tag(value: Str) -> Tag {
  claim if result is :strong(tag) { tag == value and tag.size >= 2 and tag[0] == '"' }

  if is_quoted(value) { return :strong(value) }
  if value.strip_prefix("W/") is some(rest) and is_quoted(rest) { return :weak(value) }
  :malformed(value)
}

fn is_quoted(text: Str) -> Bool {
  text.size >= 2
    and text[0] == '"'
    and text[text.size - 1] == '"'
    and text.bytes[1..text.size - 1].all(byte => byte > ' ' and byte != '"' and byte != 0x7f)
}

// `length` is that of the whole file, which a server may not know.
pub data ContentRange { span: Span, length: Offset? }

// Reads "bytes 0-499/1234" or "bytes 0-499/*".
pub fn parse_content_range(value: Str) -> ContentRange? {
  claim if result is some(range) and range.length is some(length) { range.span.end <= length }

  (unit, some(rest)) = value.cut(' ') else return none
  (positions, some(total)) = rest.trim().cut('/') else return none
  (first, some(last)) = positions.cut('-') else return none
  start = try parse_offset(first)
  end = try (try parse_offset(last)).checked_add(1)
  if not unit.equals_no_case_ascii("bytes") or end <= start { return none }

  span = Span { start, end }
  if total == "*" { return ContentRange { span, length: none } }
  length = try parse_offset(total)
  if end > length { return none }
  ContentRange { span, length }
}

pub fn parse_offset(digits: Str) -> Offset? { Offset.of(try digits.parse_digits(10)) }

// Returns none unless the Content-Type is multipart/byteranges.
pub fn parse_boundary(content_type: Str) -> Text? {
  parameters = split_parameters(content_type)
  if parameters[0].trim().lower_ascii() is not "multipart/byteranges" | "multipart/x-byteranges" {
    return none
  }

  for parameter in parameters[1..] {
    (name, some(value)) = parameter.cut('=') else continue
    if name.trim().equals_no_case_ascii("boundary") and not value.is_blank() {
      return Text(value.trim())
    }
  }

  fail Flaw.no_boundary
}

// Splits at each semicolon that's outside quotes, and removes the quoting.
fn split_parameters(value: Str) -> List<Text> {
  var parameters = List<Text>(), current = "", is_in_quotes = false, is_escaped = false
  for char in value.chars {
    if is_escaped {
      current.push_char(char)
      is_escaped = false
    } else if char == '\\' and is_in_quotes {
      is_escaped = true
    } else if char == '"' {
      is_in_quotes = not is_in_quotes
    } else if char == ';' and not is_in_quotes {
      parameters.push(replace(edit current, ""))
    } else {
      current.push_char(char)
    }
  }

  parameters.push(current)
  parameters
}
