// The headers of a follow-up request, and how one is read from the command line.

// A value may be a secret, so it belongs in a request and in no message.
pub data Header { name: Text, value: Text }

pub fn Header.line(self) -> Text { "{@name}: {@value}" }

pub fn Header.is_named(self, name: Str) -> Bool {
  claim result
    == (@name.size == name.size
      and every at in 0..name.size { @name[at].lower_ascii() == name[at].lower_ascii() })

  @name.equals_no_case_ascii(name)
}

// These hold nothing of the header, so they're safe to show.
pub table Problem | message: Str {
  no_colon        | "has no colon after its name"
  bad_name        | "needs a name of only ASCII letters, digits, hyphens and underscores"
  no_value        | "has no value"
  control_char    | "has a control character in its value"
}

const blanks = ascii_set(" \t")

// The header is what the text says, and nothing in it can end its line.
pub spec fn Header.is_read_from(self, text: Str) -> Bool {
  text.cut(':') is (name, some(rest))
    and @name == name
    and @value == rest.trim_chars(blanks)
    and not @name.is_empty()
    and not @value.is_empty()
    and (every byte in @name.bytes { byte > ' ' })
    and every byte in @value.bytes { byte >= ' ' }
}

// Reads "Name: value".
pub fn parse(text: Str) -> Header {
  claim if succeeds { result.is_read_from(text) }

  (name, some(rest)) = text.cut(':') else fail Problem.no_colon
  if name.is_empty() or not name.bytes.all(byte => is_name_byte(byte)) { fail Problem.bad_name }
  value = rest.trim_chars(blanks)
  if value.is_empty() { fail Problem.no_value }
  if has_control_char(value) { fail Problem.control_char }
  Header { name, value }
}

fn is_name_byte(byte: u8) -> Bool { byte is 'a'..='z' | 'A'..='Z' | '0'..='9' | '-' | '_' }

// U+0080 to U+009F are control characters too. In UTF-8, they're 0xc2 and then their own number.
fn has_control_char(text: Str) -> Bool {
  any at, byte in text.bytes {
    byte < ' ' or byte == 0x7f or (at > 0 and text[at - 1] == 0xc2 and byte <= 0x9f)
  }
}
