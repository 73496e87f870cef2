test "names ignore case, and a folded line continues the one above" {
  fields = Fields.parse(["ETAG:  \"a\" ", "Content-Type: a;", "\t b"])
  expect fields.single("etag") == `"a"`
  expect fields.single("content-type") == "a; b"
  expect fields.single("date") is none
}

test "a line that isn't a header is refused" {
  expect Fields.parse([each("no colon", "ETag : x", ": x", " folded")]) fails Flaw.bad_header
}

test "a header may be repeated only with the same value" {
  expect Fields.parse(["A: 1", "a: 1"]).single("a") == "1"
  expect Fields.parse(["A: 1", "a: 2"]).single("a") fails Flaw.contradictory_headers
}

test "codings are gathered from every line" {
  expect Fields.parse(["A: GZIP, identity", "A: br"]).codings("a") == ["gzip", "br"]
  expect Fields.parse([]).codings("a").is_empty()
}

test "only a well-formed tag without W/ is strong" {
  expect parse_tag(`"v1"`) == :strong(`"v1"`)
  expect parse_tag(`""`) == :strong(`""`)
  expect parse_tag(`W/"v1"`) == :weak(`W/"v1"`)
  expect parse_tag(each("", "v1", `"`, `"v1`, `w/"v1"`, `"a", "b"`, `"a b"`, "\"a\rb\""))
    is :malformed(_)
}

test "any range reads back" (span: Span, extra: u8?) {
  length = if extra is some(more) { span.end.checked_add(more) } else { none }
  total = if length is some(known) { "{known}" } else { "*" }
  expect parse_content_range("bytes {span.text()}/{total}") == ContentRange { span, length }
}

test "an impossible range is refused" {
  expect parse_content_range(
    each(
      "bytes 5-4/10",
      "bytes 0-10/10",
      "bytes */10",
      "bytes -1-4/10",
      "bytes +1-4/10",
      "bytes 0-4",
      "items 0-4/10",
      "bytes 0-9223372036854775807/*",
      "bytes 0-4/99999999999999999999",
    )
  ) is none
}

test "a boundary may be quoted, and among other parameters" {
  expect parse_boundary("multipart/byteranges; boundary=B") == "B"
  expect parse_boundary(`Multipart/ByteRanges; x="; boundary=no"; Boundary="a;\"b"`) == `a;"b`
  expect parse_boundary("text/plain; boundary=B") is none
  expect parse_boundary("multipart/byteranges; boundary=") fails Flaw.no_boundary
}
