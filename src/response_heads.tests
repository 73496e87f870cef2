import io
import system { FakeDisk }
import ./bodies { Layout }
import ./spans { Span }

with Fs, Disk, FileInfo, FileControl = FakeDisk.new()

fn head_of(saved: Str) -> Head {
  Fs.files["saved"] = saved.bytes
  file = io.open("saved")
  layout = Layout.between(0, saved.size)
  read(Body { file, layout }, Moment.epoch())
}

test "a partial response's head, as HTTP/2 is saved" {
  saved = "HTTP/2 206 \r\netag: \"a\"\r\ncontent-range: bytes 2-4/9\r\ncontent-length: 3\r\n"
    + "content-encoding: GZIP\r\ndate: Thu, 01 Jan 1970 00:00:05 GMT\r\n\r\n"
  expect head_of(saved + "abc") == Head {
    tag: :strong(`"a"`),
    encoding: "gzip",
    date: Moment.from_seconds(5),
    framing: :length(3),
    content: :range(ContentRange { span: Span { start: 2, end: 5 }, length: 9 }),
    body_start: saved.size,
  }
}

test "chunking overrides Content-Length" {
  head = head_of("HTTP/1.1 200 OK\nContent-Length: 3\nTransfer-Encoding: Chunked\n\n")
  expect head.framing == :chunked and head.content == :whole and head.tag == :absent
}

test "the heads before the final one are passed over, with their tags" {
  first = each("100 Continue", "302 Found", "401 Unauthorized", "200 Connection established")
  head =
    head_of("HTTP/1.1 {first}\r\nETag: \"a\"\r\n\r\nHTTP/1.1 200 OK\r\nContent-Length: 7\r\n\r\n")
  expect head.framing == :length(7) and head.tag == :absent
}

// RFC 9110 leaves the wording to the proxy, and has a client ignore a length or a coding here.
test "whatever a proxy replies to CONNECT, the head is that of the response after it" {
  reason = each("OK", "", "Connection Established", "Tunnel established", "Connected")
  framing = each("", "Content-Length: 0\r\n", "Transfer-Encoding: chunked\r\n")
  others = each("", "Date: Thu, 01 Jan 1970 00:00:05 GMT\r\nProxy-Agent: p\r\n")
  reply = "HTTP/{each("1.0", "1.1", "2")} 200 {reason}\r\n{framing}{others}\r\n"
  before = reply + each("", "HTTP/1.1 302 Found\r\n\r\n{reply}")
  response = "HTTP/2 200 \r\netag: \"a\"\r\ncontent-length: 7\r\n\r\n"
  expect head_of(before + response)
    == Head { ..head_of(response), body_start: before.size + response.size }
}

test "a file may itself begin with HTTP/" {
  header = each(
    `ETag: "a"`,
    "Last-Modified: Thu, 01 Jan 1970 00:00:05 GMT",
    "Content-Type: text/plain",
    "Content-Range: bytes 0-23/24",
    "Content-Length: 24",
  )
  head = "HTTP/1.1 200 OK\n{header}\n\n"
  expect head_of(head + "HTTP/1.1 404 Not Found\n\n").body_start == head.size
}

test "a head that's cut off anywhere isn't used" {
  saved = "HTTP/1.1 200 OK\r\nContent-Length: 12\r\n\r\n"
  for size in 5..saved.size {
    expect head_of(saved.first_bytes(size)) fails Flaw.cut_in_head
  }
}

test "a 200 whose body is ranges between boundaries doesn't pass for the whole file" {
  status = "HTTP/1.1 200 OK\nContent-Type: "
  expect head_of("{status}multipart/byteranges; boundary=B\n\n") fails Flaw.parts_in_whole
  expect head_of("{status}multipart/mixed; boundary=B\n\n").content == :whole
  expect head_of("{status}text/plain\nContent-Type: text/html\n\n").content == :whole
}

test "heads that don't say where their bytes belong" {
  expect head_of(each("", "hello\n\n", "HTTP/1.1 2000\n\n")) fails Flaw.not_http
  expect head_of("HTTP/1.1 416 No\nContent-Range: bytes */5\n\n") fails WrongStatus { status: 416 }
  expect head_of("HTTP/1.1 206 OK\nContent-Type: text/plain\n\n") fails Flaw.bad_range
  expect head_of("HTTP/1.1 200 OK\nContent-Range: bytes 0-3/5\n\n") fails Flaw.range_in_whole
  expect head_of("HTTP/1.1 200 OK\nContent-Length: -1\n\n") fails Flaw.bad_length
  expect head_of("HTTP/1.1 200 OK\nContent-Encoding: a\rb\n\n") fails Flaw.bad_encoding
  expect head_of(
    "HTTP/1.1 200 OK\nTransfer-Encoding: gzip, chunked\n\n"
  ) fails Flaw.unknown_transfer
  expect head_of("HTTP/1.1 200 OK\nETag: \"a\"\nETag: \"b\"\n\n") fails Flaw.contradictory_headers
  expect head_of(
    "HTTP/1.1 206 OK\nContent-Range: bytes 0-3/5\nContent-Length: 5\n\n"
  ) fails Flaw.length_mismatch
}

test "a 416 is used only with a strong tag and the range of an empty file" {
  strong = "ETag: \"a\"\n"
  empty = "Content-Range: bytes */0\n"
  status = each(416, 404)
  tag = each(strong, "", "ETag: W/\"a\"\n", "ETag: a\n", "ETag: \"a\"\nETag: \"b\"\n")
  range = each(
    empty,
    "",
    "Content-Range: bytes */1\n",
    "Content-Range: bytes */01\n",
    "Content-Range: bytes */*\n",
    "Content-Range: bytes 0-0/0\n",
    "Content-Range: items */0\n",
    "Content-Range: bytes */0\nContent-Range: bytes */1\n",
  )
  saved = "HTTP/1.1 {status} No\n{tag}{range}\n"
  if status == 416 and tag == strong and range == empty {
    expect head_of(saved).content == :empty_file and head_of(saved).tag == :strong(`"a"`)
  } else {
    expect head_of(saved) fails WrongStatus { .. }
  }
}

table Scrap | text: Str {
  header    | "A: b\r\n"
  feed      | "\n"
  carriage  | "\r"
  name      | "a"
  colon     | ":"
  space     | " "
  tab       | "\t"
  other     | "é"
}

// Keeps each line up to the first blank one, and then parses them.
fn slow_fields(text: Str) -> (Fields, Int)? {
  var lines = List<Text>(), at = 0
  loop {
    (line, some(_)) = text[at..].cut('\n') else return none
    at += line.size + 1
    if line is "" | "\r" { return (Fields.parse(lines), at) }
    lines.push(line.trim_suffix("\r"))
  }
}

test "header lines are read, refused or cut off as a simple model has them" (
  padding: u8?,
  scraps: List<Scrap>,
  is_ended: Bool,
) {
  first = padding.map(size => "X: {"x".repeat(Int(size))}\n") else ""
  text = first + scraps.map(scrap => scrap.text).join("") + if is_ended { "\n\r\n" } else { "" }
  Fs.files["saved"] = text.bytes
  file = io.open("saved")
  layout = Layout.between(0, text.size)
  expected = slow_fields(text) catch Flaw(_) {
    expect read_fields(Body { file, layout }, 0) fails Flaw.bad_header
    expect find_fields_end(Body { file, layout }, 0) fails Flaw.bad_header
    return
  }

  found = read_fields(Body { file, layout }, 0)
  expect found?.0 == expected?.0 and found.map(((_, end)) => Int(end)) == expected?.1
}
