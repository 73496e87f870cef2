import io
import system { FakeDisk }
import ./bodies { block_size }
import ./samples {
  alphabet, chunked, in_chunks, multipart_head, part_of, partial, v1, whole, without_last,
}

with Fs, Disk, FileInfo, FileControl = FakeDisk.new()

// Fails with the flaw if the response would be skipped, whether for its head or for its body.
pub fn response_of(saved: Str, saving: chunks.Saving = :auto) -> Response {
  Fs.files["in/saved"] = saved.bytes
  response = load("in", "saved", saving, Moment.epoch())
  if response.contents.condition is :unusable(flaw) { fail flaw }
  response
}

// Each piece, as its offset and its bytes.
pub fn pieces_of(response: Response) -> List<Text> {
  response.contents.pieces.map(piece => {
    "{piece.span.start}:{response.read("in", piece, piece.span).utf8_lossy()}"
  })
}

test "one range" {
  response = response_of(partial(v1, 2, "cde"))
  expect pieces_of(response) == ["2:cde"]
  expect response.contents.length == 26 and response.contents.condition == :intact
}

test "a cut-off body keeps what arrived, and its stated length" {
  response = response_of(without_last(23, whole(v1, alphabet)))
  expect pieces_of(response) == ["0:abc"]
  expect response.contents.length == 26 and response.contents.condition == :cut_off
  expect pieces_of(response_of(without_last(1, partial(v1, 2, "cde")))) == ["2:cd"]
  expect pieces_of(response_of(without_last(3, partial(v1, 2, "cde")))).is_empty()
}

test "a body that just stops states no length" {
  response = response_of("HTTP/1.0 200 OK\r\n\r\nabc")
  expect pieces_of(response) == ["0:abc"]
  expect response.contents.length is none and response.contents.condition == :unsure
}

test "a body that's too long isn't trusted" {
  expect response_of(each(whole(v1, "abc"), partial(v1, 2, "cde")) + "\n") fails Flaw.too_long
}

test "a response that's replaced after it was parsed isn't read" {
  response = response_of(partial(v1, 2, "cde"))
  io.save("in/saved", partial("ETag: \"v2\"\r\n", 2, "CDE"))
  expect pieces_of(response) fails io.Error { reason: :changed, .. }
}

fn parts_response(body: Str) -> Response { response_of(multipart_head(v1) + body) }

test "several ranges, in any order, one of which contains the boundary" {
  body = part_of(20, "uv") + part_of(0, "a\r\n--B\r\nb") + "--B--\r\n"
  response = parts_response(each("", "\r\n", "a preamble\r\n") + body + each("", "an epilogue"))
  expect pieces_of(response) == ["20:uv", "0:a\r\n--B\r\nb"]
  expect response.contents.length == 26 and response.contents.condition == :intact
}

test "boundaries with bare line feeds and padding" {
  expect pieces_of(parts_response("--B \nContent-Range: bytes 0-1/26\n\na\r\n--B--")) == ["0:a\r"]
}

test "a multipart body that's cut off anywhere keeps exactly the data that arrived" {
  body = part_of(0, "WX") + part_of(5, "YZ") + "--B--"
  for size in 0..body.size {
    saved = body.first_bytes(size)
    var expected = List<Text>()
    if saved.has('W') {
      expected.push(if saved.has('X') { "0:WX" } else { "0:W" })
    }

    if saved.has('Y') {
      expected.push(if saved.has('Z') { "5:YZ" } else { "5:Y" })
    }

    response = parts_response(saved)
    expect pieces_of(response) == expected and response.contents.condition == :cut_off
  }
}

test "a part of the wrong size is dropped, so that a boundary never passes for data" {
  data = each("", "f", "fghijklmn", "fghijklmnop")
  second = "--B\r\nContent-Range: bytes 5-14/26\r\n\r\n{data}\r\n"
  response = parts_response(part_of(0, "ab") + second + each("--B", "--B--\r\n", part_of(20, "u")))
  expect pieces_of(response) == ["0:ab"]
  expect response.contents.condition == :damaged(:wrong_part_size)
}

test "a short part can't make up its size with the next part" {
  swallowed = "ab\r\n" + without_last(2, part_of(20, "uv", "99"))
  response = parts_response(part_of(0, swallowed, "99") + "--B--")
  expect pieces_of(response).is_empty()
  expect response.contents.condition == :damaged(:wrong_part_size)
}

test "a short part isn't taken as cut off if the whole body arrived" {
  body = "--B\r\nContent-Range: bytes 0-9/26\r\n\r\nabc"
  response = response_of(multipart_head("Content-Length: {body.size}\r\n") + body)
  expect pieces_of(response).is_empty()
  expect response.contents.condition == :damaged(:wrong_part_size)
}

test "the parts before a damaged header are kept" {
  response = parts_response(part_of(0, "ab") + "--B\r\nContent-Range: bytes 9-1/26\r\n\r\nx")
  expect pieces_of(response) == ["0:ab"] and response.contents.condition == :damaged(:bad_range)
}

test "parts that disagree about the length are all distrusted" {
  body = part_of(0, "ab") + part_of(2, "cd", "27") + "--B--"
  expect parts_response(body) fails Flaw.contradictory_parts
}

const chunked_whole = "HTTP/1.1 200 OK\r\n" + chunked + "\r\n"
const chunked_range = "HTTP/1.1 206 OK\r\n" + chunked + "Content-Range: bytes 2-6/26\r\n\r\n"

test "the last chunk states the length of a whole file" {
  response = response_of(chunked_whole + "2;x=y\r\nab\r\nA \r\ncdefghijkl\r\n0\r\nX: y\r\n\r\n")
  expect pieces_of(response) == ["0:abcdefghijkl"] and response.contents.length == 12
  expect response_of(chunked_whole + "0\r\n\r\n").contents.length == 0
}

test "chunks that are cut off anywhere keep exactly the data that arrived" {
  body = in_chunks("VWXYZ", 2)
  for size in 0..body.size {
    saved = body.first_bytes(size)
    data = saved.bytes.filter(byte => byte is 'V'..='Z').utf8_lossy()
    expected: List<Text> = if data.is_empty() { [] } else { ["0:{data}"] }
    response = response_of(chunked_whole + saved, :raw)
    expect pieces_of(response) == expected and response.contents.length is none
    if size >= 7 {
      expect pieces_of(response_of(chunked_whole + saved)) == expected
    }
  }
}

test "chunks may split a multipart body anywhere" {
  body = in_chunks(part_of(0, "ab") + part_of(5, "fgh") + "--B--", each(1, 7, 200))
  expect pieces_of(response_of(multipart_head(chunked) + body)) == ["0:ab", "5:fgh"]
}

test "a body whose chunk sizes were removed is taken as it is" {
  expect pieces_of(response_of(chunked_range + "cdefg")) == ["2:cdefg"]
  expect response_of(chunked_whole + "hello").contents.length is none
}

test "a body that might be read either way isn't guessed at" {
  saved = chunked_range + "12\r\nx"
  expect response_of(saved) fails Flaw.unsure_chunks
  expect pieces_of(response_of(saved, :raw)) == ["2:x"]
  expect pieces_of(response_of(saved, :decoded)) == ["2:12\r\nx"]
  expect response_of(
    chunked_whole + each("0\r\n1\r\n\r\n", "1\r\n2\r\n3\r\n4\r\n5\r\n")
  ) fails Flaw.unsure_chunks
}

test "damaged chunks aren't trusted" {
  expect response_of(
    chunked_range + each("2\r\nabc\r\n", "x", "0\r\n\r\nmore"),
    :raw,
  ) fails Flaw.bad_chunk
  expect response_of(chunked_range + in_chunks("cdef", 2)) fails Flaw.too_short
  expect response_of(chunked_range + in_chunks("cdefgh", 2)) fails Flaw.too_long
}

test "a chunk size that's followed by a tab or a bare line feed isn't taken for data" {
  head = chunked_range.replace("2-6", "0-25")
  expect pieces_of(response_of(head + "2\t;x=y\r\nab\r\n2\r\nc")) == ["0:abc"]
  expect response_of(head + "2\nab\n2\nc") fails Flaw.unsure_chunks
  expect pieces_of(response_of(head + "2\nab\n2\nc", :raw)) == ["0:abc"]
}

// The ways to write a chunk size that curl accepts, and so saves.
data Spelling { is_zero_padded: Bool, blanks: Blanks, has_extension: Bool, ends_in_crlf: Bool }
type Blank = space | tab
type Blanks = List<Blank> where it.size <= 3
type ChunkSize = Int where 1 <= it <= 17

fn Spelling.chunk(self, data: Str) -> Text {
  size = data.size.hex(if @is_zero_padded { 8 } else { 1 })
  blanks = @blanks.map(blank => if blank is :tab { "\t" } else { " " }).join("")
  extension = if @has_extension { ";a=b" } else { "" }
  ending = if @ends_in_crlf { "\r\n" } else { "\n" }
  "{size}{blanks}{extension}{ending}{data}{ending}"
}

test "however chunk sizes are spelled, and wherever they're cut off, only data is kept" (
  spelling: Spelling,
  chunk_size: ChunkSize,
) {
  file = "GHIJKLMNOPQRSTUVWX"
  head = chunked_range.replace("2-6", "0-17")
  body = file.bytes.chunks(chunk_size).map(chunk => spelling.chunk(chunk.utf8_lossy())).join("")
    + spelling.chunk("")
  for size in 0..=body.size {
    data = body.bytes[..size].filter(byte => byte is 'G'..='X').utf8_lossy()
    expected: List<Text> = if data.is_empty() { [] } else { ["0:{data}"] }
    expect pieces_of(response_of(head + body[..size], :raw)) == expected

    // Left to tell for itself, it may ask the user, but not about a whole chunk with CR LF.
    guessed = response_of(head + body[..size]) catch Flaw(flaw) {
      expect flaw is :unsure_chunks
      expect not spelling.ends_in_crlf or size < spelling.chunk(file[..chunk_size]).size
      continue
    }

    expect pieces_of(guessed) == expected
  }
}

test "a multipart body isn't taken for one range because its head has a Content-Range" {
  saved = multipart_head("Content-Range: bytes 0-99/100\r\n") + part_of(0, "ab")
  expect response_of(saved) fails Flaw.parts_in_range
}

test "whatever else its head says, a multipart body gives its parts or nothing" {
  parts = part_of(0, "WX") + "--B--\r\n"
  size = parts.size
  status = each("200 OK", "206 Partial Content")
  range =
    each("", "Content-Range: bytes 0-{size - 1}/{size}\r\n", "Content-Range: bytes 1-{size}/*\r\n")
  (framing, body) =
    each(("", parts), ("Content-Length: {size}\r\n", parts), (chunked, in_chunks(parts, 7)))
  kind = each("multipart/byteranges", "Multipart/X-ByteRanges")
  head = "HTTP/1.1 {status}\r\n{range}{framing}Content-Type: {kind}; boundary=B\r\n\r\n"
  for end in 0..=body.size {
    kept = pieces_of(response_of(head + body[..end])) catch Flaw(_) { continue }
    expect kept.all(text => text is "0:W" | "0:WX")
  }
}

// Each read is a system call, so one for every line would take minutes on a large download.
fn reads_to_load(saved: Str) -> Int {
  before = Disk.read_at.calls.size
  _ = response_of(saved)
  Disk.read_at.calls.size - before
}

test "a cut-off table that's full of its own tag isn't read a cell at a time" {
  saved = without_last(1, whole("ETag: \"1\"\r\n", "\"1\",\"0\"\n".repeat(2000)))
  expect 0 < reads_to_load(saved) < 100
}

test "the number of reads doesn't grow with how often the data resembles what's searched for" {
  line = each(
    "\"v1\"\n",
    "X-ETag: \"v1\"\n",
    "HTTP/1.1 200 OK\n",
    "HTTP/1.1 200 OK\r\nDate: Thu, 01 Jan 1970 00:00:05 GMT\r\n\r\n",
    "\r\n--B\r\n",
    "\n",
  )
  data = line.repeat(2000)
  saved = each(
    whole(v1, data),
    partial(v1, 0, data, "*"),
    multipart_head(v1) + part_of(0, data, "*") + "--B--",
  )
  expect reads_to_load(without_last(each(0, 1, 20), saved)) < 100
}

test "a list that begins with 0 is skipped without being read a line at a time" {
  ending = each("\n", "\r\n", ";x\r\n")
  list = List.filled_by(2000, number => "{number}{ending}").join("")
  expect response_of(chunked_whole + list) fails Flaw.unsure_chunks
  expect Disk.read_at.calls.size < 100
}

// Each place where a body, or what's taken for one, is read by lines.
fn each_opening() -> Text {
  each(
    Text(chunked_whole + "0\r\n"),
    chunked_whole + "0\n",
    chunked_whole + "0;",
    chunked_whole + "1;",
    chunked_whole + "1\r\nx\r\n0\r\n",
    chunked_whole + "1\r\nx\r\n1;",
    multipart_head(v1) + "--B",
    multipart_head(v1) + "--B\r\nnot a header",
    multipart_head(v1) + part_of(0, "ab") + "--B",
    "HTTP/1.1 200 OK\r\nnot a header",
  )
}

// The size of each read that it takes to load the response, or to skip it.
fn sizes_read(saved: Str, saving: chunks.Saving) -> List<Int> {
  _ = response_of(saved, saving) catch Flaw(_) {}
  Disk.read_at.calls.filter_map(call => if call.result is :ok(size) { size } else { none })
}

test "however many lines give no bytes, they aren't read one at a time" {
  lines = each("12\n", "12\r\n", "0;2\r\n", "a: b\r\n", "a: b\n c\n").repeat(2000)
  saved = each_opening() + lines + each("", "\r\n")
  expect sizes_read(saved, each(:auto, :raw)).size < 100
}

test "a list that's skipped for its bare line feeds isn't read a line at a time" {
  expect sizes_read(chunked_whole + each("1\n", "2\n12\n").repeat(2000), :auto).size < 100
}

test "however long a line that gives no bytes is, it isn't read all at once" {
  line = each("1", " ").repeat(2 * block_size)
  saved = each_opening() + line + each("", "\r\n", "\r\n\r\n")
  expect sizes_read(saved, :raw).all(size => size < line.size)
}
