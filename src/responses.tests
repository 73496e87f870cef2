import io
import system { FakeDisk }
import ./samples { alphabet, multipart_head, part_of, partial, v1, whole, without_last }

with Fs, Disk, FileInfo, FileControl = FakeDisk.new()

fn response_of(saved: Str) -> Response {
  Fs.files["in/saved"] = saved.bytes
  load("in", "saved", Moment.epoch())
}

// Each piece, as its offset and its bytes.
fn Response.texts(self) -> List<Text> {
  @contents.pieces.map(piece => {
    "{piece.span.start}:{@read("in", piece, piece.span).utf8_lossy()}"
  })
}

test "one range" {
  response = response_of(partial(v1, 2, "cde"))
  expect response.texts() == ["2:cde"]
  expect response.contents.length == 26 and response.contents.condition == :intact
}

test "a cut-off body keeps what arrived, and its stated length" {
  response = response_of(without_last(23, whole(v1, alphabet)))
  expect response.texts() == ["0:abc"]
  expect response.contents.length == 26 and response.contents.condition == :cut_off
  expect response_of(without_last(1, partial(v1, 2, "cde"))).texts() == ["2:cd"]
  expect response_of(without_last(3, partial(v1, 2, "cde"))).texts().is_empty()
}

test "a body that just stops states no length" {
  response = response_of("HTTP/1.0 200 OK\r\n\r\nabc")
  expect response.texts() == ["0:abc"]
  expect response.contents.length is none and response.contents.condition == :unsure
}

test "a body that's too long isn't trusted" {
  expect response_of(each(whole(v1, "abc"), partial(v1, 2, "cde")) + "\n") fails Flaw.too_long
}

test "a response that's replaced after it was parsed isn't read" {
  response = response_of(partial(v1, 2, "cde"))
  io.save("in/saved", partial("ETag: \"v2\"\r\n", 2, "CDE"))
  expect response.texts() fails io.Error { reason: :changed, .. }
}

fn parts_response(body: Str) -> Response { response_of(multipart_head(v1) + body) }

test "several ranges, in any order, one of which contains the boundary" {
  body = part_of(20, "uv") + part_of(0, "a\r\n--B\r\nb") + "--B--\r\n"
  response = parts_response(each("", "\r\n", "a preamble\r\n") + body + each("", "an epilogue"))
  expect response.texts() == ["20:uv", "0:a\r\n--B\r\nb"]
  expect response.contents.length == 26 and response.contents.condition == :intact
}

test "boundaries with bare line feeds and padding" {
  expect parts_response("--B \nContent-Range: bytes 0-1/26\n\na\r\n--B--").texts() == ["0:a\r"]
}

test "a multipart body that's cut off anywhere keeps exactly the data that arrived" {
  body = part_of(0, "WX") + part_of(5, "YZ") + "--B--"
  for size in 0..body.size {
    saved = body.first_bytes(size)
    var expected = List<Text>()
    if saved.has('W') {
      expected.push(if saved.has('X') { "0:WX" } else { "0:W" })
    }

    if saved.has('Y') {
      expected.push(if saved.has('Z') { "5:YZ" } else { "5:Y" })
    }

    response = parts_response(saved)
    expect response.texts() == expected and response.contents.condition == :cut_off
  }
}

test "a part of the wrong size is dropped, so that a boundary never passes for data" {
  data = each("", "f", "fghijklmn", "fghijklmnop")
  second = "--B\r\nContent-Range: bytes 5-14/26\r\n\r\n{data}\r\n"
  response = parts_response(part_of(0, "ab") + second + each("--B", "--B--\r\n", part_of(20, "u")))
  expect response.texts() == ["0:ab"]
  expect response.contents.condition == :damaged(:wrong_part_size)
}

test "a short part can't make up its size with the next part" {
  swallowed = "ab\r\n" + without_last(2, part_of(20, "uv"))
  response = parts_response(part_of(0, swallowed).replace("/26", "/99") + "--B--")
  expect response.texts().is_empty()
  expect response.contents.condition == :damaged(:wrong_part_size)
}

test "a short part isn't taken as cut off if the whole body arrived" {
  body = "--B\r\nContent-Range: bytes 0-9/26\r\n\r\nabc"
  response = response_of(multipart_head("Content-Length: {body.size}\r\n") + body)
  expect response.texts().is_empty()
  expect response.contents.condition == :damaged(:wrong_part_size)
}

test "the parts before a damaged header are kept" {
  response = parts_response(part_of(0, "ab") + "--B\r\nContent-Range: bytes 9-1/26\r\n\r\nx")
  expect response.texts() == ["0:ab"] and response.contents.condition == :damaged(:bad_range)
}

test "parts that disagree about the length are all distrusted" {
  body = part_of(0, "ab") + part_of(2, "cd").replace("/26", "/27") + "--B--"
  expect parts_response(body) fails Flaw.contradictory_parts
}
