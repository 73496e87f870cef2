import io
import system { FakeDisk }
import ./samples { alphabet, partial, v1, whole, without_last }

with Fs, Disk, FileInfo, FileControl = FakeDisk.new()

fn response_of(saved: Str) -> Response {
  Fs.files["in/saved"] = saved.bytes
  load("in", "saved", Moment.epoch())
}

// Each piece, as its offset and its bytes.
fn Response.texts(self) -> List<Text> {
  @contents.pieces.map(piece => {
    "{piece.span.start}:{@read("in", piece, piece.span).utf8_lossy()}"
  })
}

test "one range" {
  response = response_of(partial(v1, 2, "cde"))
  expect response.texts() == ["2:cde"]
  expect response.contents.length == 26 and response.contents.condition == :intact
}

test "a cut-off body keeps what arrived, and its stated length" {
  response = response_of(without_last(23, whole(v1, alphabet)))
  expect response.texts() == ["0:abc"]
  expect response.contents.length == 26 and response.contents.condition == :cut_off
  expect response_of(without_last(1, partial(v1, 2, "cde"))).texts() == ["2:cd"]
  expect response_of(without_last(3, partial(v1, 2, "cde"))).texts().is_empty()
}

test "a body that just stops states no length" {
  response = response_of("HTTP/1.0 200 OK\r\n\r\nabc")
  expect response.texts() == ["0:abc"]
  expect response.contents.length is none and response.contents.condition == :unsure
}

test "a body that's too long isn't trusted" {
  expect response_of(each(whole(v1, "abc"), partial(v1, 2, "cde")) + "\n") fails Flaw.too_long
}

test "a response that's replaced after it was parsed isn't read" {
  response = response_of(partial(v1, 2, "cde"))
  io.save("in/saved", partial("ETag: \"v2\"\r\n", 2, "CDE"))
  expect response.texts() fails io.Error { reason: :changed, .. }
}
