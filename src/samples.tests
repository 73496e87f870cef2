// Saved responses for the tests.
import io
import time
import ./plans { Plan }
import ./responses { Response }
import ./versions

pub const alphabet = "abcdefghijklmnopqrstuvwxyz"

// A 206 response with `body` at `start`. `headers` are whole lines.
pub fn partial(headers: Str, start: Int, body: Str, length: Str = "26") -> Text {
  "HTTP/1.1 206 Partial Content\r\n{headers}Content-Length: {body.size}\r\n"
    + "Content-Range: bytes {start}-{start + body.size - 1}/{length}\r\n\r\n{body}"
}

pub fn whole(headers: Str, body: Str) -> Text {
  "HTTP/1.1 200 OK\r\n{headers}Content-Length: {body.size}\r\n\r\n{body}"
}

// What a server replies when it's asked for any range of an empty file.
pub fn unsatisfiable(headers: Str, body: Str = "") -> Text {
  "HTTP/1.1 416 Range Not Satisfiable\r\n{headers}Content-Range: bytes */0\r\n\r\n{body}"
}

pub fn multipart_head(headers: Str) -> Text {
  "HTTP/1.1 206 Partial Content\r\n{headers}Content-Type: multipart/byteranges; boundary=B\r\n\r\n"
}

pub fn part_of(start: Int, body: Str, length: Str = "26") -> Text {
  "--B\r\nContent-Range: bytes {start}-{start + body.size - 1}/{length}\r\n\r\n{body}\r\n"
}

pub const chunked = "Transfer-Encoding: chunked\r\n"

pub fn in_chunks(body: Str, chunk_size: Int) -> Text {
  var encoded = ""
  for chunk in body.bytes.chunks(chunk_size) {
    encoded.add("{chunk.size.hex(1)}\r\n{chunk.utf8_lossy()}\r\n")
  }

  encoded + "0\r\n\r\n"
}

pub fn without_last(count: Int, text: Str) -> Text { text.first_bytes(text.size - count) }

pub const v1 = "ETag: \"v1\"\r\n"
pub const v2 = "ETag: \"v2\"\r\n"
pub const weak = "ETag: W/\"v1\"\r\n"

pub fn date_header(moment: Moment) -> Text { "Date: {time.format_http(moment)}\r\n" }

// A Date header for this many seconds after 10:00:00 on Wednesday, 6 January 2027.
pub fn dated(second: Int) -> Text { date_header(Moment.from_seconds(1_799_229_600 + second)) }

// Saves the responses in the folder "in", with their indexes as names, and reads them back.
pub fn load_all(saved: [Text]) -> List<Response> {
  io.make_folders("in")
  var loaded = List<Response>()
  for index, text in saved {
    io.save("in/{index}", text)
    loaded.push(responses.load("in", "{index}", :auto, Moment.epoch()))
  }

  loaded
}

// The plan for the version that the first of these responses is in.
pub fn plan_of(saved: [Text]) -> Plan { Plan(versions.group(load_all(saved))[0]) }
