// How an appended response is noticed. scenes/appended.tests has what a run then does.
import io
import system { FakeDisk }
import ./bodies { Layout, block_size }
import ./response_heads
import ./flaws { Flaw }
import ./responses { Contents, Response, pieces_of, response_of }
import ./samples {
  alphabet, chunked, date_header, dated, in_chunks, multipart_head, part_of, partial, v1, v2, whole,
  without_last,
}

with Fs, Disk, FileInfo, FileControl = FakeDisk.new()

fn day(number: Int) -> Moment { Moment.epoch() + 24h * number }

// The response is dated on day 1.
fn is_noticed(body: Str, saved_on_day: Int) -> Bool {
  text = whole(v1 + date_header(day(1)), body)
  Fs.files["saved"] = text.bytes
  file = io.open("saved")
  layout = Layout.between(0, text.size)
  saved = Body { file, layout }
  is_in_body(saved, response_heads.read(saved, Moment.epoch()), day(saved_on_day), true)
}

test "a head is an appended one if it's dated between the response and the day after the save" {
  number = each(0..10)
  head = whole(v2 + date_header(day(number)), "")
  expect is_noticed(head, saved_on_day: 7) == (1 <= number <= 8)
  expect is_noticed(head, saved_on_day: 0) == (1 <= number <= 2)
}

test "an appended head is noticed where it straddles two blocks" {
  before = "x".repeat(block_size - each(0, 1, 4, 20, 50))
  expect is_noticed(before + whole(date_header(day(1)), ""), saved_on_day: 1)
}

// It's taken for an appended response, so that only its length counts.
fn has_only_length(response: Response) -> Bool {
  response.contents is Contents { pieces: [], length: some(1000), condition: :appended(_) }
}

test "a retry that was appended to a cut-off response doesn't pass for its data" {
  first = without_last(990, whole(v1, "a".repeat(1000)))
  expect has_only_length(response_of(first + partial(v1, 10, "aaa", "1000")))
  expect response_of(first + `{"version": "v1"}`).contents.condition == :cut_off
}

test "an appended retry is noticed however its ETag header is spaced" {
  header = each("ETag:", "etag:\t", "ETAG:  ", "ETag:\r\n ") + "\"v1\"\r\n"
  first = without_last(990, whole(header + each("", dated(5)), "a".repeat(1000)))
  expect has_only_length(response_of(first + partial(header, 10, "aaa", "1000")))
  expect response_of(first + "\nX-ETag: \"v1\"").contents.condition == :cut_off
}

// A response of each kind for a file of 260 bytes, which leaves room for another inside it.
fn each_kind(headers: Str, file: Str) -> Text {
  parts = part_of(0, file[..200], "260") + part_of(250, file[250..], "260") + "--B--"
  each(
    whole(headers, file),
    "HTTP/2 200 \r\n{headers}\r\n{file}",
    partial(headers, 10, file[10..], "260"),
    "HTTP/1.1 200 OK\r\n{headers}{chunked}\r\n{in_chunks(file, 130)}",
    multipart_head(headers) + parts,
  )
}

test "whatever response is appended, wherever a body was cut off, only the file's bytes are kept" {
  set_time_limit(120s)
  file = alphabet.repeat(10)
  (date, is_newer, next) = match each(0..6) {
    0 => (dated(5), true, each_kind(v1 + dated(6), file))
    1 => (dated(5), true, each_kind(v2 + dated(5), file.upper_ascii()))
    2 => (dated(5), true, "HTTP/1.1 503 Busy\r\n{dated(6)}\r\ntry later")
    3 => (dated(5), true, "curl: (18) transfer closed\n" + whole(dated(6), "Please sign in"))
    4 => (dated(5), false, each_kind(v1 + dated(4), file))
    else => ("", false, each_kind(v2, file.upper_ascii()))
  }

  first = each_kind(v1 + date, file)
  first_body = (first.find_bytes("\r\n\r\n") else panic("it has a head")) + 4
  next_body = (next.find_bytes("\r\n\r\n") else panic("it has a head")) + 4
  for cut in first_body..=first.size {
    for appended in [next[..next_body + 5], next[..]] {
      response = response_of(first[..cut] + appended) catch Flaw(_) { continue }

      // A file may hold a response that isn't newer than itself, so if all the sizes fit too,
      // this is what a server could have sent.
      if not is_newer and response.contents.condition is :intact { continue }
      expect pieces_of(response) == response.contents.pieces.map(piece => {
        "{piece.span.start}:{file.slice(piece.span.start, piece.span.end) else ""}"
      })
    }
  }
}

test "an archive of responses is kept, whole or cut off, though some have wrong dates" {
  archive = whole(v2 + each(dated(4), "", "Date: Fri, 31 Dec 9999 23:59:59 GMT\r\n"), "old")
    + "\r\n{dated(6)}\r\n"
  saved = whole(v1 + dated(5), archive + "x")
  expect pieces_of(response_of(saved)) == ["0:{archive}x"]
  expect pieces_of(response_of(without_last(1, saved))) == ["0:{archive}"]
}

test "a file that arrives whole may contain its own tag" {
  file = whole(v1, "example")
  expect pieces_of(response_of(whole(v1 + each(dated(5), ""), file))) == ["0:{file}"]
}
