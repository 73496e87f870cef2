// The downloads and headers that the scenes of several subjects use.
import ../samples {
  alphabet, dated, multipart_head, part_of, partial, v1, v2, weak, whole, without_last,
}

pub fn pieces_of_alphabet() -> List<Text> {
  [
    without_last(20, whole(v1, alphabet)),
    multipart_head(v1) + part_of(4, "efghij") + part_of(20, "uvwxyz") + "--B--\r\n",
    partial(v1, 10, "klmnopqrst"),
  ]
}

pub const sign_in = "<html>Please sign in</html>"
pub const forty_bytes = "abcdefghijklmnopqrstuvwxyz0123456789ABCD"

pub fn first_five_of_forty(tag: Str) -> Text {
  without_last(35, whole(tag + dated(1), forty_bytes))
}

pub fn part_of_hello(start: Int, body: Str) -> Text { partial(v1, start, body, "11") }

pub fn start_of_hello(body: Str) -> Text {
  "HTTP/1.1 200 OK\r\n{v1}Content-Length: 11\r\n\r\n{body}"
}

pub fn parts_of_hello(parts: [(Int, Str)]) -> Text {
  multipart_head(v1) + parts.map(((at, body)) => part_of(at, body, "11")).join("") + "--B--\r\n"
}

pub type Position = Int where 0 <= it <= 25

pub table Tagging | header: Str {
  strong          | "ETag: \"v1\"\r\n"
  weak            | "ETag: W/\"v1\"\r\n"
  malformed       | "ETag: v1\r\n"
  absent          | ""
}

// In the order of time, which isn't the order of their text.
pub table Day | header: Str {
  yesterday   | "Date: Tue, 05 Jan 2027 23:59:59 GMT\r\n"
  today       | "Date: Wed, 06 Jan 2027 00:00:00 GMT\r\n"
  far_ahead   | "Date: Fri, 31 Dec 9999 23:59:59 GMT\r\n"
}

pub const in_2096 = "Date: Tue, 02 Oct 2096 07:06:40 GMT\r\n"

pub type Label = first | second | weak

// Each version has its own contents, so that any mixing shows.
pub table Label.contents(self) -> Str {
  :first  => "abcdefghijklmnopqrstuvwxyz"
  :second => "ABCDEFGHIJKLMNOPQRSTUVWXYZ"
  :weak   => "01234567890123456789012345"
}

pub table Label.header(self) -> Str {
  :first  => v1
  :second => v2
  :weak   => weak
}
