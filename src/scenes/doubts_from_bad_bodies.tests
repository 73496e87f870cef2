// The doubts that a response casts by its head, when it's skipped for its body.
import server/scenarios { read_file, run_command, write_file }
import ../samples { chunked, dated, partial, v1, v2, weak, whole, without_last }
import ./downloads { Tagging, in_2096 }
import ./helpers { sum_of, undecided_line, with_saved }

fn too_long_download() -> Text {
  file = "x".repeat(100)
  without_last(60, whole(v1 + dated(0), file)) + without_last(10, whole(v1 + dated(1), file))
}

test "a download that's skipped as too long still contradicts a sign-in page" with scenarios {
  with_saved([too_long_download(), whole(dated(9), "Sign in")], () => {
    expect undecided_line()
      == "undecided: b has no strong tag and states a length of 7, but a states 100;"
        + " use --pick or remove the wrong one"
  })
}

test "a version isn't written while a later one is skipped for its chunks" with scenarios {
  later = "HTTP/1.1 200 OK\r\n{v2}{dated(9)}{chunked}\r\n5\r\nne"
  with_saved([whole(v1 + dated(0), "old"), later], () => {
    expect undecided_line()
      == "undecided: a is dated earlier than b, of another version;"
        + " use --pick or remove the wrong one"
  })
}

test "a skipped response doesn't dispute the length or the date of its own tag" with scenarios {
  saved: List<Text> = [
    whole(v1 + dated(0), "old"),
    whole(v1 + dated(9), "too l") + "ong",
    "HTTP/1.1 503 Service Unavailable\r\n{dated(10)}Content-Length: 4\r\n\r\nbusy",
  ]
  with_saved(saved, () => {
    result = run_command("in -o out")
    expect result.exit_code == 0 and read_file("out") == "old"
    expect result.stderr.lines().last() == `complete: wrote 3 bytes to out, from version "v1"`
  })
}

test "a version that casts a doubt is named before a skipped response" with scenarios {
  other = partial(weak + dated(5), 0, "x", "3")
  with_saved([whole(v2 + dated(9), "new") + "!", whole(dated(0), "old"), other], () => {
    expect undecided_line().starts_with("undecided: b is dated earlier than c, ")

    // But a stray page comes before a later date, whichever response shows it.
    write_file("in/d", too_long_download())
    expect undecided_line().contains("b has no strong tag and states a length of 3, but d states")
  })
}

test "a skipped response isn't another version, and doesn't stop a request" with scenarios {
  skipped = whole(v2 + dated(9), "new") + "!"
  with_saved([without_last(2, whole(v1 + each(dated(0), in_2096), "old")), skipped], () => {
    result = run_command("in -o out")
    expect result.exit_code == 1 and result.stdout.starts_with("Range: bytes=1-2\n")
  })
}

// Each way to be skipped for a body alone. `length` is what the head states for the file.
table BadBody   | status: Int | length: Int? | rest: Str {
  long_file     | 200         | 3            | "Content-Length: 3\r\n\r\nabcd"
  long_range    | 206         | 3            | "Content-Range: bytes 0-1/3\r\n\r\nabc"
  long_open     | 206         | none         | "Content-Range: bytes 7-7/*\r\nContent-Length: 1\r\n\r\nab"
  short_range   | 206         | 3            | "Content-Range: bytes 0-1/3\r\n{chunked}\r\n1\r\na\r\n0\r\n\r\n"
  broken_chunks | 206         | 3            | "Content-Range: bytes 0-2/3\r\n{chunked}\r\n1\r\na\r\n1\r\nbc\r\n"
  first_chunk   | 200         | none         | "Content-Length: 9\r\n{chunked}\r\n5\r\nab"
  rival_parts   | 206         | none         | rival_parts_rest
}

const rival_parts_rest = "Content-Type: multipart/byteranges; boundary=B\r\n\r\n"
  + "--B\r\nContent-Range: bytes 0-0/8\r\n\r\na\r\n--B\r\nContent-Range: bytes 1-1/9\r\n\r\nb"

type Second = Int where 0 <= it <= 2
data Heading { tagging: Tagging, second: Second? }

fn Heading.text(self) -> Text {
  @tagging.header + (@second.map(second => dated(second)) else "")
}

test "whatever is wrong with a body, its head can only show a stray page or a later date" (
  own: Heading,
  has_three_bytes: Bool,
  other: Heading,
  body: BadBody,
  has_bad_head: Bool,
) with scenarios {
  contents = if has_three_bytes { "old" } else { "PAGE" }
  flaw = if has_bad_head { "Content-Encoding: a b\r\n" } else { "" }
  skipped = "HTTP/1.1 {body.status} OK\r\n{other.text()}{flaw}{body.rest}"
  is_stray = own.tagging != :strong and body.length is some(length) and length != contents.size
  is_outdated = (other.tagging != own.tagging or other.tagging is :absent)
    and other.second is some(later)
    and (own.second else -1) < later
  with_saved([skipped, whole(own.text(), contents)], () => {
    if has_bad_head or not (is_stray or is_outdated) {
      result = run_command("in -o out")
      expect result.exit_code == 0 and read_file("out") == contents
      expect result.stderr.contains("\nskipped a: ")
      return
    }

    reason = if is_stray { "a length of 4, but a states 3;" } else { " a, of another version" }
    expect undecided_line().contains(reason)
    expect run_command("in -o out --pick a").exit_code == 2 and read_file("out") == "mine"
    expect run_command("in -o out --sha256 {sum_of("other")}").exit_code == 4
    expect run_command("in -o out --pick b").exit_code == 0 and read_file("out") == contents
    expect run_command("in -o summed --sha256 {sum_of(contents)}").exit_code == 0
  })
}
