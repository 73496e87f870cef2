// Downloads that state no length, and the 416 that an empty one gets.
import server/scenarios { CommandResult, read_file, run_command, write_file }
import ../samples { alphabet, dated, partial, unsatisfiable, v1, whole }
import ./downloads { Position }
import ./helpers { serve, with_saved }

type Stretches = List<(Position, Position)> where 1 <= it.size <= 4

test "with no stated length, nothing is written until one round of requests has been answered" (
  stretches: Stretches,
  has_everything: Bool,
) with scenarios {
  var saved = stretches.map(((from, to)) => {
    partial(v1, min(from, to), alphabet[min(from, to)..max(from, to) + 1], "*")
  })

  if has_everything { saved.push("HTTP/1.1 200 OK\r\n{v1}\r\n{alphabet}") }
  with_saved(saved, () => {
    result = run_command("in -o out")
    expect result.exit_code == 1 and read_file("out") is none
    expect result.stdout.starts_with("Range: ")
    serve(result.stdout, alphabet)
    expect run_command("in -o out").exit_code == 0 and read_file("out") == alphabet
  })
}

test "a 416 finishes an empty file whose length wasn't stated" with scenarios {
  reply = unsatisfiable("{v1}{dated(1)}Content-Length: 13\r\n", "no such range")
  with_saved(["HTTP/1.1 200 OK\r\n{v1}{dated(0)}\r\n", reply], () => {
    expect run_command("in -o out") == CommandResult {
      stderr: """
        version "v1": 0 of 0 bytes, dated Wed, 06 Jan 2027 10:00:01 GMT
          a: no bytes (may be cut off)
          b: no bytes
        complete: wrote 0 bytes to out, from version "v1"

        """,
    }

    expect read_file("out") == ""
  })
}

test "a 416 conflicts with any byte or other length under its tag" with scenarios {
  headers = v1 + dated(0) + each("", "Content-Encoding: gzip\r\n")
  download = each(whole(headers, "abc"), partial(headers, 0, "a", "*"))
  reply = unsatisfiable(v1 + dated(1) + each("", "Content-Encoding: gzip\r\n"))
  with_saved([download, reply], () => {
    write_file("out", "mine")
    expect run_command("in -o out").exit_code == 3 and read_file("out") == "mine"
  })
}

// The body of a 416, with the headers that describe it.
table ErrorPage | headers: Str                     | body: Str {
  missing       | ""                               | ""
  cut_off       | "Content-Length: 9\r\n"          | "no"
  too_long      | "Content-Length: 1\r\n"          | "no"
  bad_length    | "Content-Length: many\r\n"       | "no"
  bad_chunks    | "Transfer-Encoding: chunked\r\n" | "1\r\nno\r\n"
  multipart     | "Content-Type: multipart/byteranges; boundary=B\r\n" | "--B--\r\n"
  compressed    | "Content-Encoding: br\r\n"       | "no"
  response      | ""                               | "HTTP/1.1 200 OK\r\nDate: Wed, 06 Jan 2027 10:00:09 GMT\r\n\r\n"
}

type TinySize = Int where 0 <= it <= 2

test "however short a file with no stated length is, one answer finishes it" (
  size: TinySize,
  held: TinySize,
  is_encoded: Bool,
  page: ErrorPage,
  is_listed_first: Bool,
) with scenarios {
  contents = alphabet[..size]
  headers = v1 + if is_encoded { "Content-Encoding: gzip\r\n" } else { "" }
  with_saved(["HTTP/1.1 200 OK\r\n{headers}\r\n{contents.first_bytes(held)}"], () => {
    asked = run_command("in -o out").stdout.lines()[0]
    start = asked.trim_prefix("Range: bytes=").trim_suffix("-").to_int()
      else panic("the request is for an open-ended range")
    reply = if start < size {
      partial(headers, start, contents[start..], "{size}")
    } else {
      unsatisfiable(v1 + dated(1) + page.headers, page.body)
    }

    write_file(if is_listed_first { "in/0" } else { "in/z" }, reply)
    expect run_command("in -o out").exit_code == 0 and read_file("out") == contents
    expect run_command("in -o picked --pick a").exit_code == 0 and read_file("picked") == contents
  })
}
