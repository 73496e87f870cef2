// Responses that had another appended, and files that only look as if they had.
import server/scenarios { CommandResult, read_file, run_command }
import ../samples {
  alphabet, chunked, dated, in_chunks, multipart_head, part_of, partial, v1, v2, whole,
  without_last,
}
import ./downloads { sign_in }
import ./helpers { serve, sum_of, with_saved }

test "a new version that was appended to a cut-off response isn't mixed into it" with scenarios {
  file = alphabet.repeat(10)
  appended = without_last(250, whole(v2 + dated(2), file.upper_ascii()))
  with_saved([without_last(250, whole(v1 + dated(1), file)) + appended], () => {
    serve(run_command("in -o out").stdout, file)
    expect run_command("in -o out").exit_code == 0 and read_file("out") == file
  })
}

test "a download that had a retry appended still contradicts a sign-in page" with scenarios {
  attempt = without_last(250, whole(v1 + dated(1), alphabet.repeat(10)))
  with_saved([attempt + attempt, whole(dated(9), sign_in)], () => {
    expect run_command("in -o out").exit_code == 4 and read_file("out") is none
  })
}

// A log of HTTP traffic, whose entry is dated after any response that `dated` gives.
const log = "HTTP/1.1 200 OK\r\nDate: Wed, 06 Jan 2027 10:02:00 GMT\r\n\r\nhi"

test "a file that looks like an appended response is written if it matches" with scenarios {
  with_saved([whole(v1 + dated(0), log)], () => {
    expect run_command("in -o out --sha256 {sum_of(log)}" + each("", " --pick a"))
      == CommandResult {
        stderr: """
          version "v1": 58 of 58 bytes, dated Wed, 06 Jan 2027 10:00:00 GMT
            a: 0-57
          complete: wrote 58 bytes to out, from version "v1"; sha256 matches

          """,
      }

    expect read_file("out") == log
  })
}

test "without a match, a file that holds a recent head is taken for an appended response"
    with scenarios {
  with_saved([whole(v1 + dated(0), log)], () => {
    result = run_command("in -o out" + each("", " --pick a") + each("", " --sha256 {sum_of("")}"))
    expect result == run_command("in -o out") and read_file("out") is none
    expect result.exit_code == 1 and result.stdout.starts_with("Range: bytes=0-57\n")
  })
}

test "a checksum doesn't let an appended response pass for data" with scenarios {
  file = "x".repeat(200)
  saved =
    without_last(99, whole(v1 + dated(0), file)) + without_last(190, whole(v1 + dated(9), file))
  with_saved([saved], () => {
    result = run_command("in -o out --sha256 {sum_of(file)}")
    expect result.exit_code == 1 and read_file("out") is none
    expect result.stdout == "Range: bytes=0-199\nIf-Range: \"v1\"\nAccept-Encoding: identity\n"
    expect result.stderr.lines()[1]
      == "  a: no bytes (the rest is dropped: another response was appended to it;"
        + " save each in a file of its own)"
  })
}

test "a version that matches at the first try comes before one that needs the second"
    with scenarios {
  with_saved([whole(v1 + dated(0), log), whole(v2, log)], () => {
    result = run_command("in -o out --sha256 {sum_of(log)}")
    expect result.stderr.ends_with("from version \"v2\"; sha256 matches\n")
    expect result.stderr.contains("\n  a: no bytes (")
    expect run_command("in -o out --sha256 {sum_of(log)} --pick a").stderr
      .ends_with("from version \"v1\"; sha256 matches\n")
  })
}

test "with --pick, no other version gets a second try for the checksum" with scenarios {
  with_saved([whole(v1 + dated(0), log), whole(v2, "other")], () => {
    expect run_command("in -o out --sha256 {sum_of(log)} --pick b").exit_code == 5
    expect read_file("out") is none
  })
}

table Entry | text: Str {
  later     | log
  tagged    | "HTTP/1.1 200 OK\r\nETag: \"v1\"\r\n\r\n"
  earlier   | "HTTP/1.1 200 OK\r\nDate: Tue, 05 Jan 2027 10:00:00 GMT\r\n\r\n"
  plain     | "GET / HTTP/1.1\r\n\r\n"
}

type Entries = List<Entry> where 1 <= it.size <= 3
type Delivery = sized | cut_off | unsized | chunked | multipart

// A response with the file's first `held` bytes.
fn Delivery.saved(self, headers: Str, file: Str, held: Int) -> Text {
  start = file[..held]
  match self {
    :sized => partial(headers, 0, start, "{file.size}")
    :cut_off => without_last(file.size - held, whole(headers, file))
    :unsized => "HTTP/1.1 200 OK\r\n{headers}\r\n{start}"
    :chunked => "HTTP/1.1 200 OK\r\n{headers}{chunked}\r\n{without_last(5, in_chunks(start, 99))}"
    :multipart => multipart_head(headers) + part_of(0, start, "*") + "--B--"
  }
}

test "whatever my file holds, and however it came, its checksum gets it written" (
  entries: Entries,
  is_dated: Bool,
  delivery: Delivery,
  split: u8,
  has_faulty: Bool,
  is_picked: Bool,
) with scenarios {
  file = entries.map(entry => entry.text).join("") + "end"
  held = file.size - 1 - Int(split) % (file.size - 1)
  headers = v1 + if is_dated { dated(0) } else { "" }
  var saved: List<Text> = [
    whole(v2 + dated(1), log + "of another version"),
    delivery.saved(headers, file, held),
    partial(headers, held, file[held..], "{file.size}"),
  ]
  if has_faulty { saved.push(partial(headers, 0, "#", "*")) }
  with_saved(saved, () => {
    option = if is_picked { "--pick b" } else { "" }
    result = run_command("in -o out --sha256 {sum_of(file)} {option}")
    expect result.exit_code == 0 and read_file("out") == file
    expect result.stderr.contains("\n  a: no bytes (")
    expect result.stderr.contains("\n  b: 0-{held - 1}")
    expect result.stderr.contains("\n  c: {held}-{file.size - 1}\n")
    expect result.stderr.contains("conflict at offset 0: ") == has_faulty
    expect result.stderr.ends_with(" with d overruled\n") == has_faulty
  })
}
