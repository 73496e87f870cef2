// Plain runs of the real main, on a simulated machine. The folder scenes has the other runs, in a
// file for each subject.
import server/scenarios { CommandResult, read_file, run_command, write_file }
import ./samples {
  alphabet, chunked, in_chunks, multipart_head, part_of, partial, v1, weak, whole, without_last,
}
import ./scenes/downloads { pieces_of_alphabet }
import ./scenes/helpers { Ending, ending_of, with_saved }

test "pieces of every kind make the file" with scenarios {
  with_saved(pieces_of_alphabet(), () => {
    expect run_command("in -o out") == CommandResult {
      stderr: """
        version "v1": 26 of 26 bytes
          a: 0-5 (cut off)
          b: 4-9, 20-25
          c: 10-19
        complete: wrote 26 bytes to out, from version "v1"

        """,
    }

    expect read_file("out") == alphabet
  })
}

fn cut_off_parts() -> Text {
  multipart_head(v1) + part_of(0, "abcd") + without_last(9, part_of(10, "klmnopqrst"))
}

test "cut-off parts, redirected chunks and an HTTP/2 range make the file" with scenarios {
  saved: List<Text> = [
    cut_off_parts(),
    "HTTP/1.1 302 Found\r\nETag: \"moved\"\r\nLocation: /f\r\n\r\n"
      + "HTTP/1.1 206 Partial Content\r\n{v1}{chunked}Content-Range: bytes 3-9/26\r\n\r\n"
      + in_chunks("defghij", 4),
    "HTTP/2 206 \r\netag: \"v1\"\r\ncontent-range: bytes 13-25/26\r\n\r\nnopqrstuvwxyz",
  ]
  with_saved(saved, () => {
    last_line = `complete: wrote 26 bytes to out, from version "v1"`
    expect ending_of() == Ending { exit_code: 0, last_line, file: alphabet }
  })
}

test "what cut-off parts lack is asked for in one request" with scenarios {
  with_saved([cut_off_parts()], () => {
    result = run_command("in -o out")
    expect result.exit_code == 1 and result.stderr.contains("a: 0-3, 10-12 (cut off)")
    expect result.stdout == "Range: bytes=4-9,13-25\nIf-Range: \"v1\"\nAccept-Encoding: identity\n"
  })
}

test "an incomplete download prints requests, and leaves an existing output alone" with scenarios {
  with_saved(pieces_of_alphabet()[..2], () => {
    write_file("out", "old")
    result = run_command("in -o out")
    expect result.exit_code == 1 and read_file("out") == "old"
    expect result.stdout == "Range: bytes=10-19\nIf-Range: \"v1\"\nAccept-Encoding: identity\n"
  })
}

test "every version is reported, and every file that's skipped" with scenarios {
  saved: List<Text> = [
    partial(v1 + "Date: Wed, 06 Jan 2027 10:00:00 GMT\r\n", 0, "abc"),
    partial(weak, 3, "d", "*"),
    "HTTP/1.1 503 Busy\r\n\r\n",
  ]
  with_saved(saved, () => {
    write_file("in/new\nline", "notes")
    write_file("in/sub/x", "")
    expect run_command("in -o out").stderr == """
      version "v1": 3 of 26 bytes, dated Wed, 06 Jan 2027 10:00:00 GMT
        a: 0-2
        missing: 3-25
      b alone (weak tag W/"v1"): 1 byte, length unknown
        b: 3-3
        missing: 0-2
      skipped c: its status is 503, not 200 or 206
      skipped new\u{fffd}line: it doesn't begin with an HTTP status line
      skipped sub: it isn't a regular file
      incomplete: version "v1"; 1 request for the rest

      """
  })
}

test "a download through a proxy that answers CONNECT with 200 OK is written" with scenarios {
  with_saved(["HTTP/1.1 200 OK\r\n\r\n" + whole(v1, alphabet)], () => {
    expect run_command("in -o out").exit_code == 0 and read_file("out") == alphabet
  })
}

test "a proxy's reply with nothing after it isn't an empty download" with scenarios {
  with_saved(["HTTP/1.1 200 Connection established\r\nContent-Length: 0\r\n\r\n"], () => {
    write_file("out", "old")
    expect run_command("in -o out").exit_code == 1 and read_file("out") == "old"
  })
}

test "a missing folder is an error" with scenarios {
  with_saved([], () => {
    expect run_command("x -o out")
      == CommandResult { exit_code: 2, stderr: "assemble: \"x\": no such file or folder\n" }
  })
}
