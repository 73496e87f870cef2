// These tests run the real main on a simulated machine.
import file_details
import io
import shlex
import server/scenarios {
  CommandResult, check_all_or_nothing, check_concurrent, read_file, run_command, write_file,
}
import ./damage { Damage, Shape }
import ./samples {
  alphabet, chunked, in_chunks, multipart_head, part_of, partial, v1, weak, whole, without_last,
}
import ./scenes/downloads { part_of_hello, pieces_of_alphabet, start_of_hello }
import ./scenes/helpers { serve, with_saved }

test "pieces of every kind make the file" with scenarios {
  with_saved(pieces_of_alphabet(), () => {
    expect run_command("in -o out") == CommandResult {
      stderr: """
        version "v1": 26 of 26 bytes
          a: 0-5 (cut off)
          b: 4-9, 20-25
          c: 10-19
        complete: wrote 26 bytes to out, from version "v1"

        """,
    }

    expect read_file("out") == alphabet
  })
}

test "an incomplete download prints requests, and leaves an existing output alone" with scenarios {
  with_saved(pieces_of_alphabet()[..2], () => {
    write_file("out", "old")
    result = run_command("in -o out")
    expect result.exit_code == 1 and read_file("out") == "old"
    expect result.stdout == "Range: bytes=10-19\nIf-Range: \"v1\"\nAccept-Encoding: identity\n"
  })
}

test "every version is reported, and every file that's skipped" with scenarios {
  saved: List<Text> = [
    partial(v1 + "Date: Wed, 06 Jan 2027 10:00:00 GMT\r\n", 0, "abc"),
    partial(weak, 3, "d", "*"),
    "HTTP/1.1 503 Busy\r\n\r\n",
  ]
  with_saved(saved, () => {
    write_file("in/new\nline", "notes")
    write_file("in/sub/x", "")
    expect run_command("in -o out").stderr == """
      version "v1": 3 of 26 bytes, dated Wed, 06 Jan 2027 10:00:00 GMT
        a: 0-2
        missing: 3-25
      b alone (weak tag W/"v1"): 1 byte, length unknown
        b: 3-3
        missing: 0-2
      skipped c: its status is 503, not 200 or 206
      skipped new\u{fffd}line: it doesn't begin with an HTTP status line
      skipped sub: it isn't a regular file
      incomplete: version "v1"; 1 request for the rest

      """
  })
}

test "a download through a proxy that answers CONNECT with 200 OK is written" with scenarios {
  with_saved(["HTTP/1.1 200 OK\r\n\r\n" + whole(v1, alphabet)], () => {
    expect run_command("in -o out").exit_code == 0 and read_file("out") == alphabet
  })
}

test "a proxy's reply with nothing after it isn't an empty download" with scenarios {
  with_saved(["HTTP/1.1 200 Connection established\r\nContent-Length: 0\r\n\r\n"], () => {
    write_file("out", "old")
    expect run_command("in -o out").exit_code == 1 and read_file("out") == "old"
  })
}

test "a URL makes whole requests, or curl commands" with scenarios {
  with_saved(["junk"], () => {
    write_file("in/follow-up-001.http", "")
    expect run_command("in -o out --url http://example.com/f").stdout
      == "GET /f HTTP/1.1\r\nHost: example.com\r\nAccept-Encoding: identity\r\n\r\n"
    expect run_command("in -o out --url http://example.com/f --curl").stdout
      == "(set -C; curl -gisSL --raw -H 'Accept-Encoding: identity' http://example.com/f"
        + " > in/follow-up-002.http)\n"
    expect run_command("in -o out " + each("--curl", "--url f", "--max-ranges 0")).exit_code == 2
  })
}

test "each curl command is one that the shell refuses if its name is taken" with scenarios {
  with_saved([], () => {
    write_file("in/follow-up-001.http", partial(v1, 4, "o w", "11"))
    result = run_command("in -o out --url 'https://example.com/f?a=1&b=2' --curl --max-ranges 1")
    rest = `-H 'If-Range: "v1"' -H 'Accept-Encoding: identity' 'https://example.com/f?a=1&b=2'`
    expect result.stdout
      == "(set -C; curl -gisSL --raw -H 'Range: bytes=0-3' {rest} > in/follow-up-002.http)\n"
        + "(set -C; curl -gisSL --raw -H 'Range: bytes=7-10' {rest} > in/follow-up-003.http)\n"
    expect result.exit_code == 1 and result.stderr.contains("2 requests for the rest")
  })
}

test "the output can't replace a response" with scenarios {
  with_saved([whole(v1, alphabet)], () => {
    expect run_command(each("in -o in/a", "in -o in/new", "in -o ./in/../in/a")) == CommandResult {
      exit_code: 2,
      stderr: "assemble: --out can't be inside the folder of responses\n",
    }

    expect read_file("in/a") == whole(v1, alphabet)
  })
}

fn make_link(at: Path, target: Path) {
  scenarios.main_host().run_function(() => {
    file_details.make_symlink(target, at) catch e { panic("{e}") }
  })
}

test "an output that's a link to a new name among the responses is refused" with scenarios {
  with_saved([whole(v1, alphabet)], () => {
    make_link("out", "in/fresh")
    expect run_command("in -o out") == CommandResult {
      exit_code: 2,
      stderr: "assemble: --out is a link to a name that doesn't exist\n",
    }

    expect read_file("in/fresh") is none
  })
}

test "wherever links lead, only an existing file outside the folder is written" with scenarios {
  target: Path = each("kept", "fresh", "in/a", "in/fresh", "alias/fresh", "in/a/x", "nowhere/x")
  is_complete = each(true, false)
  saved = without_last(if is_complete { 0 } else { 1 }, whole(v1, alphabet))
  with_saved([copy saved], () => {
    write_file("kept", "mine")
    make_link("alias", "in")
    make_link("link", target)
    make_link("chain", "link")
    result = run_command("in -o " + each("link", "chain"))
    names = scenarios.main_host().run_function(() => io.list_names("in") catch e { panic("{e}") })
    expect names == ["a"] and read_file("in/a") == saved and read_file("fresh") is none
    if target.display() != "kept" {
      expect result.exit_code == 2 and result.stdout == ""
    } else if is_complete {
      expect result.exit_code == 0 and read_file("kept") == alphabet
    } else {
      expect result.exit_code == 1 and read_file("kept") == "mine"
    }
  })
}

test "a missing folder is an error" with scenarios {
  with_saved([], () => {
    expect run_command("x -o out")
      == CommandResult { exit_code: 2, stderr: "assemble: \"x\": no such file or folder\n" }
  })
}

test "whatever fails, the output is the old file or the whole new one" with scenarios {
  with_saved(pieces_of_alphabet(), () => {
    write_file("out", "old")
    check_all_or_nothing("in -o out")
  })
}

test "two runs at once act as if one ran after the other" with scenarios {
  with_saved(pieces_of_alphabet(), () => check_concurrent("in -o out", "in -o out"))
}

// The sound response shares its tag with the damaged one, so damage to the data has to be noticed.
test "one damaged byte never panics, and never makes a wrong file" (
  is_chunked: Bool,
  position: u8,
  new_byte: u8?,
) with scenarios {
  parts = part_of(4, "efghij") + part_of(20, "uvwxyz") + "--B--\r\n"
  text = if is_chunked {
    multipart_head(v1 + chunked) + in_chunks(parts, 40)
  } else {
    multipart_head(v1) + parts
  }

  var damaged = copy text.bytes
  index = Int(position) % damaged.size
  if new_byte is some(byte) { damaged[index] = byte } else { damaged.truncate(index) }
  with_saved([whole(v1, alphabet)], () => {
    write_file("in/damaged", damaged)
    result = run_command("in -o out")
    if result.stderr.contains("conflict") and result.exit_code == 3 {
      expect read_file("out") is none
    } else {
      expect result.exit_code == 0 and read_file("out") == alphabet
    }
  })
}

test "damage to bytes that only one response holds makes a wrong file only if it can't be seen" (
  shape: Shape,
  damage: Damage,
  position: u8,
) with scenarios {
  sound = shape.saved(alphabet)

  // Drawn numbers lean small, so this counts from the end, where the body is.
  damaged = damage.apply(sound, sound.size - 1 - Int(position) % sound.size)
  with_saved([copy damaged], () => {
    var result = run_command("in -o out")
    if result.exit_code == 1 {
      serve(result.stdout, alphabet)
      result = run_command("in -o out")
    }

    if read_file("out") is some(file) {
      expect result.exit_code == 0 and (file == alphabet or shape.could_send(file, damaged))
    } else {
      // The damage altered the length or the bytes, so that the server's replies don't fit.
      expect damage is not :cut and result.exit_code is 1 | 3
    }
  })
}

fn run_with_headers(given: [Text], options: Str = "") -> CommandResult {
  words = given.map(header => "--header {shlex.quote(header)}").join(" ")
  run_command("in -o out {words} {options}")
}

const rest_of_hello = "Range: bytes=5-10\nIf-Range: \"v1\"\nAccept-Encoding: identity\n"

test "my header comes after the request's own, and doesn't change the report" with scenarios {
  with_saved([start_of_hello("hello")], () => {
    expect run_with_headers(["Cookie: s=1; t=2"]) == CommandResult {
      exit_code: 1,
      stdout: rest_of_hello + "Cookie: s=1; t=2\n",
      stderr: run_command("in -o out").stderr,
    }

    expect run_with_headers(["-X: 1"]).stdout == rest_of_hello + "-X: 1\n"
  })
}

test "every request has my headers, spelled as I gave them" with scenarios {
  with_saved([part_of_hello(4, "o w")], () => {
    result = run_with_headers(
      ["authorization:Bearer a:b", "Referer: \t https://example.com/get  "],
      "--max-ranges 1",
    )
    others = "If-Range: \"v1\"\nAccept-Encoding: identity\n"
      + "authorization: Bearer a:b\nReferer: https://example.com/get\n"
    expect result.stdout == "Range: bytes=0-3\n{others}\nRange: bytes=7-10\n{others}"
    expect result.exit_code == 1 and result.stderr.contains("2 requests for the rest")
  })
}

test "my Host replaces the URL's" with scenarios {
  with_saved([start_of_hello("hello")], () => {
    given: List<Text> = ["host: files.example.com", "Cookie: s=1"]
    result = run_with_headers(given, "--url http://192.0.2.7:8080/f.zip")
    expect result.exit_code == 1
    expect result.stdout
      == "GET /f.zip HTTP/1.1\r\nRange: bytes=5-10\r\nIf-Range: \"v1\"\r\n"
        + "Accept-Encoding: identity\r\nhost: files.example.com\r\nCookie: s=1\r\n\r\n"
  })
}

test "curl gets my header quoted" with scenarios {
  with_saved([start_of_hello("hello")], () => {
    result = run_with_headers(["Cookie: s=it's $(id)"], "--url https://example.com/f.zip --curl")
    expect result.exit_code == 1
    expect result.stdout
      == `(set -C; curl -gisSL --raw -H 'Range: bytes=5-10' -H 'If-Range: "v1"'`
        + ` -H 'Accept-Encoding: identity' -H 'Cookie: s=it'\''s $(id)' https://example.com/f.zip`
        + " > in/follow-up-001.http)\n"
  })
}

test "a request for the whole file has my headers, repeats included" with scenarios {
  with_saved([each(without_last(6, whole(weak, "hello world")), "junk")], () => {
    result = run_with_headers(["X-Api_Key2: one", "X-Api_Key2: two"])
    expect result.stdout == "Accept-Encoding: identity\nX-Api_Key2: one\nX-Api_Key2: two\n"
    expect result.exit_code == 1 and result.stderr.contains("1 request for the whole file")
  })
}

test "a refused header stops the run, and isn't shown" with scenarios {
  (refused, problem) = each(
    ("Cookie: s=1\r\nX-Other: 2", "has a control character in its value"),
    ("Authorization:  ", "has no value"),
    ("Bearer secret:1", "needs a name of only ASCII letters, digits, hyphens and underscores"),
    ("--secret", "has no colon after its name"),
    ("", "has no colon after its name"),
  )
  with_saved([start_of_hello(each("hello", "hello world"))], () => {
    expect run_with_headers(["Cookie: s=1", refused])
      == CommandResult { exit_code: 2, stderr: "assemble: --header number 2 {problem}\n" }
    expect read_file("out") is none
  })
}

test "my headers don't affect what's written" with scenarios {
  with_saved([whole(v1, "hello world")], () => {
    result = run_with_headers([each("Cookie: s=1", "Range: bytes=0-1", "Accept-Encoding: gzip")])
    expect result.exit_code == 0 and read_file("out") == "hello world"
    expect result == run_command("in -o out")
  })
}

fn left_out(name: Str) -> Text {
  "left out --header {name} where it would change which bytes are asked for"
}

test "my headers can't change which bytes of the rest are asked for" with scenarios {
  (name, value) = each(("range", "bytes=0-"), ("If-Range", `"v0"`), ("ACCEPT-ENCODING", "gzip, br"))
  with_saved([start_of_hello("hello")], () => {
    result = run_with_headers(["{name}: {value}", "Cookie: s=1"])
    expect result.exit_code == 1 and result.stdout == rest_of_hello + "Cookie: s=1\n"
    expect result.stderr.lines()[3..]
      == [left_out(name), `incomplete: version "v1"; 1 request for the rest`]
  })
}

test "a header that asks for the same bytes replaces the request's own" with scenarios {
  with_saved([start_of_hello("hello")], () => {
    result = run_with_headers([`if-range: "v1"`, "range: bytes=5-10"])
    expect result.stdout == "Accept-Encoding: identity\nif-range: \"v1\"\nrange: bytes=5-10\n"
    expect not result.stderr.contains("left out")
  })
}

test "the whole file isn't asked for in another encoding, or in part" with scenarios {
  with_saved(["junk"], () => {
    result = run_with_headers([
      "accept-encoding: gzip",
      "Range: bytes=3-",
      `If-Range: "v0"`,
      "ACCEPT-ENCODING: identity",
    ])
    expect result.stdout == "If-Range: \"v0\"\nACCEPT-ENCODING: identity\n"
    expect result.stderr.lines().filter(line => line.starts_with("left"))
      == [left_out("accept-encoding"), left_out("Range")]
  })
}

test "my browser's encodings don't get me the whole file compressed" with scenarios {
  with_saved([without_last(6, whole(weak, "hello world"))], () => {
    result = run_with_headers([
      "Accept-Encoding: gzip, deflate, br, zstd",
      "Cookie: s=1",
      `If-None-Match: W/"v1"`,
    ])
    expect result.exit_code == 1 and result.stdout == "Accept-Encoding: identity\nCookie: s=1\n"
    expect result.stderr.lines()[3..5] == [left_out("Accept-Encoding"), left_out("If-None-Match")]
  })
}

test "my browser's conditions don't get me a 304" with scenarios {
  with_saved([start_of_hello("hello")], () => {
    result = run_with_headers([
      `IF-NONE-MATCH: "v1"`,
      "Cookie: s=1",
      "if-modified-since: Tue, 14 Nov 2023 22:13:20 GMT",
    ])
    expect result.exit_code == 1 and result.stdout == rest_of_hello + "Cookie: s=1\n"
    expect result.stderr.lines()[3..5] == [left_out("IF-NONE-MATCH"), left_out("if-modified-since")]
  })
}

test "a wrongly quoted header isn't shown as an unknown option" with scenarios {
  (words, number) = each(
    ("'--header Cookie: secret'", 4),
    ("--headerCookie:secret", 4),
    ("--header=Cookie: --secret", 5),
    ("--header Authorization: Bearer -secret", 7),
  )
  with_saved([], () => {
    expect run_command("in -o out {words}") == CommandResult {
      exit_code: 2,
      stderr: "assemble: argument {number} is an unknown option;"
        + " if it's part of a --header, check the quotes\n",
    }
  })
}

test "an unknown option that can't be part of a header is shown" with scenarios {
  option = each("--crul", "--headers")
  with_saved([], () => {
    expect run_command("in -o out {option} --header A:b").stderr.contains("unknown option {option}")
  })
}
