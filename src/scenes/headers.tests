// The user's own headers, from --header.
import shlex
import server/scenarios { CommandResult, read_file, run_command }
import ../samples { v1, weak, whole, without_last }
import ./downloads { part_of_hello, start_of_hello }
import ./helpers { with_saved }

fn run_with_headers(given: [Text], options: Str = "") -> CommandResult {
  words = given.map(header => "--header {shlex.quote(header)}").join(" ")
  run_command("in -o out {words} {options}")
}

const rest_of_hello = "Range: bytes=5-10\nIf-Range: \"v1\"\nAccept-Encoding: identity\n"

test "my header comes after the request's own, and doesn't change the report" with scenarios {
  with_saved([start_of_hello("hello")], () => {
    expect run_with_headers(["Cookie: s=1; t=2"]) == CommandResult {
      exit_code: 1,
      stdout: rest_of_hello + "Cookie: s=1; t=2\n",
      stderr: run_command("in -o out").stderr,
    }

    expect run_with_headers(["-X: 1"]).stdout == rest_of_hello + "-X: 1\n"
  })
}

test "every request has my headers, spelled as I gave them" with scenarios {
  with_saved([part_of_hello(4, "o w")], () => {
    result = run_with_headers(
      ["authorization:Bearer a:b", "Referer: \t https://example.com/get  "],
      "--max-ranges 1",
    )
    others = "If-Range: \"v1\"\nAccept-Encoding: identity\n"
      + "authorization: Bearer a:b\nReferer: https://example.com/get\n"
    expect result.stdout == "Range: bytes=0-3\n{others}\nRange: bytes=7-10\n{others}"
    expect result.exit_code == 1 and result.stderr.contains("2 requests for the rest")
  })
}

test "my Host replaces the URL's" with scenarios {
  with_saved([start_of_hello("hello")], () => {
    given: List<Text> = ["host: files.example.com", "Cookie: s=1"]
    result = run_with_headers(given, "--url http://192.0.2.7:8080/f.zip")
    expect result.exit_code == 1
    expect result.stdout
      == "GET /f.zip HTTP/1.1\r\nRange: bytes=5-10\r\nIf-Range: \"v1\"\r\n"
        + "Accept-Encoding: identity\r\nhost: files.example.com\r\nCookie: s=1\r\n\r\n"
  })
}

test "curl gets my header quoted" with scenarios {
  with_saved([start_of_hello("hello")], () => {
    result = run_with_headers(["Cookie: s=it's $(id)"], "--url https://example.com/f.zip --curl")
    expect result.exit_code == 1
    expect result.stdout
      == `(set -C; curl -gisSL --raw -H 'Range: bytes=5-10' -H 'If-Range: "v1"'`
        + ` -H 'Accept-Encoding: identity' -H 'Cookie: s=it'\''s $(id)' https://example.com/f.zip`
        + " > in/follow-up-001.http)\n"
  })
}

test "a request for the whole file has my headers, repeats included" with scenarios {
  with_saved([each(without_last(6, whole(weak, "hello world")), "junk")], () => {
    result = run_with_headers(["X-Api_Key2: one", "X-Api_Key2: two"])
    expect result.stdout == "Accept-Encoding: identity\nX-Api_Key2: one\nX-Api_Key2: two\n"
    expect result.exit_code == 1 and result.stderr.contains("1 request for the whole file")
  })
}

test "a refused header stops the run, and isn't shown" with scenarios {
  (refused, problem) = each(
    ("Cookie: s=1\r\nX-Other: 2", "has a control character in its value"),
    ("Authorization:  ", "has no value"),
    ("Bearer secret:1", "needs a name of only ASCII letters, digits, hyphens and underscores"),
    ("--secret", "has no colon after its name"),
    ("", "has no colon after its name"),
  )
  with_saved([start_of_hello(each("hello", "hello world"))], () => {
    expect run_with_headers(["Cookie: s=1", refused])
      == CommandResult { exit_code: 2, stderr: "assemble: --header number 2 {problem}\n" }
    expect read_file("out") is none
  })
}

test "my headers don't affect what's written" with scenarios {
  with_saved([whole(v1, "hello world")], () => {
    result = run_with_headers([each("Cookie: s=1", "Range: bytes=0-1", "Accept-Encoding: gzip")])
    expect result.exit_code == 0 and read_file("out") == "hello world"
    expect result == run_command("in -o out")
  })
}

fn left_out(name: Str) -> Text {
  "left out --header {name} where it would change which bytes are asked for"
}

test "my headers can't change which bytes of the rest are asked for" with scenarios {
  (name, value) = each(("range", "bytes=0-"), ("If-Range", `"v0"`), ("ACCEPT-ENCODING", "gzip, br"))
  with_saved([start_of_hello("hello")], () => {
    result = run_with_headers(["{name}: {value}", "Cookie: s=1"])
    expect result.exit_code == 1 and result.stdout == rest_of_hello + "Cookie: s=1\n"
    expect result.stderr.lines()[3..]
      == [left_out(name), `incomplete: version "v1"; 1 request for the rest`]
  })
}

test "a header that asks for the same bytes replaces the request's own" with scenarios {
  with_saved([start_of_hello("hello")], () => {
    result = run_with_headers([`if-range: "v1"`, "range: bytes=5-10"])
    expect result.stdout == "Accept-Encoding: identity\nif-range: \"v1\"\nrange: bytes=5-10\n"
    expect not result.stderr.contains("left out")
  })
}

test "the whole file isn't asked for in another encoding, or in part" with scenarios {
  with_saved(["junk"], () => {
    result = run_with_headers([
      "accept-encoding: gzip",
      "Range: bytes=3-",
      `If-Range: "v0"`,
      "ACCEPT-ENCODING: identity",
    ])
    expect result.stdout == "If-Range: \"v0\"\nACCEPT-ENCODING: identity\n"
    expect result.stderr.lines().filter(line => line.starts_with("left"))
      == [left_out("accept-encoding"), left_out("Range")]
  })
}

test "my browser's encodings don't get me the whole file compressed" with scenarios {
  with_saved([without_last(6, whole(weak, "hello world"))], () => {
    result = run_with_headers([
      "Accept-Encoding: gzip, deflate, br, zstd",
      "Cookie: s=1",
      `If-None-Match: W/"v1"`,
    ])
    expect result.exit_code == 1 and result.stdout == "Accept-Encoding: identity\nCookie: s=1\n"
    expect result.stderr.lines()[3..5] == [left_out("Accept-Encoding"), left_out("If-None-Match")]
  })
}

test "my browser's conditions don't get me a 304" with scenarios {
  with_saved([start_of_hello("hello")], () => {
    result = run_with_headers([
      `IF-NONE-MATCH: "v1"`,
      "Cookie: s=1",
      "if-modified-since: Tue, 14 Nov 2023 22:13:20 GMT",
    ])
    expect result.exit_code == 1 and result.stdout == rest_of_hello + "Cookie: s=1\n"
    expect result.stderr.lines()[3..5] == [left_out("IF-NONE-MATCH"), left_out("if-modified-since")]
  })
}

test "a wrongly quoted header isn't shown as an unknown option" with scenarios {
  (words, number) = each(
    ("'--header Cookie: secret'", 4),
    ("--headerCookie:secret", 4),
    ("--header=Cookie: --secret", 5),
    ("--header Authorization: Bearer -secret", 7),
  )
  with_saved([], () => {
    expect run_command("in -o out {words}") == CommandResult {
      exit_code: 2,
      stderr: "assemble: argument {number} is an unknown option;"
        + " if it's part of a --header, check the quotes\n",
    }
  })
}

test "an unknown option that can't be part of a header is shown" with scenarios {
  option = each("--crul", "--headers")
  with_saved([], () => {
    expect run_command("in -o out {option} --header A:b").stderr.contains("unknown option {option}")
  })
}
