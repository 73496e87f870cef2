// The forms in which requests are printed.
import server/scenarios { run_command, write_file }
import ../samples { chunked, partial, v1 }
import ./helpers { with_saved }

test "a URL makes whole requests, or curl commands" with scenarios {
  with_saved(["junk"], () => {
    write_file("in/follow-up-001.http", "")
    expect run_command("in -o out --url http://example.com/f").stdout
      == "GET /f HTTP/1.1\r\nHost: example.com\r\nAccept-Encoding: identity\r\n\r\n"
    expect run_command("in -o out --url http://example.com/f --curl").stdout
      == "(set -C; curl -gisSL --raw -H 'Accept-Encoding: identity' http://example.com/f"
        + " > in/follow-up-002.http)\n"
    expect run_command("in -o out " + each("--curl", "--url f", "--max-ranges 0")).exit_code == 2
  })
}

test "each curl command is one that the shell refuses if its name is taken" with scenarios {
  with_saved([], () => {
    write_file("in/follow-up-001.http", partial(v1, 4, "o w", "11"))
    result = run_command("in -o out --url 'https://example.com/f?a=1&b=2' --curl --max-ranges 1")
    rest = `-H 'If-Range: "v1"' -H 'Accept-Encoding: identity' 'https://example.com/f?a=1&b=2'`
    expect result.stdout
      == "(set -C; curl -gisSL --raw -H 'Range: bytes=0-3' {rest} > in/follow-up-002.http)\n"
        + "(set -C; curl -gisSL --raw -H 'Range: bytes=7-10' {rest} > in/follow-up-003.http)\n"
    expect result.exit_code == 1 and result.stderr.contains("2 requests for the rest")
  })
}

test "the rest of a compressed download is asked for in its encoding" with scenarios {
  head = "HTTP/1.1 200 OK\r\n{v1}Content-Encoding: gzip\r\n{chunked}\r\n"
  with_saved([head + "5\r\nhello\r\n6\r\n wo"], () => {
    result = run_command("in -o out")
    expect result.stdout == "Range: bytes=7-\nIf-Range: \"v1\"\nAccept-Encoding: gzip\n"
    expect result.stderr.contains(`version "v1", encoded as gzip: 8 bytes, length unknown`)
    expect result.exit_code == 1
  })
}

test "if chunked bodies were saved decoded, curl saves the rest that way too" with scenarios {
  head = "HTTP/1.1 206 Partial Content\r\n{v1}{chunked}Content-Range: bytes 0-9/10\r\n\r\n"
  with_saved([head + "12\r\nx"], () => {
    result = run_command("in -o out --chunked decoded --url https://example.com/f --curl")
    expect result.exit_code == 1 and result.stderr.contains("a: 0-4 (cut off)")
    expect result.stdout
      == `(set -C; curl -gisSL -H 'Range: bytes=5-9' -H 'If-Range: "v1"'`
        + " -H 'Accept-Encoding: identity' https://example.com/f > in/follow-up-001.http)\n"
  })
}
