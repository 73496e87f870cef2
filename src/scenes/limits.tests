// Limits that README.md gives. If one is lifted, change its line there too.
import server/scenarios { run_command }
import ../samples { dated, multipart_head, part_of, partial, v1, v2, whole, without_last }
import ./helpers { ending_of, with_saved }

test "a Date that ends in UTC counts as none" with scenarios {
  later = without_last(1, whole(v2 + dated(9).replace("GMT", "UTC"), "new"))
  with_saved([whole(v1 + dated(0), "old"), later], () => { expect ending_of().file == "old" })
}

test "a header name with a space has its response skipped" with scenarios {
  with_saved([whole(v1 + "X-Powered By: x\r\n", "hello")], () => {
    expect run_command("in -o out").stderr.starts_with("skipped a: a header line is malformed\n")
  })
}

test "a 206 that leaves out the download's Content-Encoding is another version" with scenarios {
  start = without_last(6, whole(v1 + "Content-Encoding: gzip\r\n", "hello world"))
  with_saved([start, partial(v1, 5, " world", "11")], () => {
    expect ending_of().requests.starts_with("Range: bytes=0-4\n")
  })
}

test "a cut-off part is fetched again if a line of it begins with the boundary" with scenarios {
  (word, range) = each(("--Aye", "16-19"), ("--Bye", "0-19"))
  part = part_of(0, "hello\r\n{word} now, ok", "20")
  with_saved([multipart_head(v1) + without_last(6, part)], () => {
    expect ending_of().requests.starts_with("Range: bytes={range}\n")
  })
}

test "my If-Match, If-Unmodified-Since and TE are sent as given" with scenarios {
  given = [`If-Match: "v0"`, "If-Unmodified-Since: Tue, 14 Nov 2023 22:13:20 GMT", "TE: trailers"]
  with_saved([without_last(6, whole(v1, "hello world"))], () => {
    ending = ending_of(given.map(header => "--header '{header}'").join(" "))
    expect ending.exit_code == 1 and ending.last_line.ends_with("1 request for the rest")
    expect ending.requests
      == "Range: bytes=5-10\nIf-Range: \"v1\"\nAccept-Encoding: identity\n{given.join("\n")}\n"
  })
}
