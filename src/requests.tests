import system { FakeDisk }
import ./request_headers { own_headers }
import ./samples { alphabet, partial, plan_of, v1, weak }

with Fs, Disk, FileInfo, FileControl = FakeDisk.new()

fn headers_for(saved: [Text], max_ranges: RangeLimit = 9) -> List<Text> {
  for_plan(plan_of(saved), max_ranges)
    .map(request => own_headers(request).map(header => header.line()).join("; "))
}

const conditions = `If-Range: "v1"; Accept-Encoding: identity`

test "the gaps share as few requests as the limit allows" {
  saved: List<Text> = [partial(v1, 1, "bc"), partial(v1, 3, "d"), partial(v1, 10, "k")]
  expect headers_for(saved) == ["Range: bytes=0-0,4-9,11-25; {conditions}"]
  expect headers_for(saved, max_ranges: 2)
    == ["Range: bytes=0-0,4-9; {conditions}", "Range: bytes=11-25; {conditions}"]
}

test "without a length, the last range is open and starts at a byte that exists" {
  expect headers_for([partial(v1, 2, "cd", "*")]) == ["Range: bytes=0-1,3-; {conditions}"]
  expect headers_for([partial(v1, 0, alphabet, "*")]) == ["Range: bytes=25-; {conditions}"]
  expect headers_for(["HTTP/1.1 200 OK\r\n{v1}\r\n"]) == ["Range: bytes=0-; {conditions}"]
}

test "the rest is asked for in the same encoding" {
  expect headers_for([partial(v1 + "Content-Encoding: gzip\r\n", 0, "a")])
    == [`Range: bytes=1-25; If-Range: "v1"; Accept-Encoding: gzip`]
}

test "a version with no strong tag has to be fetched whole" {
  expect headers_for([partial(each(weak, ""), 0, "abc")]) == ["Accept-Encoding: identity"]
}
