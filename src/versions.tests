import system { FakeDisk }
import ./samples { dated, load_all, partial, unsatisfiable, v1, v2, weak, whole }

with Fs, Disk, FileInfo, FileControl = FakeDisk.new()

// Groups a response for each of these sets of headers, and lists each version's members.
fn groups_of(headers: [Text]) -> List<Text> {
  versions = group(load_all(headers.map(lines => partial(lines, 0, "a"))))
  versions.map(version => version.responses.map(response => response.name).join(" "))
}

test "responses are grouped by their strong tags, spelled exactly" {
  expect groups_of([v1, v2, v1, "ETag: \"V1\"\r\n", v2]) == ["0 2", "1 4", "3"]
}

test "weak, malformed and missing tags match nothing, not even each other" {
  headers = each(weak, "ETag: v1\r\n", "", "Last-Modified: Thu, 01 Jan 1970 00:00:05 GMT\r\n")
  expect groups_of([headers, headers, v1, headers]) == ["0", "1", "2", "3"]
}

test "a compressed form is another version" {
  headers: List<Text> = [
    v1,
    v1 + "Content-Encoding: gzip\r\n",
    v1 + "Content-Encoding: identity\r\n",
  ]
  expect groups_of(headers) == ["0 2", "1"]
}

test "a 416 joins the first version with its tag, and never links two encodings" {
  saved: List<Text> = [
    unsatisfiable(v1),
    partial(v1 + "Content-Encoding: gzip\r\n", 0, "a"),
    partial(v1, 0, "a"),
    unsatisfiable(v1),
    unsatisfiable(v2),
  ]
  described = group(load_all(saved)).map(version => {
    "{version.encoding()}: {version.responses.map(response => response.name).join(" ")}"
  })

  expect described == ["gzip: 0 1 3", "identity: 2", "identity: 4"]
}

fn length_of(saved: [Text]) -> Length { group(load_all(saved))[0].length() }

test "one response can state the length for all" {
  expect length_of([partial(v1, 0, "a", "*")]) == :unknown
  expect length_of([partial(v1, 25, "z", "*"), partial(v1, 1, "b")]) == :stated(26)
}

test "another length, or a byte past the end, disputes the length" {
  other = each(partial(v1, 0, "a", "27"), partial(v1, 26, "!", "*"))
  expect length_of([partial(v1, 0, "a"), other]) == :disputed(0, 1)
}

test "a restored version has the bytes that were dropped as appended, and none left to restore" {
  log = whole(dated(9), "hi")
  version = group(load_all([whole(v1 + dated(0), log)]))[0]
  expect version.has_dropped_bytes() and version.first().contents.pieces.is_empty()
  restored = version.restored()
  expect restored.first().contents.pieces.map(piece => piece.span.size()) == [log.size]
  expect not restored.has_dropped_bytes()
}
