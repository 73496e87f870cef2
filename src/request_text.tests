fn address_of(text: Str) -> Address { Address.parse(text) else panic("the URL is valid") }

fn rest(tag: Str) -> Request { :rest(tag, "identity", [:onward(5)]) }

test "a raw request has the URL's host, port, path and query, and no more" {
  expect http([rest(`"a"`)], [], address_of("https://ann:pw@example.com:8443/a%20b?x=1#top"))
    == "GET /a%20b?x=1 HTTP/1.1\r\nHost: example.com:8443\r\nRange: bytes=5-\r\n"
      + "If-Range: \"a\"\r\nAccept-Encoding: identity\r\n\r\n"
  expect http([:whole], [], address_of("http://[::1]"))
    .starts_with("GET / HTTP/1.1\r\nHost: [::1]\r\n")
}

test "only a whole http or https URL is an address" {
  expect Address.parse(each("example.com/a", "file:///a", "http:///a", "http://a/\r\nX: y", "-o"))
    is none
}

test "curl saves each response under a free name" {
  taken_names = Set<Text>.of(["follow-up-001.http", "follow-up-003.http"])
  destination = Destination { folder: "my parts/", taken_names, keeps_chunks: true }
  start = "curl -gisSL --raw -H 'Accept-Encoding: identity' -o 'my parts/follow-up"
  expect curl([:whole, :whole], [], address_of("http://example.com/a"), destination)
    == "{start}-002.http' http://example.com/a\n{start}-004.http' http://example.com/a\n"
}

test "a tag can't run a command" {
  tag = "\"';$(x)`y`\\\""
  destination = Destination { folder: "in", taken_names: Set(), keeps_chunks: false }
  words = shlex.split(curl([rest(tag)], [], address_of("http://example.com/"), destination))
    else panic("its quotes are closed")
  expect words.size == 11 and words[5] == "If-Range: {tag}"
}
