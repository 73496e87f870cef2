fn address_of(text: Str) -> Address { Address.parse(text) else panic("the URL is valid") }

fn rest(tag: Str) -> Request { :rest(tag, "identity", [:onward(5)]) }

test "a raw request has the URL's host, port, path and query, and no more" {
  expect http([rest(`"a"`)], [], address_of("https://ann:pw@example.com:8443/a%20b?x=1#top"))
    == "GET /a%20b?x=1 HTTP/1.1\r\nHost: example.com:8443\r\nRange: bytes=5-\r\n"
      + "If-Range: \"a\"\r\nAccept-Encoding: identity\r\n\r\n"
  expect http([:whole], [], address_of("http://[::1]"))
    .starts_with("GET / HTTP/1.1\r\nHost: [::1]\r\n")
}

test "only a whole http or https URL is an address" {
  expect Address.parse(each("example.com/a", "file:///a", "http:///a", "http://a/\r\nX: y", "-o"))
    is none
}

test "curl saves each response under a free name" {
  taken_names = Set<Text>.of(["follow-up-001.http", "follow-up-003.http"])
  destination = Destination { folder: "my parts/", taken_names, keeps_chunks: true }
  start = "(set -C; curl -gisSL --raw -H 'Accept-Encoding: identity' http://example.com/a"
  expect curl([:whole, :whole], [], address_of("http://example.com/a"), destination)
    == "{start} > 'my parts/follow-up-002.http')\n{start} > 'my parts/follow-up-004.http')\n"
}

// The words that curl gets from a script of one command, which saves under the first name in "in".
fn curl_words(script: Str) -> List<Text>? {
  [line] = script.lines() else return none
  shlex.split(try (try line.strip_prefix("(set -C; ")).strip_suffix(" > in/follow-up-001.http)"))
}

test "a tag can't run a command" {
  tag = "\"';$(x)`y`\\\""
  destination = Destination { folder: "in", taken_names: Set(), keeps_chunks: false }
  words = curl_words(curl([rest(tag)], [], address_of("http://example.com/"), destination))
    else panic("its quotes are closed")
  expect words.size == 9 and words[5] == "If-Range: {tag}"
}

table Name | spelling: Str {
  cookie   | "Cookie"
  host     | "hOST"
  hos      | "Hos"
  range    | "range"
  ranges   | "Ranges"
  if_range | "If-Range"
  encoding | "accept-encoding"
  no_match | "IF-none-match"
  modified | "If-Modified-Since"
}

type Value = range | tag | encoding | shell | other(Text)

fn Value.text(self) -> Text {
  match self {
    :range => "bytes=5-"
    :tag => `"a"`
    :encoding => "identity"
    :shell => "';$(x)`y`\\"
    :other(text) => text
  }
}

fn accepted(given: [(Name, Value)]) -> List<Header> {
  var extra = List<Header>()
  for (name, value) in given {
    extra.push(request_headers.parse("{name.spelling}:{value.text()}") catch _ { continue })
  }

  extra
}

// The lines that a request should have, given the lines of its own.
fn slow_lines(own: [Text], extra: [Header], is_whole: Bool) -> List<Text> {
  var kept: List<Text> = copy own, mine = List<Text>()
  for header in extra {
    start = "{header.name.lower_ascii()}: "
    is_same =
      own.any(line => line.lower_ascii().starts_with(start) and line[start.size..] == header.value)
    selects_bytes =
      start is "range: " | "accept-encoding: " or not is_whole and start == "if-range: "
    if selects_bytes and not is_same { continue }
    if start is "if-none-match: " | "if-modified-since: " { continue }
    kept.retain(line => not line.lower_ascii().starts_with(start))
    mine.push("{header.name}: {header.value}")
  }

  kept + mine
}

test "in every form, my headers are a line or a word each, as a simple model has them" (
  given: List<(Name, Value)>,
  is_whole: Bool,
) {
  extra = accepted(given)
  request = if is_whole { Request.whole } else { rest(`"a"`) }
  var own: List<Text> = ["Accept-Encoding: identity"]
  if not is_whole { own = ["Range: bytes=5-", `If-Range: "a"`] + own }
  expected = slow_lines(own, extra, is_whole)
  expect blocks([request], extra).lines().map(line => copy line) == expected

  address = address_of("http://example.com/f")
  expect http([request], extra, address).lines().map(line => copy line)
    == ["GET /f HTTP/1.1"] + slow_lines(["Host: example.com"] + own, extra, is_whole) + [""]

  destination = Destination { folder: "in", taken_names: Set(), keeps_chunks: false }
  var words: List<Text> = ["curl", "-gisSL"]
  for line in expected { words.append(["-H", line]) }
  expect curl_words(curl([request], extra, address, destination))
    == words + ["http://example.com/f"]
}

// What a server sends for a request with these lines. That's its status, and the ranges and
// encodings that it may choose from. It takes any cached copy for current.
fn answer_to(request: [Str]) -> (Int, Set<Text>, Set<Text>) {
  if not (values_of(request, "if-none-match").is_empty()
      and values_of(request, "if-modified-since").is_empty()) {
    return (304, Set(), Set())
  }

  ranges = values_of(request, "range")
  encodings = values_of(request, "accept-encoding")
  if ranges.is_empty() or values_of(request, "if-range").any(tag => tag != `"a"`) {
    return (200, Set(), encodings)
  }

  (206, ranges, encodings)
}

fn values_of(request: [Str], name: Str) -> Set<Text> {
  named = request.filter(line => line.lower_ascii().starts_with("{name}: "))
  Set.of(named.map(line => Text(line[name.size + 2..])))
}

test "whatever my headers are, a server sends the same bytes in the same encoding" (
  given: List<(Name, Value)>,
  is_whole: Bool,
) {
  request = if is_whole { Request.whole } else { rest(`"a"`) }
  expect answer_to(blocks([request], accepted(given)).lines())
    == answer_to(blocks([request], []).lines())
}
