// Writes follow-up requests as text. A saved response doesn't record its URL, so without one from
// the user, only the headers can be written.
import shlex
import url
import ./request_headers { Header }
import ./requests { Request }

pub type Address { whole: Text, host: Text, target: Text }

// Returns none unless it's an http or https URL with a host.
pub fn Address.parse(text: Str) -> Address? {
  parts = try url.parse(text)
  name = try parts.raw_host
  if name.is_empty() or (try parts.normalized_scheme()) is not "http" | "https" { return none }
  host: Text = if parts.port is some(port) { "{name}:{port}" } else { name }
  var target: Text = if parts.path.is_empty() { "/" } else { parts.path }
  if parts.query is some(query) { target.add("?{query}") }
  Address { whole: text, host, target }
}

fn lines(request: Request, host: Str?, extra: [Header]) -> List<Text> {
  request_headers.sent_with(request, host, extra).map(header => header.line())
}

// A block of lines for each request, with a blank line between them.
pub fn blocks(follow_ups: [Request], extra: [Header]) -> Text {
  follow_ups.map(request => lines(request, none, extra).join("\n") + "\n").join("\n")
}

pub fn http(follow_ups: [Request], extra: [Header], address: Address) -> Text {
  start = "GET {address.target} HTTP/1.1\r\n"
  follow_ups
    .map(request => start + lines(request, address.host, extra).join("\r\n") + "\r\n\r\n")
    .join("")
}

// Where curl is to save the responses. `keeps_chunks` should match how they will be read.
pub data Destination { folder: Text, taken_names: Set<Text>, keeps_chunks: Bool }

// A shell command for each request, which saves its response under a name that's free. Another loop
// may take the name first, so the shell makes the file, and with `set -C` it only runs curl if the
// file is new. An old curl has no such option of its own.
pub fn curl(
  follow_ups: [Request],
  extra: [Header],
  address: Address,
  destination: Destination,
) -> Text {
  var script = "", number = 0
  for request in follow_ups {
    number += 1
    while destination.taken_names.has(file_name(number)) { number += 1 }
    var words: List<Text> = ["curl", "-gisSL"]
    if destination.keeps_chunks { words.push("--raw") }
    for line in lines(request, none, extra) { words.append(["-H", line]) }
    words.push(address.whole)
    path = "{destination.folder.trim_suffix("/")}/{file_name(number)}"

    // The server's tag and the user's headers may hold anything that a shell would act on.
    command = words.map(word => shlex.quote(word)).join(" ")
    script.add("(set -C; {command} > {shlex.quote(path)})\n")
  }

  script
}

fn file_name(number: Int) -> Text { "follow-up-{number.zero_pad(3)}.http" }
