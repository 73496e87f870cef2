// Damages a response whose bytes no other response holds, so that no comparison can come to the
// rescue. A server then answers the requests, and the file that results is judged.
import io
import system { FakeDisk }
import ./fake_server
import ./output
import ./request_text
import ./requests
import ./samples { alphabet, chunked, in_chunks, multipart_head, part_of, partial, v1, whole }
import ./survey

with Fs, Disk, FileInfo, FileControl = FakeDisk.new()

pub type Shape =
  | whole_file
  | one_range
  | unsized_range
  | parts
  | sized_parts
  | chunked_file
  | chunked_range
  | chunked_parts

fn range_head(start: Int) -> Text {
  "HTTP/1.1 206 OK\r\n{v1}Content-Range: bytes {start}-19/26\r\n"
}

// A response that arrived in full, with some or all of a file of 26 bytes.
pub fn Shape.saved(self, file: Str) -> Text {
  parts = part_of(4, file[4..10]) + part_of(14, file[14..]) + "--B--\r\n"
  match self {
    :whole_file => whole(v1, file)
    :one_range => partial(v1, 4, file[4..20])
    :unsized_range => "{range_head(4)}\r\n{file[4..20]}"
    :parts => multipart_head(v1) + parts
    :sized_parts => multipart_head(v1 + "Content-Length: {parts.size}\r\n") + parts
    :chunked_file => "HTTP/1.1 200 OK\r\n{v1}{chunked}\r\n{in_chunks(file, 5)}"
    :chunked_range => "{range_head(4)}{chunked}\r\n{in_chunks(file[4..20], 5)}"
    :chunked_parts => multipart_head(v1 + chunked) + in_chunks(parts, 40)
  }
}

// Some damage leaves just what a server could have sent for another file, perhaps cut off. No
// program could notice that, and it's the only excuse for writing that other file.
pub fn Shape.could_send(self, file: Str, saved: Str) -> Bool {
  if self is :chunked_file {
    return saved.strip_prefix("HTTP/1.1 200 OK\r\n{v1}{chunked}\r\n") is some(body)
      and is_chunking_of(file, body)
  }

  if file.size != 26 { return false }
  if self is :unsized_range {
    return any start in 0..20 {
      "{range_head(start)}\r\n{file[start..20]}".starts_with(saved)
    }
  }

  @saved(file).starts_with(saved)
}

fn is_chunking_of(file: Str, body: Str) -> Bool {
  if file.is_empty() { return body == "0\r\n\r\n" }
  any size in 1..=file.size {
    (digits, after) = body.cut('\r')
    digits.lower_ascii() == size.hex(1)
      and (after else "").strip_prefix("\n{file[..size]}\r\n") is some(rest)
      and is_chunking_of(file[size..], rest)
  }
}

pub type Ascii = u8 where it < 128
pub type Damage = cut | lost | changed(Ascii) | added(Ascii)

pub fn Damage.apply(self, saved: Str, at: Int) -> Text {
  saved[..at] + match self {
    :cut => ""
    :lost => saved[at + 1..]
    :changed(byte) => [u8(byte)].utf8_lossy() + saved[at + 1..]
    :added(byte) => [u8(byte)].utf8_lossy() + saved[at..]
  }
}

// Returns the file that's written once the requests are answered from `file`, if one is.
fn finished(saved: Str, file: Str) -> Text? {
  Fs.files.clear()
  Fs.files["in/saved"] = saved.bytes
  for _ in 0..2 {
    found = survey.read("in", :auto, none, Moment.epoch())
    :version(index) = found.choose() else {
      save_answers([:whole], file)
      continue
    }

    checked = found.versions[index]
    if checked.is_blocked(is_checksum_given: false) { return none }
    if checked.is_complete() {
      output.save("in", checked, "out", none)
      return io.read_text("out")
    }

    save_answers(requests.for_plan(checked.plan, 50), file)
  }

  none
}

fn save_answers(follow_ups: [requests.Request], file: Str) {
  for answer in fake_server.answers_to(request_text.blocks(follow_ups, []), file) {
    Fs.files["in/{answer.name}"] = answer.saved.bytes
  }
}

fn every_shape() -> Shape {
  each(
    Shape.whole_file, :one_range, :unsized_range, :parts, :sized_parts, :chunked_file,
    :chunked_range, :chunked_parts,
  )
}

test "wherever a response is cut off, its requests finish the right file" {
  saved = every_shape().saved(alphabet)
  for at in 0..=saved.size { expect finished(saved[..at], alphabet) == alphabet }
}

test "wherever a byte is damaged, a wrong file is made only if a server could have meant it" {
  set_time_limit(120s)
  shape = every_shape()
  var damages: List<Damage> = [:lost]
  for byte in "0139fB \t\r\n-;".bytes { damages.append([:changed(byte), :added(byte)]) }
  sound = shape.saved(alphabet)
  for at in 0..sound.size {
    for damage in damages {
      damaged = damage.apply(sound, at)
      file = finished(damaged, alphabet) else continue
      expect file == alphabet or shape.could_send(file, damaged)
    }
  }
}

table Token  | text: Str {
  line_end   | "\r\n"
  carriage   | "\r"
  boundary   | "--B"
  closing    | "\r\n--B--"
  last_chunk | "0\r\n\r\n"
  chunk_size | "5\r\n"
  status     | "HTTP/1.1 "
  letter     | "x"
}

type Tokens = List<Token> where it.size <= 12

test "a file that looks like boundaries and chunk sizes comes out right, wherever it's cut off" (
  shape: Shape,
  tokens: Tokens,
) {
  file = (tokens.map(token => token.text).join("") + alphabet)[..26]
  saved = shape.saved(file)
  for at in 0..=saved.size { expect finished(saved[..at], file) == file }
}
