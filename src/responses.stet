// Finds the pieces of the download that one saved response holds.
import io
import ./appended
import ./bodies { Body, Layout }
import ./chunks
import ./response_fields { Tag }
import ./flaws { Flaw }
import ./response_heads { Head }
import ./multipart
import ./spans { Offset, Span }

// The bytes `span` of the download, which are in a response's body from `body_at` on.
pub data Piece { span: Span, body_at: Offset }

// What became of a response's body.
pub type Condition =
  | intact
  | cut_off
  | unsure                        // It has no stated size, so nothing shows whether it was cut off.
  | damaged(Flaw)                 // It still gives the pieces that came before the damage.
  | appended(as_saved: Contents)  // It seems to end in another response, so its bytes are dropped.
  | unusable(Flaw)                // It gives no bytes, and the response is skipped.

// `length` is the length that the response states for the whole download.
pub data Contents { pieces: List<Piece>, length: Offset?, condition: Condition }

pub data Response {
  name: Text,
  tag: Tag,
  encoding: Text?,  // A 416 doesn't say how the file is encoded.
  date: Moment?,
  contents: Contents,
  layout: Frozen<Layout>,  // It grows with the number of chunks, so copies share it.
  stat: io.Stat,           // As it was when the response was parsed.
}

// It has the head's tag and date, and any length that the head states.
pub spec fn Response.follows(self, head: Head) -> Bool {
  @tag == head.tag
    and @date == head.date
    and (head.stated_length() is none or @contents.length == head.stated_length())
}

// Fails unless the head is sound. Whatever is wrong with the body, there's still a response, since
// its head may contradict a stray page, or show a newer version.
pub fn load(folder: Path, name: Str, saving: chunks.Saving, now: Moment) -> Response {
  // Once a head has been read, what it says is only lost if the file can't be read.
  claim every response_heads.read(_, _) returned head {
    (succeeds and result.follows(head)) or fails io.Error(_)
  }

  file = io.open("{folder}/{name}")
  stat = file.stat()
  everything = Layout.between(0, stat.size)
  saved = Body { file, layout: everything }
  head = response_heads.read(saved, now)
  (layout, contents) = read_body(saved, head, saving, stat.modified.moment()) catch Flaw(flaw) {
    (Layout.empty(), head_only(head, :unusable(flaw)))
  }

  Head { tag, encoding, date, .. } = head
  Response { name, tag, encoding, date, contents, layout: Frozen.of(layout), stat }
}

fn head_only(head: Head, take condition: Condition) -> Contents {
  Contents { pieces: [], length: head.stated_length(), condition }
}

fn read_body(
  saved: Body,
  head: Head,
  saving: chunks.Saving,
  saved_at: Moment,
) -> (Layout, Contents) {
  claim if succeeds and head.stated_length() is some(length) { result.1.length == length }

  (layout, is_whole) = locate_body(saved, head, saving)
  contents = read_contents(Body { file: saved.file, layout }, head, is_whole)
  if head.content is not :empty_file
      and appended.is_in_body(saved, head, saved_at, contents.condition is :intact) {
    // There's no telling where its own bytes end. Only a checksum can vouch for them.
    return (layout, head_only(head, :appended(contents)))
  }

  (layout, contents)
}

// Also returns whether the body is known to have arrived in full.
fn locate_body(saved: Body, head: Head, saving: chunks.Saving) -> (Layout, Bool) {
  rest = Layout.between(head.body_start, saved.size())
  match head.framing {
    :length(size) if rest.size > size => fail Flaw.too_long
    :length(size) => (rest, rest.size == size)
    :connection_close => (rest, false)
    :chunked => chunks.unchunk(saved, head.body_start, saving)
  }
}

fn read_contents(body: Body, head: Head, is_whole: Bool) -> Contents {
  match head.content {
    :whole => {
      length: Offset? = match head.framing {
        :length(size) => size
        :chunked | :connection_close => if is_whole { body.size() } else { none }
      }

      salvage(0, length, body.size(), length)
    }
    :range(range) => {
      if is_whole and body.size() < range.span.size() { fail Flaw.too_short }
      salvage(range.span.start, range.span.size(), body.size(), range.length)
    }
    :parts(boundary) => multipart.read(body, boundary, is_whole)
    :empty_file => Contents { pieces: [], length: 0, condition: :intact }
  }
}

// Keeps the `saved` bytes of a body that was to hold `promised` bytes of the download from `start`.
// A body that's too long has been altered somewhere, so none of it can be trusted.
fn salvage(start: Offset, promised: Offset?, saved: Offset, length: Offset?) -> Contents {
  claim fails == (promised is some(size) and saved > size)
  claim if succeeds {
    every at: Int { result.has(at) == (start <= at < start + saved) }
      and every piece in result.pieces { piece.span.start == start and piece.body_at == 0 }
  }

  condition: Condition = match promised {
    none => :unsure
    some(size) if saved > size => fail Flaw.too_long
    some(size) => if saved < size { :cut_off } else { :intact }
  }

  var pieces = List<Piece>()
  if saved > 0 {
    pieces.push(Piece { span: Span { start, end: start + saved }, body_at: 0 })
  }

  Contents { pieces, length, condition }
}

pub spec fn Contents.has(self, at: Int) -> Bool {
  any piece in @pieces { piece.span.has(at) }
}

// It states the same length, and each of its bytes is at the same place in the body as in `whole`.
pub spec fn Contents.is_part_of(self, whole: Contents) -> Bool {
  @length == whole.length and every part in @pieces {
    any piece in whole.pieces {
      part.span.is_within(piece.span)
        and part.body_at - part.span.start == piece.body_at - piece.span.start
    }
  }
}

// Returns these contents without any byte that's outside `kept`.
pub fn Contents.limited_to(self, kept: [Span]) -> Contents {
  proved require spans.are_apart(kept)
  claim result.is_part_of(self)
  claim every at: Int { result.has(at) == (@has(at) and spans.holds(kept, at)) }

  var limited = Contents { ..self, pieces: [] }
  for i, piece in @pieces {
    invariant every at: Int {
      limited.has(at) == (spans.holds(kept, at) and any done in @pieces[..i] { done.span.has(at) })
    }

    limited.pieces.append(piece.span.parts_in(kept).map(span => piece.part(span)))
  }

  limited
}

fn Piece.part(self, span: Span) -> Piece {
  Piece { span, body_at: @body_at + (span.start - @span.start) }
}

pub fn Response.path(self, folder: Path) -> Path { "{folder}/{@name}" }

// The byte that one of its pieces has for the download's offset `at`, if its file holds `saved`.
pub spec fn Response.byte_at(self, saved: [u8], piece: Piece, at: Int) -> u8? {
  @layout.byte_at(saved, piece.body_at + (at - piece.span.start))
}

// Returns the bytes `span` of the download, from one of this response's pieces. Fails if the file
// has changed, since it may then hold another version, or bytes that were never compared.
pub fn Response.read(self, folder: Path, piece: Piece, span: Span) -> List<u8> {
  require piece.span.start <= span.start, span.end <= piece.span.end
  claim if succeeds { result.size == span.size() }
  claim every saved: List<u8> {
    if succeeds and io.holds(@path(folder).display(), saved) {
      every i, byte in result { @byte_at(saved, piece, span.start + i) == byte }
    }
  }

  file = io.open(@path(folder))
  body = Body { file, layout: @layout.value }
  bytes = body.read(piece.body_at + (span.start - piece.span.start), span.size())
  if file.stat() != @stat { fail file.error(:changed) }
  bytes
}
