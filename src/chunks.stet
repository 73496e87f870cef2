// Finds the data in a body whose head says that it's chunked. Some tools save such a body as it
// was sent, and others remove the chunk sizes but keep the header.
import ./bodies { Body, Layout, Line }
import ./flaws { Flaw }
import ./response_heads
import ./spans { Offset }

// How chunked bodies were saved. `auto` tells from each body, and refuses one that could be either.
pub type Saving = auto | raw | decoded

// `saved` is the whole file, and the body begins at `start`. Also returns whether the chunks show
// that the body arrived in full.
pub fn unchunk(saved: Body, start: Offset, saving: Saving) -> (Layout, Bool) {
  as_is = (Layout.between(start, saved.size()), false)
  if saving is :decoded or start == saved.size() { return as_is }
  first = read_size(saved, start)
  if saving is :auto and first is :invalid { return as_is }

  // With bare line feeds, an ordinary list of numbers could pass for chunks.
  has_bare_feed = first is :size(_, line) and not line.ends_in_crlf
  if saving is :auto and has_bare_feed { fail Flaw.unsure_chunks }

  scan = scan_chunks(saved, start)
  is_confirmed = scan.end is :last_chunk or (scan.end is :cut_off and scan.has_whole_chunk)
  if saving is :auto and not is_confirmed { fail Flaw.unsure_chunks }
  if scan.end is :broken { fail Flaw.bad_chunk }
  (scan.layout, scan.end is :last_chunk)
}

type ScanEnd = last_chunk | cut_off | broken
data Scan { layout: Layout, has_whole_chunk: Bool, end: ScanEnd }

fn scan_chunks(saved: Body, start: Offset) -> Scan {
  var layout = Layout.empty(), has_whole_chunk = false, at = start
  loop {
    match read_size(saved, at) {
      :invalid => return Scan { layout, has_whole_chunk, end: :broken }
      :cut_off => return Scan { layout, has_whole_chunk, end: :cut_off }
      :size(0, line) => {
        return Scan { layout, has_whole_chunk, end: scan_trailers(saved, line.next) }
      }
      :size(size, line) => {
        data_end = line.next + min(size, saved.size() - line.next)
        layout.add(line.next, data_end)

        // Accepting either line ending would let a chunk that's one byte short take a CR as data.
        ending = if line.ends_in_crlf { "\r\n" } else { "\n" }
        following = saved.peek(data_end, ending.size)
        if following != ending.bytes {
          end: ScanEnd = if ending.bytes.starts_with(following) { :cut_off } else { :broken }
          return Scan { layout, has_whole_chunk, end }
        }

        has_whole_chunk = true
        at = data_end + ending.size
      }
    }
  }
}

fn scan_trailers(saved: Body, at: Offset) -> ScanEnd {
  trailers_end = response_heads.find_fields_end(saved, at) catch Flaw(_) { return :broken }
  end = trailers_end else return :cut_off
  if end == saved.size() { :last_chunk } else { :broken }
}

type SizeLine = size(Offset, Line) | cut_off | invalid

const hex_digits = ascii_set("0123456789abcdefABCDEF")
const blanks = ascii_set(" \t")

// Reads a line such as "1f4" or "1f4;name=value". A decoded body may have no line ends at all, so
// this judges by the first few bytes before it looks for one.
fn read_size(saved: Body, at: Offset) -> SizeLine {
  start = saved.peek(at, 64)
  if start.is_empty() { return :cut_off }
  digit_count = start.skip(0, hex_digits)
  number = start[..digit_count].parse_digits(16) else return :invalid
  rest = start[digit_count..].trim_start_chars(blanks)
  if at + start.size == saved.size() and "\r".bytes.starts_with(rest) { return :cut_off }
  if rest is not ['\r', '\n', ..] | ['\n', ..] | [';', ..] { return :invalid }
  :size(number, saved.line(at) else return :cut_off)
}
