// Finds the data in a body whose head says that it's chunked. Some tools save such a body as it
// was sent, and others remove the chunk sizes but keep the header.
import ./bodies { Body, Layout }
import ./flaws { Flaw }
import ./heads
import ./spans { Offset }

// How chunked bodies were saved. `auto` tells from each body, and refuses one that could be either.
pub type Saving = auto | raw | decoded

// `saved` is the whole file, and the body begins at `start`. Also returns whether the chunks show
// that the body arrived in full.
pub fn unchunk(saved: Body, start: Offset, saving: Saving) -> (Layout, Bool) {
  as_is = (Layout.between(start, saved.size()), false)
  if saving is :decoded or start == saved.size() { return as_is }
  if saving is :auto and read_size(saved, start) is :invalid { return as_is }

  scan = scan_chunks(saved, start)
  is_confirmed = scan.end is :last_chunk or (scan.end is :cut_off and scan.has_whole_chunk)
  if saving is :auto and not is_confirmed { fail Flaw.unsure_chunks }
  if scan.end is :broken { fail Flaw.bad_chunk }
  (scan.layout, scan.end is :last_chunk)
}

type ScanEnd = last_chunk | cut_off | broken
data Scan { layout: Layout, has_whole_chunk: Bool, end: ScanEnd }

fn scan_chunks(saved: Body, start: Offset) -> Scan {
  var layout = Layout.empty(), has_whole_chunk = false, at = start
  loop {
    match read_size(saved, at) {
      :invalid => return Scan { layout, has_whole_chunk, end: :broken }
      :cut_off => return Scan { layout, has_whole_chunk, end: :cut_off }
      :size(0, trailers_at) => {
        return Scan { layout, has_whole_chunk, end: scan_trailers(saved, trailers_at) }
      }
      :size(size, data_at) => {
        data_end = data_at + min(size, saved.size() - data_at)
        layout.add(data_at, data_end)
        ending = saved.peek(data_end, 2)
        if ending != "\r\n".bytes {
          end: ScanEnd = if "\r\n".bytes.starts_with(ending) { :cut_off } else { :broken }
          return Scan { layout, has_whole_chunk, end }
        }

        has_whole_chunk = true
        at = data_end + 2
      }
    }
  }
}

fn scan_trailers(saved: Body, at: Offset) -> ScanEnd {
  trailers = heads.read_fields(saved, at) catch Flaw(_) { return :broken }
  (_, end) = trailers else return :cut_off
  if end == saved.size() { :last_chunk } else { :broken }
}

type SizeLine = size(Offset, data_at: Offset) | cut_off | invalid

const hex_digits = ascii_set("0123456789abcdefABCDEF")

// Reads a line such as "1f4" or "1f4;name=value". A decoded body may have no line ends at all, so
// this judges by the first few bytes before it looks for one.
fn read_size(saved: Body, at: Offset) -> SizeLine {
  start = saved.peek(at, 64)
  if start.is_empty() { return :cut_off }
  digit_count = start.skip(0, hex_digits)
  number = start[..digit_count].parse_digits(16) else return :invalid
  rest = start[digit_count..].trim_start_chars(" ")
  if at + start.size == saved.size() and "\r".bytes.starts_with(rest) { return :cut_off }
  if not (rest.starts_with("\r\n") or rest.starts_with(";")) { return :invalid }
  line_end = saved.find("\r\n", at) else return :cut_off
  :size(number, line_end + 2)
}
