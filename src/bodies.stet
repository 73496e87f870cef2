// Reads a body from a saved file a block at a time, so that a download needn't fit in memory.
import io
import ./spans { Offset, Span }

pub const block_size = 1 << 18

// `stored` is a stretch of the saved file, and `at` is where its first byte comes in the body.
data Extent { at: Offset, stored: Span }

// The position in the body that follows its last byte.
spec fn Extent.end(self) -> Int { @at + (@stored.end - @stored.start) }

// Where a body's bytes are in its file. A chunked body has an extent for each chunk.
pub type Layout { extents: List<Extent> = [], pub readonly size: Offset = 0 }
  // In the body, the extents follow one another from 0 to `size`. In the file, they may be apart.
  claim every i, extent in @extents {
    extent.at == if i == 0 { 0 } else { @extents[i - 1].end() }
  }
  claim @size == if @extents.is_empty() { 0 } else { @extents[@extents.size - 1].end() }
  claim every j in 0..@extents.size {
    every i in 0..j {
      @extents[i].end() <= @extents[j].at and @extents[i].stored.end <= @extents[j].stored.start
    }
  }

// Where the body's byte `at` is in the file.
pub spec fn Layout.position_of(self, at: Int) -> Int? {
  extent = try @extents.first_where(extent => extent.at <= at < extent.end())
  extent.stored.start + (at - extent.at)
}

// The body's byte `at`, if the file holds `saved`.
pub spec fn Layout.byte_at(self, saved: [u8], at: Int) -> u8? { saved.get(try @position_of(at)) }

pub fn Layout.empty() -> Layout { Layout {} }

pub fn Layout.between(start: Offset, end: Offset) -> Layout {
  claim result.size == end - start
  claim every at in 0..result.size { result.position_of(at) == start + at }

  var layout = Layout {}
  layout.add(start, end)
  layout
}

// Appends the file's bytes from `start` up to `end`, which come after those added so far.
pub fn Layout.add(edit self, start: Offset, end: Offset) {
  require (@extents.last()?.stored.end else 0) <= start <= end
  claim @size == old @size + (end - start)
  claim every at in 0..old @size { @position_of(at) == (old self).position_of(at) }
  claim every at in old @size..@size { @position_of(at) == start + (at - old @size) }

  if start == end { return }
  @extents.push(Extent { at: @size, stored: Span { start, end } })
  @size += end - start
}

fn Layout.extent_index(self, at: Offset) -> Int {
  claim if at < @size {
    0 <= result < @extents.size and @extents[result].at <= at < @extents[result].end()
  }

  @extents.partition_point(extent => extent.at <= at) - 1
}

fn Extent.stored_at(self, at: Offset) -> Int { @stored.start + (at - @at) }

pub data Body { file: read io.File, layout: read Layout }

pub fn Body.size(self) -> Offset { @layout.size }

pub fn Body.read(self, at: Offset, size: Offset) -> List<u8> {
  require size <= @layout.size - at
  claim never uses files except [files.read]
  claim if succeeds { result.size == size }
  claim every saved: List<u8> {
    if succeeds and io.holds(@file.name, saved) {
      every i, byte in result { @layout.byte_at(saved, at + i) == byte }
    }
  }

  if size == 0 { return [] }
  last = at + size - 1
  extents = @layout.extents[@layout.extent_index(at)..@layout.extent_index(last) + 1]
  start = extents[0].stored_at(at)
  end = extents[extents.size - 1].stored_at(last) + 1

  // One read takes in the chunk sizes too, since a read for each small chunk would be slow.
  stored = @file.read_exact(start, end - start) else fail @file.error(:changed)
  if extents.size == 1 { return stored }

  var bytes = List<u8>()
  for index, extent in extents {
    invariant at + bytes.size
      == if index == 0 { at } else { min(extents[index - 1].end(), at + size) }

    // Each byte so far was taken from its own place in the file.
    invariant every i, byte in bytes {
      @layout.position_of(at + i) is some(position) and stored.get(position - start) == byte
    }

    bytes.extend(
      stored[max(extent.stored.start, start) - start..min(extent.stored.end, end) - start]
    )
  }

  bytes
}

// Like `read`, but stops at the end of the body.
pub fn Body.peek(self, at: Offset, size: Offset) -> List<u8> { @read(at, min(size, @size() - at)) }

// Returns the first position, at or after `start` and below `before`, where `pattern` begins.
pub fn Body.find(self, pattern: [u8], start: Offset, before: Offset? = none) -> Offset? {
  end = before else @size()

  // Most searches are for the end of a short line, so the reads begin small.
  var at = start, step = 128
  while at < end {
    if @peek(at, step + pattern.size).find_bytes(pattern) is some(found) {
      return if at + found < end { at + found } else { none }
    }

    at += step
    step = min(step * 2, block_size)
  }

  none
}

// Tests the bytes from `start` up to `end` a block at a time, for a search that may have many near
// misses. The blocks overlap, so that any stretch of up to `reach` bytes is whole in one of them.
pub fn Body.any_block(
  self,
  start: Offset,
  end: Offset,
  reach: Size,
  matches: fn([u8]) -> Bool,
) -> Bool {
  for at in start..end by block_size {
    if matches(@read(at, min(block_size + reach, end - at))) { return true }
  }

  false
}

// `end` is where the line's ending starts, and `next` is where the following line does. A line may
// be as long as the download, so this doesn't hold its bytes.
pub data Line { end: Offset, ends_in_crlf: Bool, next: Offset }

// Returns none if the body ends before the line does.
pub fn Body.line(self, at: Offset) -> Line? {
  feed = try @find("\n", at)
  ends_in_crlf = feed > at and @read(feed - 1, 1)[0] == '\r'
  Line { end: if ends_in_crlf { feed - 1 } else { feed }, ends_in_crlf, next: feed + 1 }
}
