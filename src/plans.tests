import system { FakeDisk }
import ./samples { alphabet, partial, plan_of, v1, whole, without_last }

with Fs, Disk, FileInfo, FileControl = FakeDisk.new()

fn Plan.gap_texts(self) -> List<Text> { @gaps().map(gap => gap.text()) }

test "a restart, an overlap and a tail make up the file" {
  restart = without_last(20, whole(v1, alphabet))
  plan = plan_of([partial(v1, 10, alphabet[10..]), partial(v1, 4, "efghij"), restart])
  expect plan.has_every_byte() and plan.held_size() == 26
  expect plan.segments.map(segment => plan.read("in", segment.piece, segment.span).utf8_lossy())
    == ["abcdef", "ghij", "klmnopqrstuvwxyz"]
}

test "one missing byte, anywhere, leaves the file incomplete" {
  at = each(0, 1, 24, 25)
  var saved = List<Text>()
  if at > 0 { saved.push(partial(v1, 0, alphabet[..at])) }
  if at < 25 { saved.push(partial(v1, at + 1, alphabet[at + 1..])) }
  plan = plan_of(saved)
  expect not plan.has_every_byte() and plan.gap_texts() == ["{at}-{at}"]
}

test "a file with no stated length, or a disputed one, is never complete" {
  expect not plan_of([partial(v1, 0, alphabet, "*")]).has_every_byte()
  expect plan_of([partial(v1, 3, "d", "*")]).gap_texts() == ["0-2"]
  expect not plan_of([whole(v1, "abc"), whole(v1, "abcd")]).has_every_byte()
}

test "an empty file is complete" { expect plan_of([whole(v1, "")]).has_every_byte() }

test "an overruled response keeps just the offsets that no other holds" {
  plan = plan_of([whole(v1, "ABCDEFGH"), partial(v1, 1, "bc", "8"), partial(v1, 5, "f", "8")])
    .overruling(0)
  expect plan.overlaps.is_empty() and plan.has_every_byte()
  expect plan.segments.map(segment => plan.read("in", segment.piece, segment.span).utf8_lossy())
    == ["A", "bc", "DE", "f", "GH"]
}
