import system { FakeDisk }
import ./samples { alphabet, multipart_head, part_of, partial, plan_of, v1, whole }

with Fs, Disk, FileInfo, FileControl = FakeDisk.new()

fn checked(saved: [Text], max_runs: Int? = none) -> Checked {
  check("in", plan_of(saved), max_runs)
}

fn Checked.runs(self) -> List<Text> {
  @conflicts.flat_map(conflict => conflict.runs.map(run => run.text()))
}

test "overlaps that agree are no conflict" {
  expect checked([whole(v1, alphabet), partial(v1, 3, "def"), whole(v1, alphabet)]).is_complete()
}

test "offsets count from the start of the file, and a conflict stops completion" {
  found = checked([partial(v1, 3, "dEFgH"), whole(v1, alphabet)])
  expect found.runs() == ["4-5", "7-7"] and found.conflicts[0].first_bytes == ('e', 'E')
  expect found.is_blocked(each(false, true)) and not found.is_complete()
}

test "the parts of one response are compared too" {
  saved = multipart_head(v1) + part_of(0, "abc") + part_of(2, "Cd") + "--B--"
  expect checked([saved]).runs() == ["2-2"]
}

test "runs that aren't kept are still counted" {
  found = checked([whole(v1, alphabet), partial(v1, 0, "AbCDeFg")], max_runs: 1)
  expect found.runs() == ["0-0"] and found.conflicts[0].count == 4 and found.conflicts[0].last == 5
}

test "a run that crosses from one block to the next is one run" {
  before = "a".repeat(block_size - 1)
  expect checked([whole(v1, before + "bbb"), whole(v1, before + "XXb")]).runs()
    == ["{block_size - 1}-{block_size}"]
}

type Start = Int where 0 <= it <= 6
type Bits = List<Bool> where 1 <= it.size <= 6

test "the offsets reported are those where any two pieces differ" (pieces: List<(Start, Bits)>) {
  if pieces.is_empty() { return }
  found = checked(pieces.map(((start, bits)) => {
    partial(v1, start, bits.map(bit => if bit { "1" } else { "0" }).join(""))
  }))

  for at in 0..12 {
    values = pieces.filter_map(((start, bits)) => bits.get(at - start))
    expect found.conflicts.any(conflict => conflict.runs.any(run => run.start <= at < run.end))
      == (values.has(true) and values.has(false))
  }
}

test "only a response that's in every conflict is a suspect" {
  sound = [0, 2, 4, 6].map(start => partial(v1, start, alphabet[start..start + 2]))
  expect checked([whole(v1, alphabet)] + sound).suspects() == []
  expect checked([whole(v1, alphabet.replace("c", "X"))] + sound).suspects() == [0, 2]
  expect checked([whole(v1, alphabet.upper_ascii())] + sound).suspects() == [0]
  expect checked(sound + [partial(v1, 0, "X"), partial(v1, 2, "X")]).suspects() == []
}
