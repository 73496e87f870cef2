// Compares whole runs with a model that marks each offset that a version has received.
import server/scenarios { read_file, run_command, write_file }
import ../fake_server
import ../samples { chunked, in_chunks, multipart_head, part_of, partial, whole, without_last }
import ./downloads { Day, Label, Position }
import ./helpers { serve, with_saved }

type Form = restart | one_range | two_ranges | chunked_range

// One attempt at the download, of which the last `lost` bytes of data never arrived.
data Attempt { label: Label, form: Form, from: Position, to: Position, lost: Position }
type Attempts = List<Attempt> where 1 <= it.size <= 8

fn Attempt.saved(self) -> (Text, Set<Int>) { @saved_with(@label.header(), @label.contents()) }

// Returns the saved response, and the offsets of `contents` that it holds.
fn Attempt.saved_with(self, headers: Str, contents: Str) -> (Text, Set<Int>) {
  start = if @form is :restart { 0 } else { min(@from, @to) }
  end = if @form is :restart { 26 } else { max(@from, @to) + 1 }
  body = contents[start..end]
  lost = @lost % body.size
  var held = Set<Int>()
  for at in start..end - lost { held.add(at) }
  text = match @form {
    :restart => without_last(lost, whole(headers, body))
    :one_range => without_last(lost, partial(headers, start, body))
    :two_ranges => {
      held.extend([24, 25])
      multipart_head(headers)
        + part_of(24, contents[24..])
        + without_last(lost + 2, part_of(start, body))
    }
    :chunked_range => {
      head =
        "HTTP/1.1 206 OK\r\n{headers}{chunked}Content-Range: bytes {start}-{end - 1}/26\r\n\r\n"
      head + without_last(5, in_chunks(body[..body.size - lost], 3))
    }
  }

  (text, held)
}

test "a picked version is requested as a model has it, and then finished" (attempts: Attempts)
    with scenarios {
  picked = attempts[0]
  var held = picked.saved().1
  for attempt in attempts {
    if attempt.label == picked.label and picked.label != :weak { held.add_all(attempt.saved().1) }
  }

  contents = picked.label.contents()
  with_saved(attempts.map(attempt => attempt.saved().0), () => {
    result = run_command("in -o out --pick a --max-ranges 2")
    if held.size == 26 {
      expect result.exit_code == 0 and result.stdout == "" and read_file("out") == contents
      return
    }

    expect result.exit_code == 1 and read_file("out") is none
    if picked.label is :weak {
      expect result.stdout == "Accept-Encoding: identity\n"
      return
    }

    tag = picked.label.header()
    expect result.stdout.contains(fake_server.if_range(tag))
    for range in fake_server.ranges_in(result.stdout) {
      last = range.last else panic("a range has two ends")
      for at in range.first..=last {
        expect at < 26 and not held.has(at)
        held.add(at)
      }
    }

    expect held.size == 26
    serve(result.stdout, contents, tag)
    expect run_command("in -o out --pick a").exit_code == 0 and read_file("out") == contents
  })
}

// `full` stands for an attempt that got the whole file, which chance would seldom make.
// A `garbled` attempt has the wrong byte at every offset.
type Luck = as_drawn | full | garbled
data Visit { attempt: Attempt, day: Day?, luck: Luck }
type Visits = List<Visit> where it.size <= 5

fn Visit.contents(self) -> Text {
  if @luck is :garbled { "#".repeat(26) } else { @attempt.label.contents() }
}

fn Visit.saved(self) -> (Text, Set<Int>) {
  attempt = if @luck is :full { Attempt { ..@attempt, form: :restart, lost: 0 } } else { @attempt }
  attempt.saved_with(@attempt.label.header() + (@day?.header else ""), @contents())
}

// What the model knows of one version.
data Candidate {
  label: Label,
  bytes: Map<Int, u8> = Map(),
  days: List<Int> = [],
  has_conflict: Bool = false,
}

fn Candidate.is_complete(self) -> Bool { @bytes.size == 26 and not @has_conflict }

fn Candidate.is_older_than(self, other: Candidate) -> Bool {
  not @days.is_empty() and other.days.any(later => @days.all(day => day < later))
}

fn Candidate.may_have_replaced(self, other: Candidate) -> Bool {
  @label != other.label and @days.any(later => other.days.all(day => day < later))
}

fn candidates_of(visits: [Visit]) -> List<Candidate> {
  var candidates = List<Candidate>()
  for visit in visits {
    label = visit.attempt.label
    index =
      candidates.find_where(known => known.label == label and label != :weak) else candidates.size
    if index == candidates.size { candidates.push(Candidate { label }) }
    edit candidate = candidates[index]
    if visit.day is some(day) { candidate.days.push(Int(day)) }
    for at in visit.saved().1 {
      byte = visit.contents()[at]
      if candidate.bytes.get(at) is some(other) and other != byte { candidate.has_conflict = true }
      candidate.bytes[at] = byte
    }
  }

  candidates
}

// Each run of missing bytes, as its first and last offsets.
fn Candidate.missing(self) -> List<(Int, Int)> {
  var runs = List<(Int, Int)>()
  for at in 0..26 {
    if @bytes.has(at) { continue }
    if at == 0 or @bytes.has(at - 1) { runs.push((at, at)) } else { runs[runs.size - 1].1 = at }
  }

  runs
}

// The file, once a server has filled in what's missing.
fn Candidate.finished(self) -> Text {
  var file = copy @label.contents().bytes
  for at, byte in @bytes { file[at] = byte }
  file.utf8_lossy()
}

test "without --pick, a version is chosen as a model has it, and the answers finish it" (
  visits: Visits,
) with scenarios {
  candidates = candidates_of(visits)
  usable = candidates.filter(each => each.label != :weak or each.is_complete())
  newest = usable.filter(each => not usable.any(other => each.is_older_than(other)))
  complete = newest.filter(each => each.is_complete())
  with_saved(visits.map(visit => visit.saved().0), () => {
    write_file("in/notes", "not a response")
    write_file("out", "old")
    result = run_command("in -o out")
    seen = (result.exit_code, copy result.stdout, read_file("out") else "")
    if complete.size > 1 {
      expect seen == (4, "", "old")
      return
    }

    chosen = complete.first() else newest.max_by(each => each.bytes.size) else {
      expect seen == (1, "Accept-Encoding: identity\n", "old")
      return
    }

    is_outdated = candidates.any(other => other.may_have_replaced(chosen))
    (final_code, final_file) = if is_outdated { (4, Text("old")) } else { (0, chosen.finished()) }
    if chosen.has_conflict {
      expect seen == (3, "", "old")
    } else if chosen.days.has(Int(Day.far_ahead)) and candidates.size > 1 {
      expect seen == (4, "", "old")
    } else if chosen.is_complete() {
      expect seen == (final_code, "", final_file)
    } else {
      tag = chosen.label.header()
      ranges = chosen.missing().map(((first, last)) => "{first}-{last}").join(",")
      condition = fake_server.if_range(tag)
      expect seen == (1, "Range: bytes={ranges}\n{condition}\nAccept-Encoding: identity\n", "old")
      serve(result.stdout, chosen.label.contents(), tag)
      expect run_command("in -o out").exit_code == final_code and read_file("out") == final_file
    }
  })
}
