// These tests run the real main on a simulated machine.
import file_details
import io
import shlex
import server/scenarios {
  CommandResult, check_all_or_nothing, check_concurrent, read_file, run_command, write_file,
}
import ./damage { Damage, Shape }
import ./samples {
  alphabet, chunked, dated, in_chunks, multipart_head, part_of, partial, v1, v2, weak, whole,
  without_last,
}
import ./scenes/downloads {
  Day, Label, first_five_of_forty, in_2096, part_of_hello, parts_of_hello, pieces_of_alphabet,
  sign_in, start_of_hello,
}
import ./scenes/helpers { Ending, ending_of, name_at, serve, sum_of, undecided_line, with_saved }

test "pieces of every kind make the file" with scenarios {
  with_saved(pieces_of_alphabet(), () => {
    expect run_command("in -o out") == CommandResult {
      stderr: """
        version "v1": 26 of 26 bytes
          a: 0-5 (cut off)
          b: 4-9, 20-25
          c: 10-19
        complete: wrote 26 bytes to out, from version "v1"

        """,
    }

    expect read_file("out") == alphabet
  })
}

test "an incomplete download prints requests, and leaves an existing output alone" with scenarios {
  with_saved(pieces_of_alphabet()[..2], () => {
    write_file("out", "old")
    result = run_command("in -o out")
    expect result.exit_code == 1 and read_file("out") == "old"
    expect result.stdout == "Range: bytes=10-19\nIf-Range: \"v1\"\nAccept-Encoding: identity\n"
  })
}

test "every version is reported, and every file that's skipped" with scenarios {
  saved: List<Text> = [
    partial(v1 + "Date: Wed, 06 Jan 2027 10:00:00 GMT\r\n", 0, "abc"),
    partial(weak, 3, "d", "*"),
    "HTTP/1.1 503 Busy\r\n\r\n",
  ]
  with_saved(saved, () => {
    write_file("in/new\nline", "notes")
    write_file("in/sub/x", "")
    expect run_command("in -o out").stderr == """
      version "v1": 3 of 26 bytes, dated Wed, 06 Jan 2027 10:00:00 GMT
        a: 0-2
        missing: 3-25
      b alone (weak tag W/"v1"): 1 byte, length unknown
        b: 3-3
        missing: 0-2
      skipped c: its status is 503, not 200 or 206
      skipped new\u{fffd}line: it doesn't begin with an HTTP status line
      skipped sub: it isn't a regular file
      incomplete: version "v1"; 1 request for the rest

      """
  })
}

test "a download through a proxy that answers CONNECT with 200 OK is written" with scenarios {
  with_saved(["HTTP/1.1 200 OK\r\n\r\n" + whole(v1, alphabet)], () => {
    expect run_command("in -o out").exit_code == 0 and read_file("out") == alphabet
  })
}

test "a proxy's reply with nothing after it isn't an empty download" with scenarios {
  with_saved(["HTTP/1.1 200 Connection established\r\nContent-Length: 0\r\n\r\n"], () => {
    write_file("out", "old")
    expect run_command("in -o out").exit_code == 1 and read_file("out") == "old"
  })
}

test "a new version that was appended to a cut-off response isn't mixed into it" with scenarios {
  file = alphabet.repeat(10)
  appended = without_last(250, whole(v2 + dated(2), file.upper_ascii()))
  with_saved([without_last(250, whole(v1 + dated(1), file)) + appended], () => {
    serve(run_command("in -o out").stdout, file)
    expect run_command("in -o out").exit_code == 0 and read_file("out") == file
  })
}

test "a download that had a retry appended still contradicts a sign-in page" with scenarios {
  attempt = without_last(250, whole(v1 + dated(1), alphabet.repeat(10)))
  with_saved([attempt + attempt, whole(dated(9), sign_in)], () => {
    expect run_command("in -o out").exit_code == 4 and read_file("out") is none
  })
}

test "a URL makes whole requests, or curl commands" with scenarios {
  with_saved(["junk"], () => {
    write_file("in/follow-up-001.http", "")
    expect run_command("in -o out --url http://example.com/f").stdout
      == "GET /f HTTP/1.1\r\nHost: example.com\r\nAccept-Encoding: identity\r\n\r\n"
    expect run_command("in -o out --url http://example.com/f --curl").stdout
      == "(set -C; curl -gisSL --raw -H 'Accept-Encoding: identity' http://example.com/f"
        + " > in/follow-up-002.http)\n"
    expect run_command("in -o out " + each("--curl", "--url f", "--max-ranges 0")).exit_code == 2
  })
}

test "each curl command is one that the shell refuses if its name is taken" with scenarios {
  with_saved([], () => {
    write_file("in/follow-up-001.http", partial(v1, 4, "o w", "11"))
    result = run_command("in -o out --url 'https://example.com/f?a=1&b=2' --curl --max-ranges 1")
    rest = `-H 'If-Range: "v1"' -H 'Accept-Encoding: identity' 'https://example.com/f?a=1&b=2'`
    expect result.stdout
      == "(set -C; curl -gisSL --raw -H 'Range: bytes=0-3' {rest} > in/follow-up-002.http)\n"
        + "(set -C; curl -gisSL --raw -H 'Range: bytes=7-10' {rest} > in/follow-up-003.http)\n"
    expect result.exit_code == 1 and result.stderr.contains("2 requests for the rest")
  })
}

test "the output can't replace a response" with scenarios {
  with_saved([whole(v1, alphabet)], () => {
    expect run_command(each("in -o in/a", "in -o in/new", "in -o ./in/../in/a")) == CommandResult {
      exit_code: 2,
      stderr: "assemble: --out can't be inside the folder of responses\n",
    }

    expect read_file("in/a") == whole(v1, alphabet)
  })
}

fn make_link(at: Path, target: Path) {
  scenarios.main_host().run_function(() => {
    file_details.make_symlink(target, at) catch e { panic("{e}") }
  })
}

test "an output that's a link to a new name among the responses is refused" with scenarios {
  with_saved([whole(v1, alphabet)], () => {
    make_link("out", "in/fresh")
    expect run_command("in -o out") == CommandResult {
      exit_code: 2,
      stderr: "assemble: --out is a link to a name that doesn't exist\n",
    }

    expect read_file("in/fresh") is none
  })
}

test "wherever links lead, only an existing file outside the folder is written" with scenarios {
  target: Path = each("kept", "fresh", "in/a", "in/fresh", "alias/fresh", "in/a/x", "nowhere/x")
  is_complete = each(true, false)
  saved = without_last(if is_complete { 0 } else { 1 }, whole(v1, alphabet))
  with_saved([copy saved], () => {
    write_file("kept", "mine")
    make_link("alias", "in")
    make_link("link", target)
    make_link("chain", "link")
    result = run_command("in -o " + each("link", "chain"))
    names = scenarios.main_host().run_function(() => io.list_names("in") catch e { panic("{e}") })
    expect names == ["a"] and read_file("in/a") == saved and read_file("fresh") is none
    if target.display() != "kept" {
      expect result.exit_code == 2 and result.stdout == ""
    } else if is_complete {
      expect result.exit_code == 0 and read_file("kept") == alphabet
    } else {
      expect result.exit_code == 1 and read_file("kept") == "mine"
    }
  })
}

test "a missing folder is an error" with scenarios {
  with_saved([], () => {
    expect run_command("x -o out")
      == CommandResult { exit_code: 2, stderr: "assemble: \"x\": no such file or folder\n" }
  })
}

test "whatever fails, the output is the old file or the whole new one" with scenarios {
  with_saved(pieces_of_alphabet(), () => {
    write_file("out", "old")
    check_all_or_nothing("in -o out")
  })
}

test "two runs at once act as if one ran after the other" with scenarios {
  with_saved(pieces_of_alphabet(), () => check_concurrent("in -o out", "in -o out"))
}

// The sound response shares its tag with the damaged one, so damage to the data has to be noticed.
test "one damaged byte never panics, and never makes a wrong file" (
  is_chunked: Bool,
  position: u8,
  new_byte: u8?,
) with scenarios {
  parts = part_of(4, "efghij") + part_of(20, "uvwxyz") + "--B--\r\n"
  text = if is_chunked {
    multipart_head(v1 + chunked) + in_chunks(parts, 40)
  } else {
    multipart_head(v1) + parts
  }

  var damaged = copy text.bytes
  index = Int(position) % damaged.size
  if new_byte is some(byte) { damaged[index] = byte } else { damaged.truncate(index) }
  with_saved([whole(v1, alphabet)], () => {
    write_file("in/damaged", damaged)
    result = run_command("in -o out")
    if result.stderr.contains("conflict") and result.exit_code == 3 {
      expect read_file("out") is none
    } else {
      expect result.exit_code == 0 and read_file("out") == alphabet
    }
  })
}

test "damage to bytes that only one response holds makes a wrong file only if it can't be seen" (
  shape: Shape,
  damage: Damage,
  position: u8,
) with scenarios {
  sound = shape.saved(alphabet)

  // Drawn numbers lean small, so this counts from the end, where the body is.
  damaged = damage.apply(sound, sound.size - 1 - Int(position) % sound.size)
  with_saved([copy damaged], () => {
    var result = run_command("in -o out")
    if result.exit_code == 1 {
      serve(result.stdout, alphabet)
      result = run_command("in -o out")
    }

    if read_file("out") is some(file) {
      expect result.exit_code == 0 and (file == alphabet or shape.could_send(file, damaged))
    } else {
      // The damage altered the length or the bytes, so that the server's replies don't fit.
      expect damage is not :cut and result.exit_code is 1 | 3
    }
  })
}

const hello_world_sum = "b94d27b9934d3e08a52e52d7da7dabfac484efe37a5380ee9088f7ace2efcde9"
const hello_there_sum = "12998c017066eb0d2a70b94e6ed3192985855ce390f321bbdb832022888bd251"

// Runs with the checksum of "hello world".
fn ask_for_hello(options: Str = "") -> Ending { ending_of("--sha256 {hello_world_sum} {options}") }

fn matched(name: Str, repair: Str = "") -> Ending {
  last_line = "complete: wrote 11 bytes to out, from {name}; sha256 matches{repair}"
  Ending { exit_code: 0, last_line, file: "hello world" }
}

fn requested(range: Str) -> Ending {
  requests = "Range: bytes={range}\nIf-Range: \"v1\"\nAccept-Encoding: identity\n"
  Ending { exit_code: 1, requests, last_line: `incomplete: version "v1"; 1 request for the rest` }
}

fn found_hello_there(name: Str) -> Ending {
  last_line = "mismatch: {name} has sha256 {hello_there_sum}, not {hello_world_sum}"
  Ending { exit_code: 5, last_line }
}

test "a checksum is 64 hex digits" with scenarios {
  short = hello_world_sum[..63]
  given = each("", short, short[..62], short + "g", short + " ", short + "9a", short + "9ab")
  with_saved([whole(v1, "hello world")], () => {
    result = run_command("in -o out '--sha256={given}'")
    expect result.exit_code == 2 and result.stdout == "" and read_file("out") is none
    expect result.stderr.contains("--sha256") and result.stderr.contains("64 hex digits")
  })
}

test "a file that has the checksum is written, as it's encoded" with scenarios {
  with_saved([whole(v1 + "Content-Encoding: gzip\r\n", "hello world")], () => {
    expect ask_for_hello() == matched(`version "v1", encoded as gzip`)
  })
}

test "an empty file has a checksum too" with scenarios {
  with_saved([whole(v1, "")], () => {
    expect ask_for_hello().exit_code == 5
    expect run_command("in -o out --sha256 {sum_of("")}").exit_code == 0 and read_file("out") == ""
  })
}

test "a file with another checksum isn't written, even if it's picked" with scenarios {
  with_saved([whole(v1, "hello world"), whole(v2, "hello there")], () => {
    expect ask_for_hello("--pick b") == found_hello_there(`version "v2"`)
  })
}

test "a mismatch gives both checksums in lower case" with scenarios {
  with_saved([whole(weak, "hello there")], () => {
    result = run_command("in -o out --sha256 {hello_world_sum.upper_ascii()}")
    expect result.stderr.lines().last() == found_hello_there(`a alone (weak tag W/"v1")`).last_line
  })
}

test "if no version matches, a tie is a mismatch of the first tied version" with scenarios {
  saved: List<Text> = [
    whole(v1 + dated(0), "stale"),
    whole(v2 + dated(1), "hello there"),
    whole(weak + dated(1), "other"),
  ]
  with_saved(saved, () => { expect ask_for_hello() == found_hello_there(`version "v2"`) })
}

test "a doubt comes before a mismatch" with scenarios {
  with_saved([first_five_of_forty(v1), whole(dated(9), sign_in)], () => {
    expect ask_for_hello() == Ending { exit_code: 4, last_line: undecided_line() }
  })
}

test "a checksum doesn't stand in for a stated length" with scenarios {
  with_saved([partial(v1, 0, "hello world", "*")], () => {
    expect ask_for_hello() == requested("10-")
  })
}

test "a checksum doesn't stand in for a strong tag" with scenarios {
  with_saved([partial(weak, 0, "hello", "11"), partial(weak, 5, " world", "11")], () => {
    expect ask_for_hello().exit_code == 1 and read_file("out") == "mine"
  })
}

test "the checksum chooses an older version, and may be in capitals" with scenarios {
  with_saved([whole(v1 + dated(0), "hello world"), whole(v2 + dated(9), "hello there")], () => {
    result = run_command("in -o out --sha256 {hello_world_sum.upper_ascii()}")
    expect result.exit_code == 0 and result.stdout == "" and read_file("out") == "hello world"
    expect result.stderr.lines().last() == matched(`version "v1"`).last_line
  })
}

test "a match is written whatever would have stopped it" with scenarios {
  (headers, other) = each(
    (Text(""), whole(v2, "hello there")),
    (dated(9), first_five_of_forty(v1)),
    (dated(0), first_five_of_forty(v1)),
    (dated(0), partial(weak + dated(9), 0, "h", "11")),
    (Text(in_2096), whole(v2 + dated(0), "hello there")),
  )
  with_saved([other, whole(headers, "hello world")], () => {
    expect run_command("in -o out").exit_code is 1 | 4
    expect ask_for_hello() == matched("b alone (no tag)")
  })
}

test "an empty response with no ETag is written if it matches" with scenarios {
  with_saved([whole("", "")], () => {
    expect run_command("in -o out --sha256 {sum_of("")}").exit_code == 0 and read_file("out") == ""
  })
}

test "of several matches, the first in the report is used unless one is picked" with scenarios {
  with_saved([whole(v2 + dated(0), "hello world"), whole(v1 + dated(9), "hello world")], () => {
    expect ask_for_hello() == matched(`version "v2"`)
    expect ask_for_hello("--pick b") == matched(`version "v1"`)
    expect ask_for_hello("--pick c").exit_code == 2 and read_file("out") == "mine"
  })
}

test "a repair names the overruled response, and still reports the conflict" with scenarios {
  with_saved([start_of_hello("hello Xo"), part_of_hello(4, "o world")], () => {
    expect run_command("in -o out --sha256 {hello_world_sum}" + each("", " --pick a", " --pick b"))
      == CommandResult {
        stderr: """
          version "v1": 11 of 11 bytes
            a: 0-7 (cut off)
            b: 4-10
            conflict at offset 6: a has 0x58, b has 0x77
          complete: wrote 11 bytes to out, from version "v1"; sha256 matches with a overruled

          """,
      }

    expect read_file("out") == "hello world"
  })
}

test "an overruled response still supplies what no other holds" with scenarios {
  saved = [start_of_hello("hello w"), part_of_hello(4, "X wXrld"), part_of_hello(6, "wor")]
  with_saved(saved, () => {
    expect ask_for_hello() == matched(`version "v1"`, " with b overruled")
  })
}

const unrepaired = Ending {
  exit_code: 3,
  last_line: `conflict: nothing was written from version "v1"; remove the faulty response, and run again`,
}

test "a version that no one overruling repairs is still a conflict" with scenarios {
  other = each(
    part_of_hello(4, "Y world"),  // Both are faulty.
    part_of_hello(7, "Yrld"),     // Nothing else holds offset 6.
    partial(v1, 4, "o world", "12"),
  )
  with_saved([start_of_hello("hello Xo"), other], () => { expect ask_for_hello() == unrepaired })
}

test "an overruling doesn't count if other responses disagree, even where it would match"
    with scenarios {
  saved = [start_of_hello("hello Xorld"), part_of_hello(5, " wo"), part_of_hello(6, "X")]
  with_saved(saved, () => { expect ask_for_hello() == unrepaired })
}

test "a response whose own parts disagree is repaired only where another holds them"
    with scenarios {
  with_saved([parts_of_hello([(0, "hello world"), (6, "X")])], () => {
    expect ask_for_hello() == unrepaired
    write_file("in/b", part_of_hello(6, "w"))
    expect ask_for_hello() == matched(`version "v1"`, " with a overruled")
  })
}

test "a repaired version comes before a later match in the report" with scenarios {
  saved = [start_of_hello("Xello world"), whole(v2, "hello world"), part_of_hello(0, "h")]
  with_saved(saved, () => {
    expect ask_for_hello() == matched(`version "v1"`, " with a overruled")
  })
}

test "whatever fails in a repair, the output is the old file or the right one" with scenarios {
  with_saved([start_of_hello("hello Xo"), part_of_hello(4, "o world")], () => {
    write_file("out", "old")
    check_all_or_nothing("in -o out --sha256 {hello_world_sum}")
  })
}

test "with a checksum, the rest is requested despite a conflict, and then it's repaired"
    with scenarios {
  with_saved([start_of_hello("helXo"), part_of_hello(2, "llo w")], () => {
    expect run_command("in -o out").exit_code == 3
    expect ask_for_hello(each("", "--pick b")) == requested("7-10")
    result = run_command("in -o out --sha256 {hello_world_sum}")
    expect result.stderr.contains("conflict at offset 3")
    serve(result.stdout, "hello world")
    expect ask_for_hello() == matched(`version "v1"`, " with a overruled")
  })
}

test "with a checksum, a conflict doesn't stop the request for an unstated length" with scenarios {
  with_saved([partial(v1, 0, "helXo world", "*"), partial(v1, 3, "l", "*")], () => {
    expect ask_for_hello() == requested("10-")
  })
}

test "with a checksum, a conflict in length still stops a version that lacks bytes" with scenarios {
  with_saved([start_of_hello(each("hello", "helXo")), partial(v1, 3, "l", "12")], () => {
    expect ask_for_hello() == unrepaired
  })
}

test "with a checksum, a conflict in an incomplete version doesn't hide a wrong clock"
    with scenarios {
  saved = [start_of_hello("helXo"), partial(v1 + in_2096, 3, "l", "11"), partial(v2, 0, "h", "11")]
  with_saved(saved, () => {
    ending = ask_for_hello()
    expect ending.exit_code == 4 and ending.requests == "" and ending.file == "mine"
    expect ending.last_line.starts_with("undecided: b is dated more than 24 hours ahead")
  })
}

// A log of HTTP traffic, whose entry is dated after any response that `dated` gives.
const log = "HTTP/1.1 200 OK\r\nDate: Wed, 06 Jan 2027 10:02:00 GMT\r\n\r\nhi"

test "a file that looks like an appended response is written if it matches" with scenarios {
  with_saved([whole(v1 + dated(0), log)], () => {
    expect run_command("in -o out --sha256 {sum_of(log)}" + each("", " --pick a"))
      == CommandResult {
        stderr: """
          version "v1": 58 of 58 bytes, dated Wed, 06 Jan 2027 10:00:00 GMT
            a: 0-57
          complete: wrote 58 bytes to out, from version "v1"; sha256 matches

          """,
      }

    expect read_file("out") == log
  })
}

test "without a match, a file that holds a recent head is taken for an appended response"
    with scenarios {
  with_saved([whole(v1 + dated(0), log)], () => {
    result = run_command("in -o out" + each("", " --pick a") + each("", " --sha256 {sum_of("")}"))
    expect result == run_command("in -o out") and read_file("out") is none
    expect result.exit_code == 1 and result.stdout.starts_with("Range: bytes=0-57\n")
  })
}

test "a checksum doesn't let an appended response pass for data" with scenarios {
  file = "x".repeat(200)
  saved =
    without_last(99, whole(v1 + dated(0), file)) + without_last(190, whole(v1 + dated(9), file))
  with_saved([saved], () => {
    result = run_command("in -o out --sha256 {sum_of(file)}")
    expect result.exit_code == 1 and read_file("out") is none
    expect result.stdout == "Range: bytes=0-199\nIf-Range: \"v1\"\nAccept-Encoding: identity\n"
    expect result.stderr.contains("another response was appended to it")
  })
}

test "a version that matches at the first try comes before one that needs the second"
    with scenarios {
  with_saved([whole(v1 + dated(0), log), whole(v2, log)], () => {
    result = run_command("in -o out --sha256 {sum_of(log)}")
    expect result.stderr.ends_with("from version \"v2\"; sha256 matches\n")
    expect result.stderr.contains("\n  a: no bytes (")
    expect run_command("in -o out --sha256 {sum_of(log)} --pick a").stderr
      .ends_with("from version \"v1\"; sha256 matches\n")
  })
}

test "with --pick, no other version gets a second try for the checksum" with scenarios {
  with_saved([whole(v1 + dated(0), log), whole(v2, "other")], () => {
    expect run_command("in -o out --sha256 {sum_of(log)} --pick b").exit_code == 5
    expect read_file("out") is none
  })
}

table Entry | text: Str {
  later     | log
  tagged    | "HTTP/1.1 200 OK\r\nETag: \"v1\"\r\n\r\n"
  earlier   | "HTTP/1.1 200 OK\r\nDate: Tue, 05 Jan 2027 10:00:00 GMT\r\n\r\n"
  plain     | "GET / HTTP/1.1\r\n\r\n"
}

type Entries = List<Entry> where 1 <= it.size <= 3
type Delivery = sized | cut_off | unsized | chunked | multipart

// A response with the file's first `held` bytes.
fn Delivery.saved(self, headers: Str, file: Str, held: Int) -> Text {
  start = file[..held]
  match self {
    :sized => partial(headers, 0, start, "{file.size}")
    :cut_off => without_last(file.size - held, whole(headers, file))
    :unsized => "HTTP/1.1 200 OK\r\n{headers}\r\n{start}"
    :chunked => "HTTP/1.1 200 OK\r\n{headers}{chunked}\r\n{without_last(5, in_chunks(start, 99))}"
    :multipart => multipart_head(headers) + part_of(0, start, "*") + "--B--"
  }
}

test "whatever my file holds, and however it came, its checksum gets it written" (
  entries: Entries,
  is_dated: Bool,
  delivery: Delivery,
  split: u8,
  has_faulty: Bool,
  is_picked: Bool,
) with scenarios {
  file = entries.map(entry => entry.text).join("") + "end"
  held = file.size - 1 - Int(split) % (file.size - 1)
  headers = v1 + if is_dated { dated(0) } else { "" }
  var saved: List<Text> = [
    whole(v2 + dated(1), log + "of another version"),
    delivery.saved(headers, file, held),
    partial(headers, held, file[held..], "{file.size}"),
  ]
  if has_faulty { saved.push(partial(headers, 0, "#", "*")) }
  with_saved(saved, () => {
    option = if is_picked { "--pick b" } else { "" }
    result = run_command("in -o out --sha256 {sum_of(file)} {option}")
    expect result.exit_code == 0 and read_file("out") == file
    expect result.stderr.contains("\n  a: no bytes (")
    expect result.stderr.contains("\n  b: 0-{held - 1}")
    expect result.stderr.contains("\n  c: {held}-{file.size - 1}\n")
    expect result.stderr.contains("conflict at offset 0: ") == has_faulty
    expect result.stderr.ends_with(" with d overruled\n") == has_faulty
  })
}

type Spot = Int where 0 <= it <= 3

// The bytes of "abcd" from `start` on, less the last `lost`. The one at `flaw` is in upper case.
data Stretch { start: Spot, lost: Spot, flaw: Spot? }

fn Stretch.body(self, is_mended: Bool) -> Text {
  var file = copy "abcd".bytes
  if @flaw is some(at) and not is_mended { file[at] = "ABCD"[at] }
  file[@start..max(4 - @lost, @start + 1)].utf8_lossy()
}

// The cases that are drawn most often are the sound ones.
table Stating | length: Str {
  truly       | "4"
  also_truly  | "4"
  not_at_all  | "*"
  falsely     | "5"
}

data Reply { label: Label, parts: Parts, stating: Stating, day: Day? }
type Parts = List<Stretch> where 1 <= it.size <= 2
type Replies = List<Reply> where 1 <= it.size <= 5

fn Reply.saved(self, is_mended: Bool = false) -> Text {
  parts = @parts.map(stretch => part_of(stretch.start, stretch.body(is_mended), @stating.length))
  multipart_head(@label.header() + (@day?.header else "")) + parts.join("") + "--B--\r\n"
}

fn Reply.bytes_at(self, at: Int) -> List<u8> {
  @parts.filter_map(stretch => stretch.body(false).get(at - stretch.start))
}

// The indexes of the replies that make up one version with the one at `index`.
fn members_with(replies: [Reply], index: Int) -> List<Int> {
  label = replies[index].label
  List
    .filled_by(replies.size, i => i)
    .filter(i => i == index or (label != :weak and replies[i].label == label))
}

fn is_full(members: [Reply]) -> Bool {
  members.any(member => member.stating.length == "4")
    and members.all(member => member.stating.length != "5")
    and [0, 1, 2, 3].all(at => members.any(member => not member.bytes_at(at).is_empty()))
}

// The file that a full version makes, if the bytes in use agree everywhere.
fn file_of(members: [Reply], overruled: Int?) -> Text? {
  var file = List<u8>()
  for at in 0..4 {
    var in_use = List<u8>()
    for index, member in members {
      if index != overruled { in_use.append(member.bytes_at(at)) }
    }

    if in_use.is_empty() and overruled is some(index) { in_use = members[index].bytes_at(at) }
    if in_use.any(byte => byte != in_use[0]) { return none }
    file.push(in_use[0])
  }

  file.utf8_lossy()
}

fn version_name(replies: [Reply], index: Int) -> Text {
  match replies[index].label {
    :first => `version "v1"`
    :second => `version "v2"`
    :weak => "{name_at(index)} alone (weak tag W/\"v1\")"
  }
}

// Overrules every response of every version in turn. Returns how a match's last line ends.
fn slow_match(replies: [Reply], tried: [Int], wanted: Str) -> Text? {
  for index in tried {
    indexes = members_with(replies, index)
    members = indexes.map(i => replies[i])
    if not is_full(members) { continue }
    ending = "{version_name(replies, index)}; sha256 matches"
    if file_of(members, none) == wanted { return ending }
    for overruled, i in indexes {
      if file_of(members, overruled) == wanted { return "{ending} with {name_at(i)} overruled" }
    }
  }

  none
}

// With no match, the model is a run with no checksum, on a folder in which the versions that
// aren't full have had their flaws mended.
test "a run with a checksum ends as a model that tries every overruling has it" (
  replies: Replies,
  pick: Spot?,
  wanted_flaw: Spot?,
) with scenarios {
  wanted = Stretch { start: 0, lost: 0, flaw: wanted_flaw }.body(false)
  picked = pick.map(index => index % replies.size)
  option = picked.map(index => "--pick {name_at(index)}") else ""
  tried = List.filled_by(replies.size, i => i).filter(i => picked is none or picked == i)
  with_saved(replies.map(each => each.saved()), () => {
    write_file("out", "mine")
    result = run_command("in -o out --sha256 {sum_of(wanted)} {option}")
    lines = result.stderr.lines()
    last_line = lines[lines.size - 1]
    expect run_command("in -o plain {option}").stderr
      .starts_with(lines[..lines.size - 1].join("\n"))
    if slow_match(replies, tried, wanted) is some(ending) {
      expect result.exit_code == 0 and result.stdout == "" and read_file("out") == wanted
      expect last_line == "complete: wrote 4 bytes to out, from {ending}"
      return
    }

    expect read_file("out") == "mine"
    for index, saved in replies {
      is_mended = not is_full(members_with(replies, index).map(i => replies[i]))
      write_file("mended/{name_at(index)}", saved.saved(is_mended))
    }

    plain = run_command("mended -o plain {option}")
    plain_line = plain.stderr.lines().last() else ""
    expect result.stdout == plain.stdout
    if plain.exit_code == 0 {
      name = plain_line.trim_prefix("complete: wrote 4 bytes to plain, from ")
      found = sum_of(read_file("plain") else "")
      expect result.exit_code == 5
      expect last_line == "mismatch: {name} has sha256 {found}, not {sum_of(wanted)}"
    } else if plain_line.contains("several versions are complete") {
      expect result.exit_code == 5 and last_line.starts_with("mismatch: ")
    } else {
      expect result.exit_code == plain.exit_code and last_line == plain_line
    }
  })
}

fn run_with_headers(given: [Text], options: Str = "") -> CommandResult {
  words = given.map(header => "--header {shlex.quote(header)}").join(" ")
  run_command("in -o out {words} {options}")
}

const rest_of_hello = "Range: bytes=5-10\nIf-Range: \"v1\"\nAccept-Encoding: identity\n"

test "my header comes after the request's own, and doesn't change the report" with scenarios {
  with_saved([start_of_hello("hello")], () => {
    expect run_with_headers(["Cookie: s=1; t=2"]) == CommandResult {
      exit_code: 1,
      stdout: rest_of_hello + "Cookie: s=1; t=2\n",
      stderr: run_command("in -o out").stderr,
    }

    expect run_with_headers(["-X: 1"]).stdout == rest_of_hello + "-X: 1\n"
  })
}

test "every request has my headers, spelled as I gave them" with scenarios {
  with_saved([part_of_hello(4, "o w")], () => {
    result = run_with_headers(
      ["authorization:Bearer a:b", "Referer: \t https://example.com/get  "],
      "--max-ranges 1",
    )
    others = "If-Range: \"v1\"\nAccept-Encoding: identity\n"
      + "authorization: Bearer a:b\nReferer: https://example.com/get\n"
    expect result.stdout == "Range: bytes=0-3\n{others}\nRange: bytes=7-10\n{others}"
    expect result.exit_code == 1 and result.stderr.contains("2 requests for the rest")
  })
}

test "my Host replaces the URL's" with scenarios {
  with_saved([start_of_hello("hello")], () => {
    given: List<Text> = ["host: files.example.com", "Cookie: s=1"]
    result = run_with_headers(given, "--url http://192.0.2.7:8080/f.zip")
    expect result.exit_code == 1
    expect result.stdout
      == "GET /f.zip HTTP/1.1\r\nRange: bytes=5-10\r\nIf-Range: \"v1\"\r\n"
        + "Accept-Encoding: identity\r\nhost: files.example.com\r\nCookie: s=1\r\n\r\n"
  })
}

test "curl gets my header quoted" with scenarios {
  with_saved([start_of_hello("hello")], () => {
    result = run_with_headers(["Cookie: s=it's $(id)"], "--url https://example.com/f.zip --curl")
    expect result.exit_code == 1
    expect result.stdout
      == `(set -C; curl -gisSL --raw -H 'Range: bytes=5-10' -H 'If-Range: "v1"'`
        + ` -H 'Accept-Encoding: identity' -H 'Cookie: s=it'\''s $(id)' https://example.com/f.zip`
        + " > in/follow-up-001.http)\n"
  })
}

test "a request for the whole file has my headers, repeats included" with scenarios {
  with_saved([each(without_last(6, whole(weak, "hello world")), "junk")], () => {
    result = run_with_headers(["X-Api_Key2: one", "X-Api_Key2: two"])
    expect result.stdout == "Accept-Encoding: identity\nX-Api_Key2: one\nX-Api_Key2: two\n"
    expect result.exit_code == 1 and result.stderr.contains("1 request for the whole file")
  })
}

test "a refused header stops the run, and isn't shown" with scenarios {
  (refused, problem) = each(
    ("Cookie: s=1\r\nX-Other: 2", "has a control character in its value"),
    ("Authorization:  ", "has no value"),
    ("Bearer secret:1", "needs a name of only ASCII letters, digits, hyphens and underscores"),
    ("--secret", "has no colon after its name"),
    ("", "has no colon after its name"),
  )
  with_saved([start_of_hello(each("hello", "hello world"))], () => {
    expect run_with_headers(["Cookie: s=1", refused])
      == CommandResult { exit_code: 2, stderr: "assemble: --header number 2 {problem}\n" }
    expect read_file("out") is none
  })
}

test "my headers don't affect what's written" with scenarios {
  with_saved([whole(v1, "hello world")], () => {
    result = run_with_headers([each("Cookie: s=1", "Range: bytes=0-1", "Accept-Encoding: gzip")])
    expect result.exit_code == 0 and read_file("out") == "hello world"
    expect result == run_command("in -o out")
  })
}

fn left_out(name: Str) -> Text {
  "left out --header {name} where it would change which bytes are asked for"
}

test "my headers can't change which bytes of the rest are asked for" with scenarios {
  (name, value) = each(("range", "bytes=0-"), ("If-Range", `"v0"`), ("ACCEPT-ENCODING", "gzip, br"))
  with_saved([start_of_hello("hello")], () => {
    result = run_with_headers(["{name}: {value}", "Cookie: s=1"])
    expect result.exit_code == 1 and result.stdout == rest_of_hello + "Cookie: s=1\n"
    expect result.stderr.lines()[3..]
      == [left_out(name), `incomplete: version "v1"; 1 request for the rest`]
  })
}

test "a header that asks for the same bytes replaces the request's own" with scenarios {
  with_saved([start_of_hello("hello")], () => {
    result = run_with_headers([`if-range: "v1"`, "range: bytes=5-10"])
    expect result.stdout == "Accept-Encoding: identity\nif-range: \"v1\"\nrange: bytes=5-10\n"
    expect not result.stderr.contains("left out")
  })
}

test "the whole file isn't asked for in another encoding, or in part" with scenarios {
  with_saved(["junk"], () => {
    result = run_with_headers([
      "accept-encoding: gzip",
      "Range: bytes=3-",
      `If-Range: "v0"`,
      "ACCEPT-ENCODING: identity",
    ])
    expect result.stdout == "If-Range: \"v0\"\nACCEPT-ENCODING: identity\n"
    expect result.stderr.lines().filter(line => line.starts_with("left"))
      == [left_out("accept-encoding"), left_out("Range")]
  })
}

test "my browser's encodings don't get me the whole file compressed" with scenarios {
  with_saved([without_last(6, whole(weak, "hello world"))], () => {
    result = run_with_headers([
      "Accept-Encoding: gzip, deflate, br, zstd",
      "Cookie: s=1",
      `If-None-Match: W/"v1"`,
    ])
    expect result.exit_code == 1 and result.stdout == "Accept-Encoding: identity\nCookie: s=1\n"
    expect result.stderr.lines()[3..5] == [left_out("Accept-Encoding"), left_out("If-None-Match")]
  })
}

test "my browser's conditions don't get me a 304" with scenarios {
  with_saved([start_of_hello("hello")], () => {
    result = run_with_headers([
      `IF-NONE-MATCH: "v1"`,
      "Cookie: s=1",
      "if-modified-since: Tue, 14 Nov 2023 22:13:20 GMT",
    ])
    expect result.exit_code == 1 and result.stdout == rest_of_hello + "Cookie: s=1\n"
    expect result.stderr.lines()[3..5] == [left_out("IF-NONE-MATCH"), left_out("if-modified-since")]
  })
}

test "a wrongly quoted header isn't shown as an unknown option" with scenarios {
  (words, number) = each(
    ("'--header Cookie: secret'", 4),
    ("--headerCookie:secret", 4),
    ("--header=Cookie: --secret", 5),
    ("--header Authorization: Bearer -secret", 7),
  )
  with_saved([], () => {
    expect run_command("in -o out {words}") == CommandResult {
      exit_code: 2,
      stderr: "assemble: argument {number} is an unknown option;"
        + " if it's part of a --header, check the quotes\n",
    }
  })
}

test "an unknown option that can't be part of a header is shown" with scenarios {
  option = each("--crul", "--headers")
  with_saved([], () => {
    expect run_command("in -o out {option} --header A:b").stderr.contains("unknown option {option}")
  })
}
