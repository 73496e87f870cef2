// What --sha256 accepts, which version it chooses, and how a run ends if none matches.
import server/scenarios { read_file, run_command }
import ../samples { dated, partial, v1, v2, weak, whole }
import ./downloads { first_five_of_forty, in_2096, sign_in }
import ./helpers { Ending, ending_of, sum_of, undecided_line, with_saved }

pub const hello_world_sum = "b94d27b9934d3e08a52e52d7da7dabfac484efe37a5380ee9088f7ace2efcde9"
const hello_there_sum = "12998c017066eb0d2a70b94e6ed3192985855ce390f321bbdb832022888bd251"

// Runs with the checksum of "hello world".
pub fn ask_for_hello(options: Str = "") -> Ending {
  ending_of("--sha256 {hello_world_sum} {options}")
}

pub fn matched(name: Str, repair: Str = "") -> Ending {
  last_line = "complete: wrote 11 bytes to out, from {name}; sha256 matches{repair}"
  Ending { exit_code: 0, last_line, file: "hello world" }
}

pub fn requested(range: Str) -> Ending {
  requests = "Range: bytes={range}\nIf-Range: \"v1\"\nAccept-Encoding: identity\n"
  Ending { exit_code: 1, requests, last_line: `incomplete: version "v1"; 1 request for the rest` }
}

fn found_hello_there(name: Str) -> Ending {
  last_line = "mismatch: {name} has sha256 {hello_there_sum}, not {hello_world_sum}"
  Ending { exit_code: 5, last_line }
}

test "a checksum is 64 hex digits" with scenarios {
  short = hello_world_sum[..63]
  given = each("", short, short[..62], short + "g", short + " ", short + "9a", short + "9ab")
  with_saved([whole(v1, "hello world")], () => {
    result = run_command("in -o out '--sha256={given}'")
    expect result.exit_code == 2 and result.stdout == "" and read_file("out") is none
    expect result.stderr.contains("--sha256") and result.stderr.contains("64 hex digits")
  })
}

test "a file that has the checksum is written, as it's encoded" with scenarios {
  with_saved([whole(v1 + "Content-Encoding: gzip\r\n", "hello world")], () => {
    expect ask_for_hello() == matched(`version "v1", encoded as gzip`)
  })
}

test "an empty file has a checksum too" with scenarios {
  with_saved([whole(v1, "")], () => {
    expect ask_for_hello().exit_code == 5
    expect run_command("in -o out --sha256 {sum_of("")}").exit_code == 0 and read_file("out") == ""
  })
}

test "a file with another checksum isn't written, even if it's picked" with scenarios {
  with_saved([whole(v1, "hello world"), whole(v2, "hello there")], () => {
    expect ask_for_hello("--pick b") == found_hello_there(`version "v2"`)
  })
}

test "a mismatch gives both checksums in lower case" with scenarios {
  with_saved([whole(weak, "hello there")], () => {
    result = run_command("in -o out --sha256 {hello_world_sum.upper_ascii()}")
    expect result.stderr.lines().last() == found_hello_there(`a alone (weak tag W/"v1")`).last_line
  })
}

test "if no version matches, a tie is a mismatch of the first tied version" with scenarios {
  saved: List<Text> = [
    whole(v1 + dated(0), "stale"),
    whole(v2 + dated(1), "hello there"),
    whole(weak + dated(1), "other"),
  ]
  with_saved(saved, () => { expect ask_for_hello() == found_hello_there(`version "v2"`) })
}

test "a doubt comes before a mismatch" with scenarios {
  with_saved([first_five_of_forty(v1), whole(dated(9), sign_in)], () => {
    expect ask_for_hello() == Ending { exit_code: 4, last_line: undecided_line() }
  })
}

test "a checksum doesn't stand in for a stated length" with scenarios {
  with_saved([partial(v1, 0, "hello world", "*")], () => {
    expect ask_for_hello() == requested("10-")
  })
}

test "a checksum doesn't stand in for a strong tag" with scenarios {
  with_saved([partial(weak, 0, "hello", "11"), partial(weak, 5, " world", "11")], () => {
    expect ask_for_hello().exit_code == 1 and read_file("out") == "mine"
  })
}

test "the checksum chooses an older version, and may be in capitals" with scenarios {
  with_saved([whole(v1 + dated(0), "hello world"), whole(v2 + dated(9), "hello there")], () => {
    result = run_command("in -o out --sha256 {hello_world_sum.upper_ascii()}")
    expect result.exit_code == 0 and result.stdout == "" and read_file("out") == "hello world"
    expect result.stderr.lines().last() == matched(`version "v1"`).last_line
  })
}

test "a match is written whatever would have stopped it" with scenarios {
  (headers, other) = each(
    (Text(""), whole(v2, "hello there")),
    (dated(9), first_five_of_forty(v1)),
    (dated(0), first_five_of_forty(v1)),
    (dated(0), partial(weak + dated(9), 0, "h", "11")),
    (Text(in_2096), whole(v2 + dated(0), "hello there")),
  )
  with_saved([other, whole(headers, "hello world")], () => {
    expect run_command("in -o out").exit_code is 1 | 4
    expect ask_for_hello() == matched("b alone (no tag)")
  })
}

test "an empty response with no ETag is written if it matches" with scenarios {
  with_saved([whole("", "")], () => {
    expect run_command("in -o out --sha256 {sum_of("")}").exit_code == 0 and read_file("out") == ""
  })
}

test "of several matches, the first in the report is used unless one is picked" with scenarios {
  with_saved([whole(v2 + dated(0), "hello world"), whole(v1 + dated(9), "hello world")], () => {
    expect ask_for_hello() == matched(`version "v2"`)
    expect ask_for_hello("--pick b") == matched(`version "v1"`)
    expect ask_for_hello("--pick c").exit_code == 2 and read_file("out") == "mine"
  })
}
