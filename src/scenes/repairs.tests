// How --sha256 gets past a conflict, by overruling a response.
import server/scenarios { CommandResult, check_all_or_nothing, read_file, run_command, write_file }
import ../samples { partial, v1, v2, whole }
import ./checksums { ask_for_hello, hello_world_sum, matched, requested }
import ./downloads { in_2096, part_of_hello, parts_of_hello, start_of_hello }
import ./helpers { Ending, serve, with_saved }

const unrepaired = Ending {
  exit_code: 3,
  last_line: `conflict: nothing was written from version "v1"; remove the faulty response, and run again`,
}

test "a repair names the overruled response, and still reports the conflict" with scenarios {
  with_saved([start_of_hello("hello Xo"), part_of_hello(4, "o world")], () => {
    expect run_command("in -o out --sha256 {hello_world_sum}" + each("", " --pick a", " --pick b"))
      == CommandResult {
        stderr: """
          version "v1": 11 of 11 bytes
            a: 0-7 (cut off)
            b: 4-10
            conflict at offset 6: a has 0x58, b has 0x77
          complete: wrote 11 bytes to out, from version "v1"; sha256 matches with a overruled

          """,
      }

    expect read_file("out") == "hello world"
  })
}

test "an overruled response still supplies what no other holds" with scenarios {
  saved = [start_of_hello("hello w"), part_of_hello(4, "X wXrld"), part_of_hello(6, "wor")]
  with_saved(saved, () => {
    expect ask_for_hello() == matched(`version "v1"`, " with b overruled")
  })
}

test "a version that no one overruling repairs is still a conflict" with scenarios {
  other = each(
    part_of_hello(4, "Y world"),  // Both are faulty.
    part_of_hello(7, "Yrld"),     // Nothing else holds offset 6.
    partial(v1, 4, "o world", "12"),
  )
  with_saved([start_of_hello("hello Xo"), other], () => { expect ask_for_hello() == unrepaired })
}

test "an overruling doesn't count if other responses disagree, even where it would match"
    with scenarios {
  saved = [start_of_hello("hello Xorld"), part_of_hello(5, " wo"), part_of_hello(6, "X")]
  with_saved(saved, () => { expect ask_for_hello() == unrepaired })
}

test "a response whose own parts disagree is repaired only where another holds them"
    with scenarios {
  with_saved([parts_of_hello([(0, "hello world"), (6, "X")])], () => {
    expect ask_for_hello() == unrepaired
    write_file("in/b", part_of_hello(6, "w"))
    expect ask_for_hello() == matched(`version "v1"`, " with a overruled")
  })
}

test "a repaired version comes before a later match in the report" with scenarios {
  saved = [start_of_hello("Xello world"), whole(v2, "hello world"), part_of_hello(0, "h")]
  with_saved(saved, () => {
    expect ask_for_hello() == matched(`version "v1"`, " with a overruled")
  })
}

test "whatever fails in a repair, the output is the old file or the right one" with scenarios {
  with_saved([start_of_hello("hello Xo"), part_of_hello(4, "o world")], () => {
    write_file("out", "old")
    check_all_or_nothing("in -o out --sha256 {hello_world_sum}")
  })
}

test "with a checksum, the rest is requested despite a conflict, and then it's repaired"
    with scenarios {
  with_saved([start_of_hello("helXo"), part_of_hello(2, "llo w")], () => {
    expect run_command("in -o out").exit_code == 3
    expect ask_for_hello(each("", "--pick b")) == requested("7-10")
    result = run_command("in -o out --sha256 {hello_world_sum}")
    expect result.stderr.contains("conflict at offset 3")
    serve(result.stdout, "hello world")
    expect ask_for_hello() == matched(`version "v1"`, " with a overruled")
  })
}

test "with a checksum, a conflict doesn't stop the request for an unstated length" with scenarios {
  with_saved([partial(v1, 0, "helXo world", "*"), partial(v1, 3, "l", "*")], () => {
    expect ask_for_hello() == requested("10-")
  })
}

test "with a checksum, a conflict in length still stops a version that lacks bytes" with scenarios {
  with_saved([start_of_hello(each("hello", "helXo")), partial(v1, 3, "l", "12")], () => {
    expect ask_for_hello() == unrepaired
  })
}

test "with a checksum, a conflict in an incomplete version doesn't hide a wrong clock"
    with scenarios {
  saved = [start_of_hello("helXo"), partial(v1 + in_2096, 3, "l", "11"), partial(v2, 0, "h", "11")]
  with_saved(saved, () => {
    ending = ask_for_hello()
    expect ending.exit_code == 4 and ending.requests == "" and ending.file == "mine"
    expect ending.last_line.starts_with("undecided: b is dated more than 24 hours ahead")
  })
}
