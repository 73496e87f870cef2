// Which responses are combined, and which version is used.
import server/scenarios { CommandResult, read_file, run_command }
import ../samples { alphabet, partial, v1, v2, weak, whole }
import ./helpers { sum_of, undecided_line, with_saved }

test "halves that don't share a strong tag make no file" with scenarios {
  (first, second) = each((v1, v2), (v1, weak), (weak, weak), ("", ""))
  with_saved([partial(first, 0, alphabet[..13]), partial(second, 13, alphabet[13..])], () => {
    expect run_command("in -o out").exit_code == 1 and read_file("out") is none
  })
}

test "a single response that has everything needs no strong tag" with scenarios {
  (tag, contents, other) = each(
    (weak, alphabet, partial(weak, 0, "X")),
    ("", alphabet, partial(weak, 0, "X")),
    (weak, "", "HTTP/1.1 200 OK\r\n{weak}\r\n"),
  )
  with_saved([whole(tag, contents), other], () => {
    expect run_command("in -o out").exit_code == 0 and read_file("out") == contents
  })
}

test "a stale version is written only if it's picked" with scenarios {
  saved: List<Text> = [
    whole(v1 + "Date: Tue, 05 Jan 2027 10:00:00 GMT\r\n", "stale"),
    partial(v2 + "Date: Wed, 06 Jan 2027 10:00:00 GMT\r\n", 0, "abc"),
  ]
  with_saved(saved, () => {
    result = run_command("in -o out")
    expect result.exit_code == 1 and result.stdout.contains(`If-Range: "v2"`)
    expect read_file("out") is none
    expect run_command("in -o out --pick a").exit_code == 0 and read_file("out") == "stale"
  })
}

test "a tie between complete versions is left to the user" with scenarios {
  with_saved([whole(v1, "one"), whole(v2, "two"), "junk"], () => {
    expect run_command("in -o out").exit_code == 4
    expect run_command("in -o out --pick c").exit_code == 2 and read_file("out") is none
    expect undecided_line()
      == "undecided: several versions are complete, and no date tells them apart; use --pick"
    expect run_command("in -o out --pick b").exit_code == 0 and read_file("out") == "two"
  })
}

test "a --pick that names no usable response is refused after the report" with scenarios {
  name = each("b", "c")
  with_saved([whole(v1, "one"), whole(v2, "two") + "!"], () => {
    expect run_command("in -o out --pick {name}" + each("", " --sha256 {sum_of("one")}"))
      == CommandResult {
        exit_code: 2,
        stderr: """
          version "v1": 3 of 3 bytes
            a: 0-2
          skipped b: its body is longer than its headers say
          assemble: --pick: the folder has no usable response named {name}

          """,
      }
  })
}
