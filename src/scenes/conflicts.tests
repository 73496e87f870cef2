// Responses of one version that disagree.
import server/scenarios { read_file, run_command }
import ../samples { alphabet, partial, v1, whole }
import ./downloads { start_of_hello }
import ./helpers { with_saved }

test "a conflict makes no file and no requests" with scenarios {
  with_saved([whole(v1, alphabet), each(partial(v1, 3, "D"), partial(v1, 3, "d", "27"))], () => {
    result = run_command("in -o out")
    expect result.exit_code == 3 and result.stdout == "" and read_file("out") is none
  })
}

test "a conflict is reported with its offsets and its responses" with scenarios {
  saved: List<Text> = [
    whole(v1, alphabet),
    partial(v1, 0, "AbCdEfGhIjKlMnOpQrStUvWX"),
    partial(v1, 25, "Z"),
    partial(v1, 30, "!", "*"),
  ]
  with_saved(saved, () => {
    first_ten = "13 bytes differ: 0-0, 2-2, 4-4, 6-6, 8-8, 10-10, 12-12, 14-14, 16-16, 18-18"
    expect run_command("in -o out").stderr.lines()[6..9] == [
      "  conflict in length: a states 26, d has a byte at offset 30",
      "  conflict at offset 0: a has 0x61, b has 0x41; {first_ten} and more, up to offset 23"
        + " (--all-conflicts lists them)",
      "  conflict at offset 25: a has 0x7a, c has 0x5a",
    ]
    expect run_command("in -o out --all-conflicts").stderr.contains("{first_ten}, 20-20, 22-23\n")
  })
}

test "--all-conflicts lists every run of differing bytes" with scenarios {
  with_saved([whole(v1, alphabet), partial(v1, 0, "AbCdEfGhIjKlMnOpQrStUvWx")], () => {
    result = run_command("in -o out --all-conflicts")
    runs = "0-0, 2-2, 4-4, 6-6, 8-8, 10-10, 12-12, 14-14, 16-16, 18-18, 20-20, 22-22"
    expect result.exit_code == 3 and result.stdout == ""
    expect result.stderr.contains("12 bytes differ: {runs}\n")
  })
}

test "a conflict in length is reported with both lengths" with scenarios {
  with_saved([start_of_hello("hello"), partial(v1, 5, " world", "12")], () => {
    result = run_command("in -o out")
    expect result.exit_code == 3 and result.stdout == ""
    expect result.stderr.contains("conflict in length: a states 11, b states 12\n")
  })
}
