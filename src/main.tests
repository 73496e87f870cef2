// These tests run the real main on a simulated machine.
import server/scenarios {
  CommandResult, check_all_or_nothing, check_concurrent, read_file, run_command, write_file,
}
import ./samples { alphabet, multipart_head, part_of, partial, v1, v2, weak, whole, without_last }

// Runs the scene with these responses in the folder "in", named a, b, c and so on.
fn with_saved(saved: [Text], scene: fn()) {
  var names = List<Text>()
  for index in 0..saved.size { names.push("in/{alphabet[index..index + 1]}") }
  var files = List<(Str, [u8])>()
  for index, text in saved { files.push((names[index], text.bytes)) }
  scenarios.run(main, autostart: false, files: files, scene)
}

fn pieces_of_alphabet() -> List<Text> {
  [
    without_last(20, whole(v1, alphabet)),
    multipart_head(v1) + part_of(4, "efghij") + part_of(20, "uvwxyz") + "--B--\r\n",
    partial(v1, 10, "klmnopqrst"),
  ]
}

test "pieces of every kind make the file" with scenarios {
  with_saved(pieces_of_alphabet(), () => {
    expect run_command("in -o out") == CommandResult {}
    expect read_file("out") == alphabet
  })
}

test "an incomplete download prints requests, and leaves an existing output alone" with scenarios {
  with_saved(pieces_of_alphabet()[..2], () => {
    write_file("out", "old")
    result = run_command("in -o out")
    expect result.exit_code == 1 and read_file("out") == "old"
    expect result.stdout == "Range: bytes=10-19\nIf-Range: \"v1\"\nAccept-Encoding: identity\n"
  })
}

test "halves that don't share a strong tag make no file" with scenarios {
  (first, second) = each((v1, v2), (v1, weak), (weak, weak), ("", ""))
  with_saved([partial(first, 0, alphabet[..13]), partial(second, 13, alphabet[13..])], () => {
    expect run_command("in -o out").exit_code == 1 and read_file("out") is none
  })
}

test "a single response that has everything needs no strong tag" with scenarios {
  contents = each(alphabet, "")
  with_saved([whole(each(weak, ""), contents), partial(weak, 0, "X")], () => {
    expect run_command("in -o out").exit_code == 0 and read_file("out") == contents
  })
}

test "a conflict makes no file and no requests" with scenarios {
  with_saved([whole(v1, alphabet), each(partial(v1, 3, "D"), partial(v1, 3, "d", "27"))], () => {
    result = run_command("in -o out")
    expect result.exit_code == 3 and result.stdout == "" and read_file("out") is none
  })
}

test "the output can't replace a response" with scenarios {
  with_saved([whole(v1, alphabet)], () => {
    expect run_command(each("in -o in/a", "in -o in/new", "in -o ./in/../in/a")) == CommandResult {
      exit_code: 2,
      stderr: "assemble: --out can't be inside the folder of responses\n",
    }

    expect read_file("in/a") == whole(v1, alphabet)
  })
}

test "a missing folder is an error" with scenarios {
  with_saved([], () => {
    expect run_command("x -o out")
      == CommandResult { exit_code: 2, stderr: "assemble: \"x\": no such file or folder\n" }
  })
}

test "whatever fails, the output is the old file or the whole new one" with scenarios {
  with_saved(pieces_of_alphabet(), () => {
    write_file("out", "old")
    check_all_or_nothing("in -o out")
  })
}

test "two runs at once act as if one ran after the other" with scenarios {
  with_saved(pieces_of_alphabet(), () => check_concurrent("in -o out", "in -o out"))
}
