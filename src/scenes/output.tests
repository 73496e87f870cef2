// Where the file may be written, and what a failure leaves there.
import file_details
import io
import server/scenarios {
  CommandResult, check_all_or_nothing, check_concurrent, read_file, run_command, write_file,
}
import ../samples { alphabet, v1, whole, without_last }
import ./downloads { pieces_of_alphabet }
import ./helpers { with_saved }

test "the output can't replace a response" with scenarios {
  with_saved([whole(v1, alphabet)], () => {
    expect run_command(each("in -o in/a", "in -o in/new", "in -o ./in/../in/a")) == CommandResult {
      exit_code: 2,
      stderr: "assemble: --out can't be inside the folder of responses\n",
    }

    expect read_file("in/a") == whole(v1, alphabet)
  })
}

fn make_link(at: Path, target: Path) {
  scenarios.main_host().run_function(() => {
    file_details.make_symlink(target, at) catch e { panic("{e}") }
  })
}

test "an output that's a link to a new name among the responses is refused" with scenarios {
  with_saved([whole(v1, alphabet)], () => {
    make_link("out", "in/fresh")
    expect run_command("in -o out") == CommandResult {
      exit_code: 2,
      stderr: "assemble: --out is a link to a name that doesn't exist\n",
    }

    expect read_file("in/fresh") is none
  })
}

test "wherever links lead, only an existing file outside the folder is written" with scenarios {
  target: Path = each("kept", "fresh", "in/a", "in/fresh", "alias/fresh", "in/a/x", "nowhere/x")
  is_complete = each(true, false)
  saved = without_last(if is_complete { 0 } else { 1 }, whole(v1, alphabet))
  with_saved([copy saved], () => {
    write_file("kept", "mine")
    make_link("alias", "in")
    make_link("link", target)
    make_link("chain", "link")
    result = run_command("in -o " + each("link", "chain"))
    names = scenarios.main_host().run_function(() => io.list_names("in") catch e { panic("{e}") })
    expect names == ["a"] and read_file("in/a") == saved and read_file("fresh") is none
    if target.display() != "kept" {
      expect result.exit_code == 2 and result.stdout == ""
    } else if is_complete {
      expect result.exit_code == 0 and read_file("kept") == alphabet
    } else {
      expect result.exit_code == 1 and read_file("kept") == "mine"
    }
  })
}

test "whatever fails, the output is the old file or the whole new one" with scenarios {
  with_saved(pieces_of_alphabet(), () => {
    write_file("out", "old")
    check_all_or_nothing("in -o out")
  })
}

test "two runs at once act as if one ran after the other" with scenarios {
  with_saved(pieces_of_alphabet(), () => check_concurrent("in -o out", "in -o out"))
}
