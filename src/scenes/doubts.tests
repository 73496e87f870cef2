// The four doubts that keep a chosen version from being used.
import server/scenarios { CommandResult, read_file, run_command, write_file }
import ../samples {
  alphabet, chunked, date_header, dated, partial, v1, v2, weak, whole, without_last,
}
import ./downloads { Day, Tagging, first_five_of_forty, forty_bytes, in_2096, sign_in }
import ./helpers { serve, undecided_line, with_saved }

// A stray page

test "a sign-in page isn't written as the finished download" with scenarios {
  redirect = each("", "HTTP/1.1 302 Found\r\nLocation: /sign-in\r\n\r\n")
  with_saved([first_five_of_forty(v1), redirect + whole(dated(9), sign_in)], () => {
    write_file("out", "old")
    expect run_command("in -o out" + each("", " --url http://example.com/f --curl"))
      == CommandResult {
        exit_code: 4,
        stderr: """
          version "v1": 5 of 40 bytes, dated Wed, 06 Jan 2027 10:00:01 GMT
            a: 0-4 (cut off)
            missing: 5-39
          b alone (no tag): 27 of 27 bytes, dated Wed, 06 Jan 2027 10:00:09 GMT
            b: 0-26
          undecided: b has no strong tag and states a length of 27, but a states 40; use --pick or remove the wrong one

          """,
      }

    expect read_file("out") == "old"
  })
}

test "a whole download contradicts a page, and so does a byte past its end" with scenarios {
  (download, page_tag, objection) = each(
    (whole(v1 + dated(1), forty_bytes), "ETag: W/\"p\"\r\n", "states 40"),
    ("HTTP/1.1 200 OK\r\n{weak}{dated(1)}\r\n{forty_bytes[..28]}", "", "has a byte at offset 27"),
  )
  with_saved([download, whole(page_tag + dated(9), sign_in)], () => {
    result = run_command("in -o out")
    expect result.exit_code == 4 and result.stdout == "" and read_file("out") is none
    expect result.stderr.lines().last()
      == "undecided: b has no strong tag and states a length of 27, but a {objection};"
        + " use --pick or remove the wrong one"
  })
}

test "an empty response isn't written while another has part of a file" with scenarios {
  with_saved([whole(each(weak, ""), ""), partial(weak, 0, "X")], () => {
    expect run_command("in -o out").exit_code == 4 and read_file("out") is none
  })
}

test "the user can pick the download or the sign-in page" with scenarios {
  with_saved([first_five_of_forty(v1), whole(dated(9), sign_in)], () => {
    result = run_command("in -o out --pick a")
    expect result.exit_code == 1 and read_file("out") is none
    expect result.stdout == "Range: bytes=5-39\nIf-Range: \"v1\"\nAccept-Encoding: identity\n"
    expect run_command("in -o out --pick b").exit_code == 0 and read_file("out") == sign_in
  })
}

test "a page that's older than the download doesn't stop it from being resumed" with scenarios {
  with_saved([first_five_of_forty(v1), whole(dated(0), sign_in)], () => {
    result = run_command("in -o out")
    expect result.exit_code == 1 and read_file("out") is none
    expect result.stdout == "Range: bytes=5-39\nIf-Range: \"v1\"\nAccept-Encoding: identity\n"
  })
}

test "the newest response is written if its size fits, or it has a strong tag" with scenarios {
  (old_tag, new_tag, contents) = each((weak, weak, forty_bytes), (v1, v2, "new"))
  with_saved([first_five_of_forty(old_tag), whole(new_tag + dated(9), contents)], () => {
    result = run_command("in -o out")
    expect result.exit_code == 0 and result.stdout == "" and read_file("out") == contents
  })
}

// A later date

test "a version with no date isn't written while another has one" with scenarios {
  with_saved([whole(v1, "old"), without_last(3, whole(v2 + dated(0), "newer"))], () => {
    expect undecided_line()
      == "undecided: a has no date, but b, of another version, has one;"
        + " use --pick or remove the wrong one"
  })
}

test "a version isn't written while a later one is cut off and can't be resumed" with scenarios {
  later = without_last(3, whole("ETag: W/\"v2\"\r\n" + dated(9), "newer"))
  with_saved([whole(v1 + dated(0), "old"), later], () => {
    expect undecided_line()
      == "undecided: a is dated earlier than b, of another version;"
        + " use --pick or remove the wrong one"
    expect run_command("in -o out --pick a").exit_code == 0 and read_file("out") == "old"
  })
}

test "a later response doesn't count just if its ETag is identical" with scenarios {
  (tagging, later_tagging) = (each(Tagging.all), each(Tagging.weak, :malformed, :absent))
  later = without_last(each(2, 3), whole(later_tagging.header + dated(9), "old"))
  with_saved([whole(tagging.header + each("", dated(0)), "old"), later], () => {
    if tagging == later_tagging and tagging != :absent {
      expect run_command("in -o out").exit_code == 0 and read_file("out") == "old"
    } else {
      expect undecided_line().contains("b, of another version")
    }
  })
}

test "neither an error page nor another encoding counts as a later version" with scenarios {
  saved: List<Text> = [
    whole(v1, "old"),
    partial(v1 + dated(9) + "Content-Encoding: gzip\r\n", 0, "x"),
    "HTTP/1.1 503 Busy\r\n{v2}{dated(9)}\r\n",
  ]
  with_saved(saved, () => {
    expect run_command("in -o out").exit_code == 0 and read_file("out") == "old"
  })
}

test "the first later version is named, and each by its latest response" with scenarios {
  others = [2, 3, 4].map(second => partial(dated(second), 0, "X"))
  with_saved([whole(v1 + dated(0), alphabet), partial(v1 + dated(2), 0, "a")] + others, () => {
    expect undecided_line().starts_with("undecided: b is dated earlier than d, ")
  })
}

// A wrong clock

test "a version from a wrong clock isn't written or requested in place of another" with scenarios {
  ahead = without_last(each(0, 2), whole(v1 + in_2096, "old"))
  with_saved([ahead, whole(v2 + dated(0), "newer")], () => {
    expect undecided_line()
      == "undecided: a is dated more than 24 hours ahead, so b, of another version, may be newer;"
        + " use --pick or remove the wrong one"
  })
}

test "a version from a wrong clock is used if it's picked, or alone" with scenarios {
  (other, option) = each((whole(v2 + dated(0), "newer"), " --pick a"), (Text("junk"), ""))
  with_saved([without_last(2, whole(v1 + in_2096, "old")), other], () => {
    result = run_command("in -o out" + option)
    expect result.exit_code == 1 and result.stderr.contains("incomplete:")
    expect result.stdout == "Range: bytes=1-2\nIf-Range: \"v1\"\nAccept-Encoding: identity\n"
    serve(result.stdout, "old")
    expect run_command("in -o out" + option).exit_code == 0 and read_file("out") == "old"
  })
}

test "a date is believed up to 24 hours after the time of the run" with scenarios {
  with_saved([whole(v1 + dated(0), "old")], () => {
    write_file("in/b", whole(v2 + date_header(Clock.now() + 24h + 2s), "new"))
    expect undecided_line().starts_with("undecided: b is dated more than 24 hours ahead, so a, ")
    scenarios.move_clock(2s)
    expect run_command("in -o out").exit_code == 0 and read_file("out") == "new"
  })
}

test "a wrong clock is given only if there's no tie, stray page or later date" with scenarios {
  (other, reason) = each(
    (whole(v2 + in_2096, "new"), "several versions are complete"),
    (partial(Day.far_ahead.header, 0, "n", "4"), "a has no strong tag"),
    (partial(Day.far_ahead.header, 0, "n", "3"), "a is dated earlier than b"),
    (partial(Day.far_ahead.header + weak, 0, "n", "3"), "a is dated more than 24 hours ahead"),
  )
  with_saved([whole(weak + in_2096, "old"), other], () => {
    expect undecided_line().starts_with("undecided: {reason}")
  })
}

// An empty reply

test "a proxy's bare 200 OK doesn't empty the file unless it's picked" with scenarios {
  with_saved([whole("", "")], () => {
    expect undecided_line()
      == "undecided: a is empty and has no ETag, so it may be a proxy's reply;"
        + " use --pick or remove the wrong one"
    expect run_command("in -o out --pick a").exit_code == 0 and read_file("out") == ""
  })
}

test "an empty response is written just if it has an ETag of any kind" with scenarios {
  tagging = each(Tagging.all)
  rest = each("Content-Length: 0\r\n\r\n", "{chunked}\r\n0\r\n\r\n")
  with_saved(["HTTP/1.1 200 OK\r\n{tagging.header}Content-Type: text/plain\r\n{rest}"], () => {
    if tagging is :absent {
      expect undecided_line().starts_with("undecided: a is empty and has no ETag")
    } else {
      expect run_command("in -o out").exit_code == 0 and read_file("out") == ""
    }
  })
}

test "a wrong clock is given before an empty response's lack of a tag" with scenarios {
  with_saved([whole(in_2096, ""), whole(v1 + dated(0), "")], () => {
    expect undecided_line().starts_with("undecided: a is dated more than 24 hours ahead")
  })
}
