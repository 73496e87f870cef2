// assemble FOLDER -o FILE
import cli
import io
import printf
import system
import ./checksums { Checksum }
import ./command_line { Options, Refusal }
import ./conflicts { Checked }
import ./response_heads
import ./doubts
import ./output
import ./printing { Printer }
import ./report
import ./requests { Request }
import ./search { Match }
import ./survey { Survey }

// The only file that's ever written is a version with no conflict and every byte of its length.
claim never uses files except [files.read, output.save]

// No two pieces that are in use have different bytes for any offset.
claim before output.save(folder, checked, _, _) {
  every saved: List<List<u8>> {
    if checked.plan.version.is_saved_as(folder, saved) {
      every at: Int { not checked.plan.version.disagrees_at(saved, at) }
    }
  }
}

// What's written is a version that was found, and the one that was picked if any was. Only with a
// checksum may one of its responses be overruled, or bytes that seemed appended be used.
claim before output.save(_, checked, _, wanted) {
  any survey.read(_, _, _, _) returned found {
    any original in found.versions {
      (any cli.read<Options>(_, _, _, _, _) returned options {
        options.pick is none or options.picks(original)
      })
        and (identical(checked, original)
          or wanted is not none and any search.find_match(_, _, _, _) returned some(matched) {
            identical(checked, matched.checked) and matched.comes_from(original)
          })
    }
  }
}

// Unless the user picks it or gives its checksum, a response without a strong tag never becomes the
// file while another response contradicts its size.
claim before output.save(_, checked, _, wanted) {
  wanted is not none
    or checked.plan.version.first().tag is :strong(_)
    or (any cli.read<Options>(_, _, _, _, _) returned options { options.picks(checked) })
    or any survey.read(_, _, _, _) returned found {
      doubts.agrees_on_size(found, checked.plan.version)
    }
}

// Nor does a version, while a response that doesn't share its tag has a later date, or has a date
// where it has none.
claim before output.save(_, checked, _, wanted) {
  wanted is not none
    or (any cli.read<Options>(_, _, _, _, _) returned options { options.picks(checked) })
    or any survey.read(_, _, _, _) returned found {
      doubts.is_up_to_date(found, checked.plan.version)
    }
}

// Both of those hold for every sound head that was read, whatever was made of its body.
claim before output.save(_, checked, _, wanted) {
  wanted is not none
    or (any cli.read<Options>(_, _, _, _, _) returned options { options.picks(checked) })
    or every response_heads.read(_, _) returned head {
      doubts.is_allowed_by(checked.plan.version, head)
    }
}

// Unless the user picks it, a version from more than a day ahead never hides another, by being
// requested, or written with no checksum.
claim before finish(options, _, checked) {
  options.picks(checked)
    or checked.is_blocked(options.is_checksum_given())
    or any Clock.now() returned now {
      any survey.read(_, _, _, _) returned found {
        doubts.can_believe(found, checked.plan.version, now)
      }
    }
}

claim before output.save(_, checked, _, wanted) {
  wanted is not none
    or (any cli.read<Options>(_, _, _, _, _) returned options { options.picks(checked) })
    or any Clock.now() returned now {
      any survey.read(_, _, _, _) returned found {
        doubts.can_believe(found, checked.plan.version, now)
      }
    }
}

claim never uses output.save except [write]
claim never uses requests.for_plan except [finish]

// Unless the user picks it or gives its checksum, the file is only left empty on the word of a
// response with an ETag.
claim before output.save(_, checked, _, wanted) {
  wanted is not none
    or not checked.plan.version.has_length(0)
    or (every response in checked.plan.version.responses { response.tag is not :absent })
    or any cli.read<Options>(_, _, _, _, _) returned options { options.picks(checked) }
}

// Whatever is saved is held to the checksum that the user gave, and to no other.
claim before output.save(_, _, _, wanted) {
  any cli.read<Options>(_, _, _, _, _) returned options { options.sha256 == wanted }
}

// It's never written among the responses. `is_within` can't tell where a link to nothing leads.
claim before output.save(folder, _, out, _) {
  io.is_within(out, folder) returned false and command_line.is_dangling_link(out) returned false
}

// Nothing is written or requested unless each of the user's headers was accepted.
claim before output.save(_, _, _, _) { Printer.new returned _ }

claim before ask(_, printer, _, _) {
  any Printer.new(_) returned accepted { printer == accepted }
}

table Outcome | exit_code: u8 {
  written     | 0
  incomplete  | 1
  failed      | 2
  conflict    | 3
  undecided   | 4
  mismatch    | 5
}

fn run(options: Options) -> Outcome {
  // A refusal leaves an existing file untouched.
  claim if succeeds and result is not :written { output.save never called }
  claim if fails Refusal(_) { output.save never called }

  // A sound command line is never refused, and nor is the name of a response that was found.
  claim if fails Refusal(_) {
    Printer.new failed _
      or io.is_within returned true
      or command_line.is_dangling_link returned true
      or options.pick is some(name)
        and any survey.read(_, _, _, _) returned found { not found.has_response(name) }
  }

  // It's never called complete without being written.
  claim if succeeds and result is :written { output.save returned _ }

  // It stops short of `finish` only for a match, or if no version is picked, for these reasons.
  claim if succeeds {
    (any finish(_, _, _) returned outcome { outcome == result })
      or search.find_match returned some(_) and result is :written
      or options.pick is none and any survey.read(_, _, _, _) returned found {
        match found.choose() {
          :start_over => result is :incomplete
          :tie(_) => result
            == if options.is_checksum_given() { Outcome.mismatch } else { :undecided }
          :version(index) => result is :undecided
            and any Clock.now() returned now {
              doubts.about(found, index, now, options.is_checksum_given()) is not none
            }
        }
      }
  }

  // It works on the version that the user picked, or else on the one that the rule chooses.
  claim before finish(_, _, checked) {
    any survey.read(_, _, _, _) returned found {
      if options.pick is some(name) {
        any response in checked.plan.version.responses { response.name == name }
      } else {
        found.choose() is :version(index)
          and identical(checked, found.versions[index])
          and found.has_none_newer(checked.plan.version)
      }
    }
  }

  printer = Printer(options)
  options.check_output()
  now = Clock.now()
  var found = survey.read(options.folder.path(), options.chunked, options.max_runs(), now)

  // The report waits for the search, which may restore a version, but it's printed even if that
  // fails.
  var failure: io.Error? = none
  matching = search_for_checksum(options, edit found) catch e {
    failure = e
    none
  }

  for line in report.lines(found) { tell(line) }
  if failure is some(error) { fail error }
  if matching is some(matched) {
    repair = if matched.overruled is some(name) { " with {name} overruled" } else { "" }
    return write(options, matched.checked, "; sha256 matches{repair}")
  }

  if options.pick is some(name) {
    index = found.find_version(name)
      else fail Refusal { message: "--pick: the folder has no usable response named {name}" }
    return finish(options, printer, found.versions[index])
  }

  match found.choose() {
    :version(index) => {
      checked = found.versions[index]
      if doubts.about(found, index, now, options.is_checksum_given()) is some(doubt) {
        reason = report.doubt(checked.plan.version, doubt)
        tell("undecided: {reason}; use --pick or remove the wrong one")
        return :undecided
      }

      finish(options, printer, checked)
    }
    :start_over => ask(options, printer, [:whole], "no response can be resumed")
    :tie(first) => {
      if options.sha256 is some(wanted) {
        return mismatch(options.folder.path(), found.versions[first], wanted)
      }

      tell("undecided: several versions are complete, and no date tells them apart; use --pick")
      :undecided
    }
  }
}

// Tries the version that was picked, or else all of them.
fn search_for_checksum(options: Options, edit found: Survey) -> Match? {
  wanted = try options.sha256
  (first, end) = if options.pick is some(name) {
    index = try found.find_version(name)
    (index, index + 1)
  } else {
    (0, found.versions.size)
  }

  search.find_match(
    options.folder.path(),
    edit found.versions[first..end],
    wanted,
    options.max_runs(),
  )
}

// Acts on a version that no checksum has matched.
fn finish(options: Options, printer: Printer, checked: Checked) -> Outcome {
  claim before output.save(_, saved, _, _) { identical(saved, checked) }
  claim before ask(_, _, follow_ups, _) { requests.would_finish(follow_ups, checked.plan.version) }
  claim if succeeds and result is not :written { output.save never called }
  claim if succeeds and result is :written { output.save returned _ }
  claim if succeeds {
    result
      == if checked.is_blocked(options.is_checksum_given()) {
        Outcome.conflict
      } else if checked.is_complete() {
        if options.is_checksum_given() { :mismatch } else { :written }
      } else {
        :incomplete
      }
  }

  name = report.name_of(checked.plan.version)
  if checked.is_blocked(options.is_checksum_given()) {
    tell("conflict: nothing was written from {name}; remove the faulty response, and run again")
    return :conflict
  }

  if not checked.is_complete() {
    return ask(options, printer, requests.for_plan(checked.plan, options.max_ranges), name)
  }

  if options.sha256 is some(wanted) { return mismatch(options.folder.path(), checked, wanted) }
  write(options, checked, "")
}

fn write(options: Options, checked: Checked, remark: Str) -> Outcome {
  proved require checked.can_be_saved()
  claim if succeeds { result is :written and output.save returned _ }

  output.save(options.folder.path(), checked, options.out.path(), options.sha256)
  size = report.byte_count(checked.plan.held_size())
  name = report.name_of(checked.plan.version)
  tell("complete: wrote {size} to {options.out.text()}, from {name}{remark}")
  :written
}

fn mismatch(folder: Path, checked: Checked, wanted: Checksum) -> Outcome {
  claim if succeeds { result is :mismatch }

  found = output.checksum_of(folder, checked.plan)
  tell("mismatch: {report.name_of(checked.plan.version)} has sha256 {found}, not {wanted}")
  :mismatch
}

fn ask(options: Options, printer: Printer, follow_ups: [Request], subject: Str) -> Outcome {
  claim if succeeds { result is :incomplete }

  printer.print(options, follow_ups)
  for name in printer.left_out(follow_ups) {
    tell("left out --header {name} where it would change which bytes are asked for")
  }

  goal = if follow_ups == [Request.whole] { "the whole file" } else { "the rest" }
  tell("incomplete: {subject}; {follow_ups.size.with_noun("request", "requests")} for {goal}")
  :incomplete
}

// Names and tags come from outside, so they mustn't be able to add a line or drive the terminal.
fn tell(line: Str) { io.print_error(printf.replace_control_chars(line)) }

// cli would show an unknown option, but that may be all or part of a wrongly quoted header.
fn report_usage(error: cli.Error) -> u8 {
  if error.reason is :unknown_option
      and error.position is some(at)
      and Env.args()[..at + 1].any(word => starts_header(word)) {
    message = "argument {at + 1} is an unknown option; if it's part of a --header, check the quotes"
    return io.report(Outcome.failed.exit_code, "assemble: {system.unquoted_line(message)}")
  }

  cli.report(error)
}

fn starts_header(word: Str) -> Bool {
  word == "--header" or word.starts_with("--header") and word.has(':')
}

fn main() -> u8 {
  options = cli.read<Options>("assemble") catch e { return report_usage(e) }
  outcome = run(options) catch e {
    message = match e {
      Refusal(refusal) => refusal.message
      io.Error(error) => "{error}"
    }

    return io.report(Outcome.failed.exit_code, "assemble: {system.unquoted_line(message)}")
  }

  outcome.exit_code
}
