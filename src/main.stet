// assemble FOLDER -o FILE
//
// A run surveys the folder, settles on a version, and then writes it or requests the rest. What's
// proved of a whole run is at the end of this file.
import cli
import io
import printf
import system
import ./checksums { Checksum }
import ./command_line { Options, Refusal }
import ./conflicts { Checked }
import ./doubts
import ./output
import ./printing { Printer }
import ./report
import ./requests { Request }
import ./response_heads
import ./search { Match }
import ./survey { Pick, Survey }

part main_terms

table Outcome | exit_code: u8 {
  written     | 0
  incomplete  | 1
  failed      | 2
  conflict    | 3
  undecided   | 4
  mismatch    | 5
}

fn main() -> u8 {
  options = cli.read<Options>("assemble") catch e { return report_usage(e) }
  outcome = run(options) catch e {
    message = match e {
      Refusal(refusal) => refusal.message
      io.Error(error) => "{error}"
    }

    return io.report(Outcome.failed.exit_code, "assemble: {system.unquoted_line(message)}")
  }

  outcome.exit_code
}

fn run(options: Options) -> Outcome {
  // A refusal leaves an existing file untouched.
  claim if succeeds and result is not :written { output.save never called }
  claim if fails Refusal(_) { output.save never called }

  // A sound command line is never refused, and nor is the name of a response that was found.
  claim if fails Refusal(_) { has_cause_to_refuse(options) }

  // It's never called complete without being written.
  claim if succeeds and result is :written { output.save returned _ }

  // It stops short of `finish` only for a match, or if no version is picked and none can be chosen.
  claim if succeeds {
    (any finish(_, _, _) returned outcome { outcome == result })
      or search.find_match returned some(_) and result is :written
      or options.pick is none and has_cause_to_stop(options, result)
  }

  // It works on the version that the user picked, or else on the one that the rule chooses.
  claim before finish(_, _, checked) { is_picked_or_chosen(options, checked) }

  printer = Printer(options)
  options.check_output()
  now = Clock.now()
  var found = survey.read(options.folder.path(), options.chunked, options.max_runs(), now)
  pick = found.find_pick(options.pick)
  if search_and_report(options, edit found, pick) is some(matched) {
    repair = if matched.overruled is some(name) { " with {name} overruled" } else { "" }
    return write(options, matched.checked, "; sha256 matches{repair}")
  }

  match pick {
    :absent => choose_and_finish(options, printer, found, now)
    :version(index) => finish(options, printer, found.versions[index])
    :unknown(name) => {
      fail Refusal { message: "--pick: the folder has no usable response named {name}" }
    }
  }
}

// The report waits for the search, which may restore a version, but it's printed even if that
// fails.
fn search_and_report(options: Options, edit found: Survey, pick: Pick) -> Match? {
  claim if succeeds and result is none { identical(found, old found) }

  var failure: io.Error? = none
  matching = search_for_checksum(options, edit found, pick) catch e {
    failure = e
    none
  }

  for line in report.lines(found) { tell(line) }
  if failure is some(error) { fail error }
  matching
}

// Tries the version that was picked, or else all of them.
fn search_for_checksum(options: Options, edit found: Survey, pick: Pick) -> Match? {
  wanted = try options.sha256
  (first, end) = match pick {
    :absent => (0, found.versions.size)
    :version(index) => (index, index + 1)
    :unknown(_) => return none
  }

  folder = options.folder.path()
  search.find_match(folder, edit found.versions[first..end], wanted, options.max_runs())
}

// Acts on the version that the rule chooses, unless there's none, or it's in doubt.
fn choose_and_finish(options: Options, printer: Printer, found: Survey, now: Moment) -> Outcome {
  match found.choose() {
    :version(index) => {
      checked = found.versions[index]
      if doubts.about(found, index, now, options.is_checksum_given()) is some(doubt) {
        reason = report.doubt(checked.plan.version, doubt)
        tell("undecided: {reason}; use --pick or remove the wrong one")
        return :undecided
      }

      finish(options, printer, checked)
    }
    :start_over => ask(options, printer, [:whole], "no response can be resumed")
    :tie(first) => {
      if options.sha256 is some(wanted) {
        return mismatch(options.folder.path(), found.versions[first], wanted)
      }

      tell("undecided: several versions are complete, and no date tells them apart; use --pick")
      :undecided
    }
  }
}

// Acts on a version that no checksum has matched.
fn finish(options: Options, printer: Printer, checked: Checked) -> Outcome {
  // It writes this version or none, and any requests are for just what this version lacks.
  claim before output.save(_, saved, _, _) { identical(saved, checked) }
  claim before ask(_, _, follow_ups, _) { requests.would_finish(follow_ups, checked.plan.version) }

  // The outcome is true to what was done, and follows from the version and the checksum alone.
  claim if succeeds and result is not :written { output.save never called }
  claim if succeeds and result is :written { output.save returned _ }
  claim if succeeds {
    result
      == if checked.is_blocked(options.is_checksum_given()) {
        Outcome.conflict
      } else if checked.is_complete() {
        if options.is_checksum_given() { :mismatch } else { :written }
      } else {
        :incomplete
      }
  }

  name = report.name_of(checked.plan.version)
  if checked.is_blocked(options.is_checksum_given()) {
    tell("conflict: nothing was written from {name}; remove the faulty response, and run again")
    return :conflict
  }

  if not checked.is_complete() {
    return ask(options, printer, requests.for_plan(checked.plan, options.max_ranges), name)
  }

  if options.sha256 is some(wanted) { return mismatch(options.folder.path(), checked, wanted) }
  write(options, checked, "")
}

fn write(options: Options, checked: Checked, remark: Str) -> Outcome {
  proved require checked.can_be_saved()
  claim if succeeds { result is :written and output.save returned _ }

  output.save(options.folder.path(), checked, options.out.path(), options.sha256)
  size = report.byte_count(checked.plan.held_size())
  name = report.name_of(checked.plan.version)
  tell("complete: wrote {size} to {options.out.text()}, from {name}{remark}")
  :written
}

fn mismatch(folder: Path, checked: Checked, wanted: Checksum) -> Outcome {
  claim if succeeds { result is :mismatch }

  found = output.checksum_of(folder, checked.plan)
  tell("mismatch: {report.name_of(checked.plan.version)} has sha256 {found}, not {wanted}")
  :mismatch
}

fn ask(options: Options, printer: Printer, follow_ups: [Request], subject: Str) -> Outcome {
  claim if succeeds { result is :incomplete }

  printer.print(options, follow_ups)
  for name in printer.left_out(follow_ups) {
    tell("left out --header {name} where it would change which bytes are asked for")
  }

  goal = if follow_ups == [Request.whole] { "the whole file" } else { "the rest" }
  tell("incomplete: {subject}; {follow_ups.size.with_noun("request", "requests")} for {goal}")
  :incomplete
}

// Names and tags come from outside, so they mustn't be able to add a line or drive the terminal.
fn tell(line: Str) { io.print_error(printf.replace_control_chars(line)) }

// cli would show an unknown option, but that may be all or part of a wrongly quoted header.
fn report_usage(error: cli.Error) -> u8 {
  if error.reason is :unknown_option
      and error.position is some(at)
      and Env.args()[..at + 1].any(word => starts_header(word)) {
    message = "argument {at + 1} is an unknown option; if it's part of a --header, check the quotes"
    return io.report(Outcome.failed.exit_code, "assemble: {system.unquoted_line(message)}")
  }

  cli.report(error)
}

fn starts_header(word: Str) -> Bool {
  word == "--header" or word.starts_with("--header") and word.has(':')
}

// The claims below hold for every run. They have to be in this file, but main_terms.stet spells out
// their terms.

// No file is written but the one that `write` saves, which has every byte of its stated length.
claim never uses files except [files.read, output.save]
claim never uses output.save except [write]

// The file is never among the responses. `is_within` can't tell where a link to nothing leads.
claim before output.save(folder, _, out, _) {
  io.is_within(out, folder) returned false and command_line.is_dangling_link(out) returned false
}

// The file is a version that was found, and the one that was picked if any was. Only with a
// checksum may one of its responses be overruled, or bytes that seemed appended be used.
claim before output.save(_, checked, _, wanted) { comes_from_folder(checked, wanted) }

// No two pieces that make up the file have different bytes for any offset.
claim before output.save(folder, checked, _, _) { pieces_agree(folder, checked) }

// The file is held to the checksum that the user gave, and to no other.
claim before output.save(_, _, _, wanted) { is_users_checksum(wanted) }

// Unless the user vouches for a version, it isn't written while any of the four doubts applies.
claim before output.save(_, checked, _, wanted) {
  is_vouched_for(checked, wanted)
    or (is_no_stray_page(checked)
      and is_latest(checked)
      and has_believable_date(checked)
      and not is_empty_without_tag(checked))
}

// Every sound head counts for the doubts about a stray page and a later date, whatever its body
// holds.
claim before output.save(_, checked, _, wanted) {
  is_vouched_for(checked, wanted) or is_allowed_by_every_head(checked)
}

// Only `finish` requests the rest of a version, and not of one from a wrong clock unless it's
// picked.
claim never uses requests.for_plan except [finish]

claim before finish(options, _, checked) {
  picks(options, checked)
    or checked.is_blocked(options.is_checksum_given())
    or has_believable_date(checked)
}

// Nothing is written or requested unless each of the user's headers was accepted.
claim before output.save(_, _, _, _) { Printer.new returned _ }

claim before ask(_, printer, _, _) {
  any Printer.new(_) returned accepted { printer == accepted }
}
