// The terms that main's claims are written in. None of this is built into the program.
part of main

// The user has picked the version, or given the checksum that it's held to. Either overrides a
// doubt.
spec fn is_vouched_for(checked: Checked, wanted: Checksum?) -> Bool {
  wanted is not none
    or any cli.read<Options>(_, _, _, _, _) returned options { picks(options, checked) }
}

spec fn picks(options: Options, checked: Checked) -> Bool {
  any response in checked.plan.version.responses { options.pick == response.name }
}

spec fn is_users_checksum(wanted: Checksum?) -> Bool {
  any cli.read<Options>(_, _, _, _, _) returned options { options.sha256 == wanted }
}

spec fn pieces_agree(folder: Path, checked: Checked) -> Bool {
  every saved: List<List<u8>> {
    if checked.plan.version.is_saved_as(folder, saved) {
      every at: Int { not checked.plan.version.disagrees_at(saved, at) }
    }
  }
}

// It's a version that was found, and the one that was picked if any was. With a checksum, it may be
// what the search made of that version.
spec fn comes_from_folder(checked: Checked, wanted: Checksum?) -> Bool {
  any survey.read(_, _, _, _) returned found {
    any original in found.versions {
      (any cli.read<Options>(_, _, _, _, _) returned options {
        options.pick is none or picks(options, original)
      })
        and (identical(checked, original)
          or wanted is not none and any search.find_match(_, _, _, _) returned some(matched) {
            identical(checked, matched.checked) and matched.comes_from(original)
          })
    }
  }
}

// It has a strong tag, or no response contradicts its size.
spec fn is_no_stray_page(checked: Checked) -> Bool {
  checked.plan.version.first().tag is :strong(_) or any survey.read(_, _, _, _) returned found {
    doubts.agrees_on_size(found, checked.plan.version)
  }
}

// No response that doesn't share its tag has a later date, or has a date where it has none.
spec fn is_latest(checked: Checked) -> Bool {
  any survey.read(_, _, _, _) returned found { doubts.is_up_to_date(found, checked.plan.version) }
}

spec fn is_allowed_by_every_head(checked: Checked) -> Bool {
  every response_heads.read(_, _) returned head { doubts.is_allowed_by(checked.plan.version, head) }
}

// It's the only version, or isn't dated more than 24 hours after the time of the run.
spec fn has_believable_date(checked: Checked) -> Bool {
  any Clock.now() returned now {
    any survey.read(_, _, _, _) returned found {
      doubts.can_believe(found, checked.plan.version, now)
    }
  }
}

spec fn is_empty_without_tag(checked: Checked) -> Bool {
  checked.plan.version.has_length(0)
    and any response in checked.plan.version.responses { response.tag is :absent }
}

// A header or the URL is wrong, the output may be among the responses, or no response that was
// found has the name that's picked.
spec fn has_cause_to_refuse(options: Options) -> Bool {
  Printer.new failed _
    or io.is_within returned true
    or command_line.is_dangling_link returned true
    or options.pick is some(name)
      and any survey.read(_, _, _, _) returned found { not found.has_response(name) }
}

// The rule for choosing leaves no version to work on, and this is the outcome that follows.
spec fn has_cause_to_stop(options: Options, outcome: Outcome) -> Bool {
  any survey.read(_, _, _, _) returned found {
    match found.choose() {
      :start_over => outcome is :incomplete
      :tie(_) => outcome == if options.is_checksum_given() { Outcome.mismatch } else { :undecided }
      :version(index) => outcome is :undecided
        and any Clock.now() returned now {
          doubts.about(found, index, now, options.is_checksum_given()) is not none
        }
    }
  }
}

spec fn is_picked_or_chosen(options: Options, checked: Checked) -> Bool {
  any survey.read(_, _, _, _) returned found {
    if options.pick is some(name) {
      any response in checked.plan.version.responses { response.name == name }
    } else {
      found.choose() is :version(index)
        and identical(checked, found.versions[index])
        and found.has_none_newer(checked.plan.version)
    }
  }
}
