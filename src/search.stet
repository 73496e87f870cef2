// Looks for the version that has a published checksum, and repairs it if its pieces disagree.
import ./checksums { Checksum }
import ./conflicts { Checked }
import ./output

// After a repair, `checked` is the version without the bytes that were overruled, and `overruled`
// is the name of the response that had them.
pub type Match { pub readonly checked: Checked, pub readonly overruled: Text? }
  claim @checked.can_be_saved()

// It's one of the versions that were tried, as it was or with the named response overruled.
pub spec fn Match.comes_from(self, original: Checked) -> Bool {
  match @overruled {
    none => identical(@checked, original)
    some(name) => any index, response in original.plan.version.responses {
      response.name == name and @checked.plan.version.overrules(original.plan.version, index)
    }
  }
}

spec fn was_ruled_out(checked: Checked, wanted: Checksum) -> Bool {
  if checked.can_be_saved() {
    any output.checksum_of(_, plan) returned found {
      identical(plan, checked.plan) and found != wanted
    }
  }
}

// Returns the first of the versions whose file has the checksum.
pub fn find_match(folder: Path, tried: [Checked], wanted: Checksum) -> Match? {
  claim if succeeds and result is some(found) {
    (any original in tried { found.comes_from(original) })
      and (found.overruled is none or found.checked.is_true_to(folder, false))
  }

  // A complete version is only passed over because its file has another checksum.
  claim if succeeds and result is none {
    every checked in tried { was_ruled_out(checked, wanted) }
  }

  for checked in tried {
    if match_of(folder, checked, wanted) is some(found) { return found }
  }

  none
}

fn match_of(folder: Path, checked: Checked, wanted: Checksum) -> Match? {
  claim if succeeds and result is some(found) {
    found.comes_from(checked)
      and (found.overruled is none or found.checked.is_true_to(folder, false))
  }

  claim if succeeds and result is none { was_ruled_out(checked, wanted) }

  if not checked.plan.has_every_byte() { return none }
  if has_checksum(folder, checked, wanted) { return Match { checked, overruled: none } }
  for suspect in checked.suspects() {
    // Two other responses may have been compared only with this one, so they're compared again.
    repaired = conflicts.check(folder, checked.plan.overruling(suspect), 1)
    if has_checksum(folder, repaired, wanted) {
      return Match { checked: repaired, overruled: checked.plan.version.responses[suspect].name }
    }
  }

  none
}

fn has_checksum(folder: Path, checked: Checked, wanted: Checksum) -> Bool {
  checked.is_complete() and output.checksum_of(folder, checked.plan) == wanted
}
