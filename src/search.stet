// Looks for the version that has a published checksum, and repairs it if its pieces disagree.
import ./checksums { Checksum }
import ./conflicts { Checked }
import ./output
import ./plans { Plan }

// A repair only has to know whether any conflict is left. It never reports them, so it keeps as few
// of their runs as it can.
const runs_kept_in_repair = 1

// A file that has the checksum. After a repair, `overruled` names the faulty response, and
// `checked` is the version without the bytes that were overruled.
pub type Match { pub readonly checked: Checked, pub readonly overruled: Text? }
  claim @checked.can_be_saved()

// It's made of this version, as it is or once it's restored.
pub spec fn Match.comes_from(self, original: Checked) -> Bool {
  @is_made_of(original) or any restored: Checked {
    restored.plan.version.restores(original.plan.version) and @is_made_of(restored)
  }
}

// It's this version, as it is or with the named response overruled.
spec fn Match.is_made_of(self, original: Checked) -> Bool {
  match @overruled {
    none => identical(@checked, original)
    some(name) => any index, response in original.plan.version.responses {
      response.name == name and @checked.plan.version.overrules(original.plan.version, index)
    }
  }
}

spec fn was_ruled_out(checked: Checked, wanted: Checksum) -> Bool {
  if checked.can_be_saved() {
    any output.checksum_of(_, plan) returned found {
      identical(plan, checked.plan) and found != wanted
    }
  }
}

// Returns the first of the versions whose file has the checksum. If none does, each gets a second
// try with the bytes that were dropped as appended. The one that then matches is left restored in
// `tried`, so that the report lists the bytes that are written.
pub fn find_match(folder: Path, edit tried: [Checked], wanted: Checksum, max_runs: Int?) -> Match? {
  claim if succeeds and result is some(found) {
    any original in old tried { found.comes_from(original) }
  }

  // If it's been restored or repaired, its pieces have been compared again.
  claim if succeeds and result is some(found) {
    (any original in old tried { identical(found.checked, original) })
      or found.checked.is_true_to(folder, false)
  }

  // There's only a second try, or no match, if each complete version has another checksum.
  claim if succeeds {
    (result is some(found) and any original in old tried { found.is_made_of(original) })
      or every checked in old tried { was_ruled_out(checked, wanted) }
  }

  // Without a match, no version is restored.
  claim if fails or result is none { identical(tried, old tried) }

  for checked in tried {
    if match_of(folder, checked, wanted) is some(found) { return found }
  }

  for index in 0..tried.size {
    restored = restore(folder, tried[index], max_runs) else continue
    found = match_of(folder, restored, wanted) else continue
    tried[index] = restored
    return found
  }

  none
}

// Returns the version with the bytes that were dropped as appended, if it has any, and they fill
// it.
fn restore(folder: Path, checked: Checked, max_runs: Int?) -> Checked? {
  if not checked.plan.version.has_dropped_bytes() { return none }
  plan = Plan(checked.plan.version.restored())
  if not plan.has_every_byte() { return none }
  conflicts.check(folder, plan, max_runs)
}

// Tries the version as it is, and then with each response that may be faulty overruled.
fn match_of(folder: Path, checked: Checked, wanted: Checksum) -> Match? {
  claim if succeeds and result is some(found) {
    found.is_made_of(checked)
      and (found.overruled is none or found.checked.is_true_to(folder, false))
  }

  claim if succeeds and result is none { was_ruled_out(checked, wanted) }

  if not checked.plan.has_every_byte() { return none }
  if file_matches(folder, checked, wanted) { return Match { checked, overruled: none } }
  for suspect in checked.suspects() {
    // Two other responses may have been compared only with this one, so they're compared again.
    repaired = conflicts.check(folder, checked.plan.overruling(suspect), runs_kept_in_repair)
    if file_matches(folder, repaired, wanted) {
      return Match { checked: repaired, overruled: checked.plan.version.responses[suspect].name }
    }
  }

  none
}

fn file_matches(folder: Path, checked: Checked, wanted: Checksum) -> Bool {
  checked.is_complete() and output.checksum_of(folder, checked.plan) == wanted
}
