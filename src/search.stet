// Looks for the version that has a published checksum, and repairs it if its pieces disagree.
import ./checksums { Checksum }
import ./conflicts { Checked }
import ./output
import ./plans { Plan }

// After a repair, `checked` is the version without the bytes that were overruled, and `overruled`
// is the name of the response that had them. If it took bytes that had been dropped as appended,
// `restored` is the version with those bytes, before any repair.
pub type Match {
  pub readonly checked: Checked,
  pub readonly overruled: Text?,
  pub readonly restored: Checked?,
}
  claim @checked.can_be_saved()

// It's one of the versions that were tried, or that version restored.
pub spec fn Match.comes_from(self, original: Checked) -> Bool {
  match @restored {
    none => @is_made_of(original)
    some(restored) =>
      restored.plan.version.restores(original.plan.version) and @is_made_of(restored)
  }
}

// It's that version, as it was or with the named response overruled.
spec fn Match.is_made_of(self, original: Checked) -> Bool {
  match @overruled {
    none => identical(@checked, original)
    some(name) => any index, response in original.plan.version.responses {
      response.name == name and @checked.plan.version.overrules(original.plan.version, index)
    }
  }
}

spec fn was_ruled_out(checked: Checked, wanted: Checksum) -> Bool {
  if checked.can_be_saved() {
    any output.checksum_of(_, plan) returned found {
      identical(plan, checked.plan) and found != wanted
    }
  }
}

// Returns the first of the versions whose file has the checksum. If none does, it's the first that
// does once it's restored, whose conflicts then keep `max_runs` runs each.
pub fn find_match(folder: Path, tried: [Checked], wanted: Checksum, max_runs: Int?) -> Match? {
  claim if succeeds and result is some(found) {
    (any original in tried { found.comes_from(original) })
      and (found.overruled is none and found.restored is none
        or found.checked.is_true_to(folder, false))
  }

  // A complete version is only passed over because its file has another checksum.
  claim if succeeds and (result is none or result?.restored is not none) {
    every checked in tried { was_ruled_out(checked, wanted) }
  }

  for checked in tried {
    if match_of(folder, checked, wanted) is some(found) { return found }
  }

  for checked in tried {
    if not checked.plan.version.has_dropped_bytes() { continue }
    plan = Plan(checked.plan.version.restored())
    if not plan.has_every_byte() { continue }
    restored = conflicts.check(folder, plan, max_runs)
    if match_of(folder, restored, wanted) is some(found) { return Match { ..found, restored } }
  }

  none
}

fn match_of(folder: Path, checked: Checked, wanted: Checksum) -> Match? {
  claim if succeeds and result is some(found) {
    found.restored is none
      and found.is_made_of(checked)
      and (found.overruled is none or found.checked.is_true_to(folder, false))
  }

  claim if succeeds and result is none { was_ruled_out(checked, wanted) }

  if not checked.plan.has_every_byte() { return none }
  if file_matches(folder, checked, wanted) {
    return Match { checked, overruled: none, restored: none }
  }

  for suspect in checked.suspects() {
    // Two other responses may have been compared only with this one, so they're compared again.
    repaired = conflicts.check(folder, checked.plan.overruling(suspect), 1)
    if file_matches(folder, repaired, wanted) {
      overruled = checked.plan.version.responses[suspect].name
      return Match { checked: repaired, overruled, restored: none }
    }
  }

  none
}

fn file_matches(folder: Path, checked: Checked, wanted: Checksum) -> Bool {
  checked.is_complete() and output.checksum_of(folder, checked.plan) == wanted
}
