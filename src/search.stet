// Looks for the version that has a published checksum, and repairs it if its pieces disagree.
import ./checksums { Checksum }
import ./conflicts { Checked }
import ./output

// After a repair, `checked` is the version without the bytes that were overruled, and `overruled`
// is the name of the response that had them.
pub data Match { checked: Checked, overruled: Text? }

// Returns the first of the versions whose file has the checksum.
pub fn find_match(folder: Path, tried: [Checked], wanted: Checksum) -> Match? {
  for checked in tried {
    if match_of(folder, checked, wanted) is some(found) { return found }
  }

  none
}

fn match_of(folder: Path, checked: Checked, wanted: Checksum) -> Match? {
  if not checked.plan.has_every_byte() { return none }
  if has_checksum(folder, checked, wanted) { return Match { checked, overruled: none } }
  for suspect in checked.suspects() {
    // Two other responses may have been compared only with this one, so they're compared again.
    repaired = conflicts.check(folder, checked.plan.overruling(suspect), 1)
    if has_checksum(folder, repaired, wanted) {
      return Match { checked: repaired, overruled: checked.plan.version.responses[suspect].name }
    }
  }

  none
}

fn has_checksum(folder: Path, checked: Checked, wanted: Checksum) -> Bool {
  checked.is_complete() and output.checksum_of(folder, checked.plan) == wanted
}
