// Looks for the version that has a published checksum.
import ./checksums { Checksum }
import ./conflicts { Checked }
import ./output

// Returns the first of the versions whose file has the checksum.
pub fn find_match(folder: Path, tried: [Checked], wanted: Checksum) -> Checked? {
  for checked in tried {
    if has_checksum(folder, checked, wanted) { return checked }
  }

  none
}

fn has_checksum(folder: Path, checked: Checked, wanted: Checksum) -> Bool {
  checked.is_complete() and output.checksum_of(folder, checked.plan) == wanted
}
