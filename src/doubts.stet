// Judges whether the version that was chosen may not be the user's file after all.
import ./conflicts { Checked }
import ./response_fields { Tag }
import ./response_heads { Head }
import ./responses { Response }
import ./spans { Offset }
import ./survey { Survey }
import ./versions { Version }

// How far past the time of the run a version's date is still believed.
const max_clock_lead = 24h

// Why a version that was chosen isn't used unless the user picks it.
pub type Doubt =
  | stray_page(contradicting: Response)
  | outdated(later: Response)
  | dated_ahead(other: Response)
  | empty_without_tag

// Returns the first doubt that applies to the version at `index`. A conflict that stops the run
// comes before them all.
pub fn about(found: Survey, index: Size, now: Moment, is_checksum_given: Bool) -> Doubt? {
  require index < found.versions.size
  claim (result is none)
    == (found.versions[index].is_blocked(is_checksum_given)
      or is_beyond_doubt(found, found.versions[index], now))

  checked = found.versions[index]
  if checked.is_blocked(is_checksum_given) { return none }

  version = checked.plan.version
  if objection_to(found, version) is some(objector) { return :stray_page(objector) }
  if checked.is_complete() and later_than(found, version) is some(later) { return :outdated(later) }
  if version.date() is some(date) and date > now + max_clock_lead and found.versions.size > 1 {
    first_other = found.versions[if index == 0 { 1 } else { 0 }]
    return :dated_ahead(first_other.plan.version.latest())
  }

  if version.first().tag is :absent and version.length() == :stated(0) { return :empty_without_tag }
  none
}

// All that may cast doubt on a version, in the order of the report.
fn witnesses(found: Survey) -> List<read Version> {
  claim result.size == found.versions.size + found.skipped_heads.size
  claim every i, checked in found.versions { identical(result[i], checked.plan.version) }
  claim every i, version in found.skipped_heads {
    identical(result[found.versions.size + i], version)
  }

  var all = List<read Version>()
  for checked in found.versions { all.push(checked.plan.version) }
  for version in found.skipped_heads { all.push(version) }
  all
}

// A response without a strong tag may be a stray page, such as a sign-in form, and not the file.
// For such a version, returns a response that contradicts its size, if there is one.
fn objection_to(found: Survey, version: Version) -> read Response? {
  claim (result is none) == (version.first().tag is :strong(_) or agrees_on_size(found, version))

  if version.is_resumable() { return none }
  :stated(length) = version.length() else return none
  for other in witnesses(found) {
    if other.find_contradicting(length) is some(index) { return other.responses[index] }
  }

  none
}

// Returns the latest response of the first witness that may have replaced this version.
fn later_than(found: Survey, version: Version) -> read Response? {
  claim (result is none) == is_up_to_date(found, version)

  tag = version.first().tag
  date = version.date()
  for other in witnesses(found) {
    if may_replace(other, tag, date) { return other.latest() }
  }

  none
}

fn may_replace(other: Version, own_tag: Tag, own_date: Moment?) -> Bool {
  if own_tag is not :absent and other.first().tag == own_tag { return false }
  seen = other.date() else return false
  own = own_date else return true
  seen > own
}

// The rest of this file says what the doubts mean, for the claims. It's kept apart from the code
// above, so that one slip can't change both.

spec fn is_beyond_doubt(found: Survey, checked: Checked, now: Moment) -> Bool {
  version = checked.plan.version
  (version.first().tag is :strong(_) or agrees_on_size(found, version))
    and can_believe(found, version, now)
    and not (version.first().tag is :absent and version.has_length(0))
    and if checked.is_complete() { is_up_to_date(found, version) }
}

// Every response fits this version's length, whichever version it's in, and even if it was skipped
// for its body.
pub spec fn agrees_on_size(found: Survey, version: Version) -> Bool {
  every length: Offset {
    if version.has_length(length) {
      (every checked in found.versions { all_fit(checked.plan.version, length) })
        and every other in found.skipped_heads { all_fit(other, length) }
    }
  }
}

spec fn all_fit(other: Version, length: Int) -> Bool {
  every response in other.responses { versions.fits(response, length) }
}

// No response shows that this version was replaced, even one that was skipped for its body.
pub spec fn is_up_to_date(found: Survey, version: Version) -> Bool {
  (every checked in found.versions { keeps_up_with_all(version, checked.plan.version) })
    and every other in found.skipped_heads { keeps_up_with_all(version, other) }
}

spec fn keeps_up_with_all(version: Version, other: Version) -> Bool {
  every response in other.responses { keeps_up_with(version, response.tag, response.date) }
}

// A response with this tag and date has the version's tag, or is no later than one of its own.
spec fn keeps_up_with(version: Version, tag: Tag, sent_at: Moment?) -> Bool {
  if sent_at is some(seen) and (tag is :absent or tag != version.first().tag) {
    any own in version.responses { own.date is some(date) and seen <= date }
  }
}

// The head doesn't contradict the length of a version that has no strong tag, and isn't dated later
// under another tag.
pub spec fn is_allowed_by(version: Version, head: Head) -> Bool {
  (version.first().tag is :strong(_) or every length: Offset {
    if version.has_length(length) and head.stated_length() is some(stated) { stated == length }
  }) and keeps_up_with(version, head.tag, head.date)
}

// It's the only version, or none of its responses is dated more than 24 hours after `now`.
pub spec fn can_believe(found: Survey, version: Version, now: Moment) -> Bool {
  found.versions.size <= 1 or every response in version.responses {
    if response.date is some(date) { date <= now + 24h }
  }
}
