// Reads a folder of saved responses, and checks each version that it holds.
import io
import ./chunks
import ./choice { Choice, Standing }
import ./conflicts { Checked }
import ./response_fields { Tag }
import ./flaws { Flaw, WrongStatus }
import ./response_heads { Head }
import ./plans { Plan }
import ./responses { Response }
import ./spans { Offset }
import ./versions { Version }

// How far past the time of the run a version's date is still believed.
const max_clock_lead = 24h

pub type SkipReason = flaw(Flaw) | status(Int) | not_a_file
pub data Skipped { name: Text, reason: SkipReason }

// `skipped_heads` has each response that was skipped only for its body, as a version of its own
// with no bytes. Such a version is never chosen, but it may still cast doubt on another.
pub data Survey { versions: List<Checked>, skipped: List<Skipped>, skipped_heads: List<Version> }

// Why a version that was chosen isn't used unless the user picks it.
pub type Doubt =
  | stray_page(contradicting: Response)
  | outdated(later: Response)
  | dated_ahead(other: Response)
  | empty_without_tag

// A file that can't be read fails the survey, since it may hold a conflict or a newer version.
pub fn read(folder: Path, saving: chunks.Saving, max_runs: Int?, now: Moment) -> Survey {
  claim if succeeds {
    every checked in result.versions { checked.is_true_to(folder, max_runs is none) }
  }

  // A response that was parsed is in a version, unless its body is unusable.
  claim if succeeds {
    every responses.load(_, _, _, _) returned response {
      response.contents.condition is :unusable(_)
        or any checked in result.versions { checked.plan.version.includes(response) }
    }
  }

  // No head that was read is left out, even if its response is skipped.
  claim if succeeds {
    every response_heads.read(_, _) returned head {
      (any checked in result.versions { has_head(checked.plan.version, head) })
        or any version in result.skipped_heads { has_head(version, head) }
    }
  }

  var usable = List<Response>(), skipped = List<Skipped>(), skipped_heads = List<Version>()
  for name in io.list_names(folder) {
    invariant every responses.load(_, _, _, _) returned response {
      response.contents.condition is :unusable(_)
        or any kept in usable { identical(kept, response) }
    }

    invariant every response_heads.read(_, _) returned head {
      (any kept in usable { kept.follows(head) })
        or any version in skipped_heads { has_head(version, head) }
    }

    if io.stat("{folder}/{name}")?.kind != :file {
      skipped.push(Skipped { name, reason: :not_a_file })
      continue
    }

    response = responses.load(folder, name, saving, now) catch e {
      reason: SkipReason = match e {
        Flaw(flaw) => :flaw(flaw)
        WrongStatus(wrong) => :status(wrong.status)
        io.Error(error) => fail error
      }

      skipped.push(Skipped { name, reason })
      continue
    }

    if response.contents.condition is :unusable(flaw) {
      skipped.push(Skipped { name, reason: :flaw(flaw) })
      skipped_heads.push(Version.alone(response))
    } else {
      usable.push(response)
    }
  }

  Survey { versions: check_each(folder, versions.group(usable), max_runs), skipped, skipped_heads }
}

spec fn has_head(version: Version, head: Head) -> Bool {
  any response in version.responses { response.follows(head) }
}

fn check_each(folder: Path, grouped: [Version], max_runs: Int?) -> List<Checked> {
  claim if succeeds {
    result.size == grouped.size and every i, checked in result {
      identical(checked.plan.version, grouped[i]) and checked.is_true_to(folder, max_runs is none)
    }
  }

  grouped.map(version => conflicts.check(folder, Plan(version), max_runs))
}

// All that may cast doubt on a version, in the order of the report.
pub fn Survey.witnesses(self) -> List<read Version> {
  var witnesses = List<read Version>()
  for checked in @versions { witnesses.push(checked.plan.version) }
  for version in @skipped_heads { witnesses.push(version) }
  witnesses
}

// Every response fits this version's length, whichever version it's in, and even if it was skipped
// for its body.
pub spec fn Survey.agrees_on_size(self, version: Version) -> Bool {
  every length: Offset {
    if version.has_length(length) {
      (every checked in @versions { allows_length(checked.plan.version, length) })
        and every other in @skipped_heads { allows_length(other, length) }
    }
  }
}

spec fn allows_length(other: Version, length: Int) -> Bool {
  every response in other.responses { versions.fits(response, length) }
}

// No version that's complete, or that could be resumed, is known to be newer than this one.
pub spec fn Survey.has_none_newer(self, version: Version) -> Bool {
  every other in @versions {
    if other.is_complete() or other.plan.version.first().tag is :strong(_) {
      not version.is_older_than(other.plan.version)
    }
  }
}

// No response that was found, or skipped for its body, shows that this version was replaced.
pub spec fn Survey.is_up_to_date(self, version: Version) -> Bool {
  (every checked in @versions { allows_date(checked.plan.version, version) })
    and every other in @skipped_heads { allows_date(other, version) }
}

spec fn allows_date(other: Version, version: Version) -> Bool {
  every response in other.responses { keeps_up_with(version, response.tag, response.date) }
}

// A response with this tag and date has the version's tag, or is no later than one of its own.
spec fn keeps_up_with(version: Version, tag: Tag, sent_at: Moment?) -> Bool {
  if sent_at is some(seen) and (tag is :absent or tag != version.first().tag) {
    any own in version.responses { own.date is some(date) and seen <= date }
  }
}

// The head doesn't contradict the length of a version that has no strong tag, and isn't dated later
// under another tag.
pub spec fn is_allowed_by(version: Version, head: Head) -> Bool {
  (version.first().tag is :strong(_) or every length: Offset {
    if version.has_length(length) and head.stated_length() is some(stated) { stated == length }
  }) and keeps_up_with(version, head.tag, head.date)
}

// It's the only version, or none of its responses is dated more than 24 hours after `now`.
pub spec fn Survey.can_believe(self, version: Version, now: Moment) -> Bool {
  @versions.size <= 1 or every response in version.responses {
    if response.date is some(date) { date <= now + 24h }
  }
}

pub fn Survey.choose(self) -> Choice {
  claim choice.follows_rule(@versions.map(checked => standing_of(checked)), result)
  claim if result is :version(index) {
    index < @versions.size and @has_none_newer(@versions[index].plan.version)
  }

  choice.choose(@versions.map(checked => standing_of(checked)))
}

fn standing_of(checked: Checked) -> Standing {
  claim result.is_complete == checked.is_complete()
  claim result.is_resumable == (checked.plan.version.first().tag is :strong(_))
  claim result.date == checked.plan.version.date()

  Standing {
    is_complete: checked.is_complete(),
    is_resumable: checked.plan.version.is_resumable(),
    date: checked.plan.version.date(),
    held_size: checked.plan.held_size(),
  }
}

// Returns the first doubt that applies to the version at `index`. A conflict that stops the run
// comes before them all.
pub fn Survey.doubt_about(self, index: Size, now: Moment, is_checksum_given: Bool) -> Doubt? {
  require index < @versions.size
  claim (result is none)
    == (@versions[index].is_blocked(is_checksum_given) or @is_beyond_doubt(@versions[index], now))

  checked = @versions[index]
  if checked.is_blocked(is_checksum_given) { return none }

  version = checked.plan.version
  if @objection_to(version) is some(objector) { return :stray_page(objector) }
  if checked.is_complete() and @later_than(version) is some(later) { return :outdated(later) }
  if version.date() is some(date) and date > now + max_clock_lead and @versions.size > 1 {
    first_other = @versions[if index == 0 { 1 } else { 0 }]
    return :dated_ahead(first_other.plan.version.latest())
  }

  if version.first().tag is :absent and version.length() == :stated(0) { return :empty_without_tag }
  none
}

spec fn Survey.is_beyond_doubt(self, checked: Checked, now: Moment) -> Bool {
  version = checked.plan.version
  (version.first().tag is :strong(_) or @agrees_on_size(version))
    and @can_believe(version, now)
    and not (version.first().tag is :absent and version.has_length(0))
    and if checked.is_complete() { @is_up_to_date(version) }
}

// Returns the latest response of the first witness that may have replaced this version.
fn Survey.later_than(self, version: Version) -> read Response? {
  claim (result is none) == @is_up_to_date(version)

  tag = version.first().tag
  date = version.date()
  for other in @witnesses() {
    if may_replace(other.first().tag, other.date(), tag, date) { return other.latest() }
  }

  none
}

fn may_replace(tag: Tag, date: Moment?, own_tag: Tag, own_date: Moment?) -> Bool {
  if tag is not :absent and tag == own_tag { return false }
  seen = date else return false
  own = own_date else return true
  seen > own
}

// A response without a strong tag may be a stray page, such as a sign-in form, and not the file.
// For such a version, returns a response that contradicts its size, if there is one.
fn Survey.objection_to(self, version: Version) -> read Response? {
  claim (result is none) == (version.first().tag is :strong(_) or @agrees_on_size(version))

  if version.is_resumable() { return none }
  :stated(length) = version.length() else return none
  for other in @witnesses() {
    if other.find_contradicting(length) is some(index) { return other.responses[index] }
  }

  none
}

pub spec fn Survey.has_response(self, name: Str) -> Bool {
  any checked in @versions {
    any response in checked.plan.version.responses { response.name == name }
  }
}

// Returns the index of the version that has the response with this name.
pub fn Survey.find_version(self, name: Str) -> Int? {
  @versions.find_where(checked => {
    checked.plan.version.responses.any(response => response.name == name)
  })
}
