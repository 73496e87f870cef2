// Describes what was found in the folder, for a person to read.
import time
import ./conflicts { Checked, Conflict }
import ./doubts { Doubt }
import ./plans { Plan }
import ./responses { Response }
import ./spans { Span }
import ./survey { Skipped, Survey }
import ./versions { Version }

pub fn lines(found: Survey) -> List<Text> {
  found.versions.flat_map(checked => version_lines(checked))
    + found.skipped.map(skipped => skipped_line(skipped))
}

pub fn name_of(version: Version) -> Text {
  first = version.first()
  name = match first.tag {
    :strong(tag) => "version {tag}"
    :weak(tag) => "{first.name} alone (weak tag {tag})"
    :malformed(tag) => "{first.name} alone (malformed tag {tag})"
    :absent => "{first.name} alone (no tag)"
  }

  encoding = version.encoding()
  if encoding == "identity" { name } else { "{name}, encoded as {encoding}" }
}

pub fn byte_count(count: Int) -> Text {
  if count == 1 { "1 byte" } else { "{count} bytes" }
}

fn version_lines(checked: Checked) -> List<Text> {
  plan = checked.plan
  length = plan.version.length()
  progress = match length {
    :stated(size) => "{plan.held_size()} of {byte_count(size)}"
    :unknown => "{byte_count(plan.held_size())}, length unknown"
    :disputed(_, _) => "{byte_count(plan.held_size())}, length disputed"
  }

  dated = if plan.version.date() is some(date) { ", dated {time.format_http(date)}" } else { "" }
  var described: List<Text> = ["{name_of(plan.version)}: {progress}{dated}"]
  for response in plan.version.responses { described.push("  {response_line(response)}") }
  gaps = plan.gaps()
  if not gaps.is_empty() { described.push("  missing: {list(gaps)}") }
  if length is :disputed(stating, contradicting) {
    members = plan.version.responses
    described.push("  {dispute_line(members[stating], members[contradicting])}")
  }

  for conflict in checked.conflicts { described.push("  {conflict_line(plan, conflict)}") }
  described
}

fn list(ranges: [Span]) -> Text { ranges.map(span => span.text()).join(", ") }

fn response_line(response: Response) -> Text {
  pieces = response.contents.pieces
  held = if pieces.is_empty() { "no bytes" } else { list(pieces.map(piece => piece.span)) }
  note = match response.contents.condition {
    :intact => ""
    :cut_off => " (cut off)"
    :unsure => " (may be cut off)"
    :damaged(flaw) | :unusable(flaw) => " (the rest is dropped: {flaw.message})"
    :appended(_) => " (the rest is dropped: another response was appended to it;"
      + " save each in a file of its own)"
  }

  "{response.name}: {held}{note}"
}

fn dispute_line(stating: Response, contradicting: Response) -> Text {
  length = stating.contents.length else panic("a length is disputed only once it's stated")
  "conflict in length: {stating.name} states {length}, {objection(contradicting, length)}"
}

pub fn doubt(version: Version, reason: Doubt) -> Text {
  doubted = version.latest()
  match reason {
    :stray_page(contradicting) => stray_page(doubted, contradicting)
    :outdated(later) if doubted.date is none =>
      "{doubted.name} has no date, but {later.name}, of another version, has one"
    :outdated(later) => "{doubted.name} is dated earlier than {later.name}, of another version"
    :dated_ahead(other) => "{doubted.name} is dated more than 24 hours ahead, "
      + "so {other.name}, of another version, may be newer"
    :empty_without_tag => "{doubted.name} is empty and has no ETag, so it may be a proxy's reply"
  }
}

// Says why a response that has a whole file by itself may not be the download.
fn stray_page(doubted: Response, contradicting: Response) -> Text {
  length = doubted.contents.length else panic("a length is contradicted only once it's stated")
  "{doubted.name} has no strong tag and states a length of {length}, "
    + "but {objection(contradicting, length)}"
}

fn objection(contradicting: Response, length: Int) -> Text {
  if contradicting.contents.length is some(other) and other != length {
    return "{contradicting.name} states {other}"
  }

  past_end = contradicting.contents.pieces.first_where(piece => piece.span.end > length)
    else panic("a response that states no other length has a byte past the end")
  "{contradicting.name} has a byte at offset {max(past_end.span.start, length)}"
}

fn conflict_line(plan: Plan, conflict: Conflict) -> Text {
  earlier = plan.response_of(conflict.overlap.earlier).name
  later = plan.response_of(conflict.overlap.later).name
  (earlier_byte, later_byte) = conflict.first_bytes
  var line = "conflict at offset {conflict.runs[0].start}: "
    + "{earlier} has 0x{earlier_byte.hex(2)}, {later} has 0x{later_byte.hex(2)}"
  if conflict.count > 1 {
    line.add("; {conflict.count} bytes differ: {list(conflict.runs)}")
  }

  if conflict.runs.sum(run => run.size()) < conflict.count {
    line.add(" and more, up to offset {conflict.last} (--all-conflicts lists them)")
  }

  line
}

fn skipped_line(skipped: Skipped) -> Text {
  reason: Text = match skipped.reason {
    :flaw(flaw) => flaw.message
    :status(status) => "its status is {status}, not 200 or 206"
    :not_a_file => "it isn't a regular file"
  }

  "skipped {skipped.name}: {reason}"
}
