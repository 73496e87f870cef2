// Reads a folder of saved responses, and checks each version that it holds for conflicts.
import io
import ./chunks
import ./choice { Choice, Standing }
import ./conflicts { Checked }
import ./flaws { Flaw, WrongStatus }
import ./plans { Plan }
import ./response_heads { Head }
import ./responses { Response }
import ./versions { Version }

pub type SkipReason = flaw(Flaw) | status(Int) | not_a_file
pub data Skipped { name: Text, reason: SkipReason }

// `skipped_heads` has each response that was skipped only for its body, as a version of its own
// with no bytes. Such a version is never chosen, but it may still cast doubt on another.
pub data Survey { versions: List<Checked>, skipped: List<Skipped>, skipped_heads: List<Version> }

// A file that can't be read fails the survey, since it may hold a conflict or a newer version.
pub fn read(folder: Path, saving: chunks.Saving, max_runs: Int?, now: Moment) -> Survey {
  claim if succeeds {
    every checked in result.versions { checked.is_true_to(folder, max_runs is none) }
  }

  // A response that was parsed is in a version, unless its body is unusable.
  claim if succeeds {
    every responses.load(_, _, _, _) returned response {
      response.contents.condition is :unusable(_)
        or any checked in result.versions { checked.plan.version.includes(response) }
    }
  }

  // No head that was read is left out, even if its response is skipped.
  claim if succeeds {
    every response_heads.read(_, _) returned head {
      (any checked in result.versions { has_head(checked.plan.version, head) })
        or any version in result.skipped_heads { has_head(version, head) }
    }
  }

  var usable = List<Response>(), skipped = List<Skipped>(), skipped_heads = List<Version>()
  for name in io.list_names(folder) {
    invariant every responses.load(_, _, _, _) returned response {
      response.contents.condition is :unusable(_)
        or any kept in usable { identical(kept, response) }
    }

    invariant every response_heads.read(_, _) returned head {
      (any kept in usable { kept.follows(head) })
        or any version in skipped_heads { has_head(version, head) }
    }

    if io.stat("{folder}/{name}")?.kind != :file {
      skipped.push(Skipped { name, reason: :not_a_file })
      continue
    }

    response = responses.load(folder, name, saving, now) catch e {
      reason: SkipReason = match e {
        Flaw(flaw) => :flaw(flaw)
        WrongStatus(wrong) => :status(wrong.status)
        io.Error(error) => fail error
      }

      skipped.push(Skipped { name, reason })
      continue
    }

    if response.contents.condition is :unusable(flaw) {
      skipped.push(Skipped { name, reason: :flaw(flaw) })
      skipped_heads.push(Version.alone(response))
    } else {
      usable.push(response)
    }
  }

  Survey { versions: check_each(folder, versions.group(usable), max_runs), skipped, skipped_heads }
}

spec fn has_head(version: Version, head: Head) -> Bool {
  any response in version.responses { response.follows(head) }
}

fn check_each(folder: Path, grouped: [Version], max_runs: Int?) -> List<Checked> {
  claim if succeeds {
    result.size == grouped.size and every i, checked in result {
      identical(checked.plan.version, grouped[i]) and checked.is_true_to(folder, max_runs is none)
    }
  }

  grouped.map(version => conflicts.check(folder, Plan(version), max_runs))
}

// No version that's complete, or that could be resumed, is known to be newer than this one.
pub spec fn Survey.has_none_newer(self, version: Version) -> Bool {
  every other in @versions {
    if other.is_complete() or other.plan.version.first().tag is :strong(_) {
      not version.is_older_than(other.plan.version)
    }
  }
}

pub fn Survey.choose(self) -> Choice {
  claim choice.follows_rule(@versions.map(checked => standing_of(checked)), result)
  claim if result is :version(index) {
    index < @versions.size and @has_none_newer(@versions[index].plan.version)
  }

  choice.choose(@versions.map(checked => standing_of(checked)))
}

fn standing_of(checked: Checked) -> Standing {
  claim result.is_complete == checked.is_complete()
  claim result.is_resumable == (checked.plan.version.first().tag is :strong(_))
  claim result.date == checked.plan.version.date()

  Standing {
    is_complete: checked.is_complete(),
    is_resumable: checked.plan.version.is_resumable(),
    date: checked.plan.version.date(),
    held_size: checked.plan.held_size(),
  }
}

pub spec fn Survey.has_response(self, name: Str) -> Bool {
  any checked in @versions {
    any response in checked.plan.version.responses { response.name == name }
  }
}

// What --pick names: the index of the version that has a response with that name, if one does.
pub type Pick = absent | version(Size) | unknown(name: Text)

pub fn Survey.find_pick(self, pick: Str?) -> Pick {
  name = pick else return :absent
  index = @versions.find_where(checked => {
    checked.plan.version.responses.any(response => response.name == name)
  })

  :version(index else return :unknown(name))
}
