// Decides which version to work on, when the folder holds several.

pub data Standing { is_complete: Bool, is_resumable: Bool, date: Moment?, held_size: Int }

// `start_over` means that no version can be finished, and `tie` that several are finished and no
// date tells them apart. It has the first of those.
pub type Choice = version(Size) | start_over | tie(Size)

fn Standing.can_be_finished(self) -> Bool { @is_complete or @is_resumable }

// It can be finished, and no other that can is known to be newer.
spec fn Standing.is_contender(self, standings: [Standing]) -> Bool {
  (@is_complete or @is_resumable) and every other in standings {
    if (other.is_complete or other.is_resumable) and other.date is some(later) {
      if @date is some(date) { later <= date }
    }
  }
}

// The rule for choosing. A contender wins if no other is complete, and it's either complete itself
// or has the most bytes.
pub spec fn follows_rule(standings: [Standing], choice: Choice) -> Bool {
  match choice {
    :version(index) => index < standings.size
      and standings[index].is_contender(standings)
      and every i, other in standings {
        if i != index and other.is_contender(standings) {
          not other.is_complete
            and (standings[index].is_complete or other.held_size <= standings[index].held_size)
        }
      }
    :start_over => every standing in standings {
      not (standing.is_complete or standing.is_resumable)
    }
    :tie(first) => first < standings.size
      and standings[first].is_complete
      and standings[first].is_contender(standings)
      and (any i, other in standings {
        i != first and other.is_complete and other.is_contender(standings)
      })
      and every i, other in standings {
        if other.is_complete and other.is_contender(standings) { first <= i }
      }
  }
}

// Prefers the newest version that can be finished. Where dates don't settle it, prefers one that's
// complete, and then the one with the most bytes.
pub fn choose(standings: [Standing]) -> Choice {
  claim follows_rule(standings, result)

  current = contenders(standings)
  complete = current.filter(index => standings[index].is_complete)
  match complete {
    [] => :version(current.max_by(index => standings[index].held_size) else return :start_over)
    [only] => :version(only)
    [first, ..] => :tie(first)
  }
}

fn contenders(standings: [Standing]) -> List<Size> {
  claim every index in result {
    index < standings.size and standings[index].is_contender(standings)
  }

  claim every index, standing in standings {
    if standing.is_contender(standings) { result.has(index) }
  }

  claim every j in 0..result.size {
    every i in 0..j { result[i] < result[j] }
  }

  claim if result.is_empty() {
    every standing in standings { not standing.can_be_finished() }
  }

  newest = standings.filter(each => each.can_be_finished()).filter_map(each => each.date).max()
  var current = List<Size>()
  for index, standing in standings {
    is_stale = standing.date is some(date) and newest is some(latest) and date < latest
    if standing.can_be_finished() and not is_stale { current.push(index) }
  }

  // The newest is a contender. If none that can be finished has a date, they all are.
  prove if newest is some(latest) {
    any standing in standings { standing.date == latest and standing.is_contender(standings) }
  }

  current
}
