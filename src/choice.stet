// Decides which version to work on, when the folder holds several.

pub data Standing { is_complete: Bool, is_resumable: Bool, date: Moment?, held_size: Int }

// `start_over` means that no version can be finished, and `tie` that several are finished and no
// date tells them apart.
pub type Choice = version(Size) | start_over | tie

fn Standing.can_be_finished(self) -> Bool { @is_complete or @is_resumable }

// Prefers the newest version that can be finished. Where dates don't settle it, prefers one that's
// complete, and then the one with the most bytes.
pub fn choose(standings: [Standing]) -> Choice {
  newest = standings.filter(each => each.can_be_finished()).filter_map(each => each.date).max()
  var current = List<Size>()
  for index, standing in standings {
    is_stale = standing.date is some(date) and newest is some(latest) and date < latest
    if standing.can_be_finished() and not is_stale { current.push(index) }
  }

  match current.filter(index => standings[index].is_complete) {
    [] => :version(current.max_by(index => standings[index].held_size) else return :start_over)
    [only] => :version(only)
    else => :tie
  }
}
