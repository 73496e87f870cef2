// Shows that comparing the chosen overlaps finds every disagreement between any two pieces.
part of conflicts

// The conflicts are exact, and there's one for each of these overlaps that has a difference.
spec fn accounts_for(
  conflicts: [Conflict],
  plan: Plan,
  saved: [List<u8>],
  overlaps: [Overlap],
  keeps_all: Bool,
) -> Bool {
  (every conflict in conflicts {
    overlaps.has(conflict.overlap)
      and conflict.is_exact(plan, saved, conflict.overlap.span.end, keeps_all)
  })
    and every overlap in overlaps {
      every at: Int {
        if differs(plan, saved, overlap, at) {
          any conflict in conflicts { conflict.overlap == overlap }
        }
      }
    }
}

proof fn overlaps_suffice(conflicts: [Conflict], plan: Plan, saved: [List<u8>], keeps_all: Bool) {
  claim if saved.size == plan.version.responses.size
      and accounts_for(conflicts, plan, saved, plan.overlaps, keeps_all) {
    lists_disagreements(conflicts, plan, saved, keeps_all)
  }

  prove every at: Int {
    if plan.version.disagrees_at(saved, at) {
      any overlap in plan.overlaps { differs(plan, saved, overlap, at) }
    }
  } by {
    disagreement_shows(plan, saved, at)
  }

  prove every conflict in conflicts {
    if plan.overlaps.has(conflict.overlap)
        and conflict.is_exact(plan, saved, conflict.overlap.span.end, keeps_all) {
      plan.version.disagrees_at(saved, conflict.runs[0].start)
    }
  } by {
    prove plan.version.offers(saved, conflict.runs[0].start, conflict.first_bytes.0)
    prove plan.version.offers(saved, conflict.runs[0].start, conflict.first_bytes.1)
  }
}

proof fn disagreement_shows(plan: Plan, saved: [List<u8>], at: Int) {
  claim if plan.version.disagrees_at(saved, at) {
    any overlap in plan.overlaps { differs(plan, saved, overlap, at) }
  }

  if every overlap in plan.overlaps { not differs(plan, saved, overlap, at) } {
    pieces = plan.sources.map(source => source.piece.span)
    bytes = range_list(0, pieces.size).map(index => plan.byte_at(saved, index, at))
    prove every j in 0..pieces.size {
      every i in 0..j {
        if pieces[i].has(at) and pieces[j].has(at) {
          plan.byte_at(saved, i, at) == plan.byte_at(saved, j, at)
        }
      }
    } by {
      // A chain of comparisons joins any two pieces that have this offset.
      if pieces[i].has(at) and pieces[j].has(at) {
        spans.no_disagreement_is_missed(pieces, plan.overlaps, bytes, at, i, j)
      }
    }
  }
}
