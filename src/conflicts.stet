// Compares the bytes of overlapping pieces.
import ./bodies { block_size }
import ./plans { Plan }
import ./spans { Offset, Overlap, Span }

// The bytes on which two pieces disagree. Unrelated data differs in millions of runs, so `runs`
// may hold only the first few, while `count` and `last` cover them all.
pub data Conflict {
  overlap: Overlap,
  first_bytes: (u8, u8),  // What the earlier and the later piece have where they first differ.
  runs: List<Span> = [],
  count: Int = 0,
  last: Offset = 0,
}

// A plan whose overlaps have all been compared. Only `check` can make one.
pub type Checked { pub readonly plan: Plan, pub readonly conflicts: List<Conflict> }

// `max_runs` is how many runs to keep for each conflict, or none for all.
pub fn check(folder: Path, take plan: Plan, max_runs: Int?) -> Checked {
  conflicts = plan.overlaps.filter_map(overlap => compare(folder, plan, overlap, max_runs))
  Checked { plan, conflicts }
}

pub fn Checked.has_conflict(self) -> Bool {
  not @conflicts.is_empty() or @plan.version.length() is :disputed(_, _)
}

pub fn Checked.is_complete(self) -> Bool {
  claim result == (@conflicts.is_empty() and any length: Offset { @plan.is_full(length) })

  @conflicts.is_empty() and @plan.has_every_byte()
}

fn compare(folder: Path, plan: Plan, overlap: Overlap, max_runs: Int?) -> Conflict? {
  var found: Conflict? = none
  for block in overlap.span.blocks(block_size) {
    earlier = plan.read(folder, overlap.earlier, block)
    later = plan.read(folder, overlap.later, block)
    for run in differences(earlier, later) {
      if found is none {
        found = Conflict { overlap, first_bytes: (earlier[run.start], later[run.start]) }
      }

      if edit found is some(conflict) {
        conflict.add(Span { start: block.start + run.start, end: block.start + run.end }, max_runs)
      }
    }
  }

  found
}

fn Conflict.add(edit self, run: Span, max_runs: Int?) {
  @count += run.size()
  @last = run.end - 1
  if edit @runs.last() is some(previous) and previous.end == run.start {
    previous.end = run.end  // The run goes on from one block into the next.
  } else if not (max_runs is some(limit) and @runs.size >= limit) {
    @runs.push(run)
  }
}

// Returns the runs of positions at which the two differ, in order.
fn differences(earlier: [u8], later: [u8]) -> List<Span> {
  require earlier.size == later.size
  claim every at: Int {
    spans.holds(result, at) == (0 <= at < earlier.size and earlier[at] != later[at])
  }

  var runs = List<Span>(), done = 0
  if earlier == later { return runs }
  while done < earlier.size {
    start = done
    while done < earlier.size and earlier[done] != later[done] { done += 1 }

    if done > start { runs.push(Span { start, end: done }) } else { done += 1 }
  }

  runs
}
