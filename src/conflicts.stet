// Compares the bytes of overlapping pieces.
import ./bodies { block_size }
import ./plans { Plan }
import ./spans { Offset, Overlap, Span }

part proofs/conflicts

// The bytes on which two pieces disagree. Unrelated data differs in millions of runs, so `runs`
// may hold only the first few, while `count` and `last` cover them all.
pub data Conflict {
  overlap: Overlap,
  first_bytes: (u8, u8),  // What the earlier and the later piece have where they first differ.
  runs: List<Span>,
  count: Int,
  last: Offset,
} where runs.size > 0

// A plan whose overlaps have all been compared. Only `check` can make one.
pub type Checked { pub readonly plan: Plan, pub readonly conflicts: List<Conflict> }

// `max_runs` is how many runs to keep for each conflict, or none for all.
pub fn check(folder: Path, take plan: Plan, max_runs: Int?) -> Checked {
  claim if succeeds { identical(result.plan, old plan) }
  claim if succeeds { result.is_true_to(folder, max_runs is none) }

  var conflicts = List<Conflict>()
  for i, overlap in plan.overlaps {
    invariant every saved: List<List<u8>> {
      if plan.version.is_saved_as(folder, saved) {
        accounts_for(conflicts, plan, saved, plan.overlaps[..i], max_runs is none)
      }
    }

    if compare(folder, plan, overlap, max_runs) is some(conflict) { conflicts.push(conflict) }
  }

  prove every saved: List<List<u8>> {
    if plan.version.is_saved_as(folder, saved) {
      lists_disagreements(conflicts, plan, saved, max_runs is none)
    }
  } by {
    overlaps_suffice(conflicts, plan, saved, max_runs is none)
  }

  Checked { plan, conflicts }
}

// Whether a conflict stops the run. With a checksum, one in bytes may still be repaired once the
// rest of the version has arrived.
pub fn Checked.is_blocked(self, is_checksum_given: Bool) -> Bool {
  claim if @can_be_saved() { not result }
  claim if not is_checksum_given and not @conflicts.is_empty() { result }

  @plan.version.length() is :disputed(_, _)
    or (not @conflicts.is_empty() and (not is_checksum_given or @plan.has_every_byte()))
}

pub spec fn Checked.can_be_saved(self) -> Bool {
  @conflicts.is_empty() and any length: Offset { @plan.is_full(length) }
}

pub fn Checked.is_complete(self) -> Bool {
  claim result == @can_be_saved()

  @conflicts.is_empty() and @plan.has_every_byte()
}

// Returns the indexes of the responses that are worth overruling. A conflict stays unless one of
// its two sides is overruled, so there are at most two, however many responses the version has.
pub fn Checked.suspects(self) -> List<Size> {
  claim result.size <= 2
  claim every index: Size {
    result.has(index)
      == (not @conflicts.is_empty() and every conflict in @conflicts {
        @plan.sources.get(conflict.overlap.earlier)?.response == index
          or @plan.sources.get(conflict.overlap.later)?.response == index
      })
  }

  first = @conflicts.first() else return []
  @sides_of(first).filter(side => @conflicts.all(conflict => @sides_of(conflict).has(side)))
}

fn Checked.sides_of(self, conflict: Conflict) -> List<Size> {
  earlier = @plan.sources[conflict.overlap.earlier].response
  later = @plan.sources[conflict.overlap.later].response
  if earlier == later { [earlier] } else { [earlier, later] }
}

// Each conflict is at an offset where two pieces disagree, and every such offset is within a
// conflict. So there's no conflict just if all the pieces agree.
pub spec fn Checked.is_true_to(self, folder: Path, keeps_all: Bool) -> Bool {
  every saved: List<List<u8>> {
    if @plan.version.is_saved_as(folder, saved) {
      lists_disagreements(@conflicts, @plan, saved, keeps_all)
    }
  }
}

spec fn lists_disagreements(
  conflicts: [Conflict],
  plan: Plan,
  saved: [List<u8>],
  keeps_all: Bool,
) -> Bool {
  (every conflict in conflicts {
    conflict.is_exact(plan, saved, conflict.overlap.span.end, keeps_all)
      and plan.version.disagrees_at(saved, conflict.runs[0].start)
  })
    and every at: Int {
      if plan.version.disagrees_at(saved, at) {
        any conflict in conflicts { differs(plan, saved, conflict.overlap, at) }
      }
    }
}

// The two pieces of the overlap have different bytes for this offset.
spec fn differs(plan: Plan, saved: [List<u8>], overlap: Overlap, at: Int) -> Bool {
  overlap.span.has(at)
    and plan.byte_at(saved, overlap.earlier, at) != plan.byte_at(saved, overlap.later, at)
}

// It's true to the bytes below `end`: its first and last offsets are the first and last that
// differ, and its runs hold only such offsets, and with `keeps_all`, every one.
spec fn Conflict.is_exact(self, plan: Plan, saved: [List<u8>], end: Int, keeps_all: Bool) -> Bool {
  first = @runs[0].start
  plan.byte_at(saved, @overlap.earlier, first) == @first_bytes.0
    and plan.byte_at(saved, @overlap.later, first) == @first_bytes.1
    and differs(plan, saved, @overlap, first)
    and differs(plan, saved, @overlap, @last)
    and @last < end
    and every at: Int {
      if at < end and differs(plan, saved, @overlap, at) {
        first <= at <= @last and (spans.holds(@runs, at) or not keeps_all)
      } else {
        not spans.holds(@runs, at)
      }
    }
}

// `found` is what there is to say about the overlap's bytes below `end`.
spec fn sums_up(
  found: Conflict?,
  plan: Plan,
  saved: [List<u8>],
  overlap: Overlap,
  end: Int,
  keeps_all: Bool,
) -> Bool {
  match found {
    some(conflict) => conflict.overlap == overlap and conflict.is_exact(plan, saved, end, keeps_all)
    none => every at: Int { not (at < end and differs(plan, saved, overlap, at)) }
  }
}

fn compare(folder: Path, plan: Plan, overlap: Overlap, max_runs: Int?) -> Conflict? {
  claim every saved: List<List<u8>> {
    if succeeds and plan.version.is_saved_as(folder, saved) {
      sums_up(result, plan, saved, overlap, overlap.span.end, max_runs is none)
    }
  }

  var found: Conflict? = none
  blocks = overlap.span.blocks(block_size)
  for i, block in blocks {
    invariant every saved: List<List<u8>> {
      if plan.version.is_saved_as(folder, saved) {
        done = if i == 0 { overlap.span.start } else { blocks[i - 1].end }
        sums_up(found, plan, saved, overlap, done, max_runs is none)
      }
    }

    earlier = plan.read(folder, overlap.earlier, block)
    later = plan.read(folder, overlap.later, block)
    runs = differences(earlier, later)
    prove every saved: List<List<u8>> {
      if plan.version.is_saved_as(folder, saved) {
        every at in block.start..block.end {
          plan.byte_at(saved, overlap.earlier, at) == earlier[at - block.start]
            and plan.byte_at(saved, overlap.later, at) == later[at - block.start]
            and differs(plan, saved, overlap, at) == spans.holds(runs, at - block.start)
        }
      }
    }

    for j, run in runs {
      invariant every saved: List<List<u8>> {
        if plan.version.is_saved_as(folder, saved) {
          done = block.start + if j == 0 { 0 } else { runs[j - 1].end }
          sums_up(found, plan, saved, overlap, done, max_runs is none)
        }
      }

      span = Span { start: block.start + run.start, end: block.start + run.end }
      if edit found is some(conflict) {
        conflict.add(span, max_runs)
      } else {
        first_bytes = (earlier[run.start], later[run.start])
        found = Conflict {
          overlap,
          first_bytes,
          runs: [span],
          count: span.size(),
          last: span.end - 1,
        }
      }
    }
  }

  found
}

fn Conflict.add(edit self, run: Span, max_runs: Int?) {
  claim @overlap == old @overlap and @first_bytes == old @first_bytes
  claim @runs[0].start == (old @runs)[0].start and @last == run.end - 1
  claim every at: Int {
    if spans.holds(old @runs, at) or (run.has(at) and max_runs is none) {
      spans.holds(@runs, at)
    } else if not run.has(at) {
      not spans.holds(@runs, at)
    }
  }

  @count += run.size()
  @last = run.end - 1
  if edit @runs.last() is some(previous) and previous.end == run.start {
    previous.end = run.end  // The run goes on from one block into the next.
  } else if not (max_runs is some(limit) and @runs.size >= limit) {
    @runs.push(run)
  }
}

// Returns the runs of positions at which the two differ, in order.
fn differences(earlier: [u8], later: [u8]) -> List<Span> {
  require earlier.size == later.size
  claim every at: Int {
    spans.holds(result, at) == (0 <= at < earlier.size and earlier[at] != later[at])
  }

  claim every j, run in result {
    run.end <= earlier.size and every i in 0..j { result[i].end <= run.start }
  }

  var runs = List<Span>(), done = 0
  if earlier == later { return runs }
  while done < earlier.size {
    start = done
    while done < earlier.size and earlier[done] != later[done] { done += 1 }

    if done > start { runs.push(Span { start, end: done }) } else { done += 1 }
  }

  runs
}
